// The user's own files in a store's folder are left alone.
import random
import server/scenarios { CommandResult, run_command, write_file }
import ../main { on_empty_machine }
import ../manifest
import ../write_log
import ./generated { any_script }
import ./helpers { files_in, read_manifest, script_of, succeed, write_manifest }

// Returns a name that's like one of a new store's, and that README.md doesn't reserve.
fn any_name_of_mine(edit rng: random.Rng) -> Text {
  own: List<Text> = ["manifest", "counts", "recent-counts", "log-size", "000002.run", "000009.log"]
  (like, ending) = (own[rng.below(own.size)], ["run", "log"][rng.below(2)])
  name = match rng.below(5) {
    0 => "{like}.old"
    1 => "0{like}"
    2 => "{rng.below(30)}.{ending}"
    else => "{(10_100 + rng.below(1 << rng.below(63))).zero_pad(6)}.{ending}"
  }

  // Another program may be in the middle of saving it.
  match rng.below(6) {
    0 => ".{name}.0123456789abcdef.saving~"
    1 => ".partial-tree-of-{like}"
    else => name
  }
}

test "my files that are named by their dates stay in the store's folder" with scenarios {
  on_empty_machine(() => {
    succeed(["init"])
    write_file("db/20270107.log", "notes\n")
    write_file("db/202701.run", "more notes\n")
    input = script_of("put user:1 ann, put user:12 bob, put price 1250, flush, get user:1")
    expect run_command("db run", input) == CommandResult { stdout: "found ann\n" }
    expect scenarios.read_file("db/20270107.log") == "notes\n"
    expect scenarios.read_file("db/202701.run") == "more notes\n"
  })
}

test "no command removes or changes a file whose name isn't reserved" (seed: u32) with scenarios {
  var rng = random.new(seed)
  mine = List.filled_by(8, _ => "db/{any_name_of_mine(edit rng)}")
  commands: List<Text> = ["get a", "put a 1", "put-new b 2", "flush", "stats", "set-memory 9"]
  on_empty_machine(() => {
    succeed(["init --buffer {1 + rng.below(200)}"])
    for path in mine { write_file(path, path) }
    expect run_command("db run", any_script(edit rng, 10, spread: 20)).exit_code == 0
    for _ in 0..2 {
      expect run_command("db {commands[rng.below(commands.size)]}").exit_code <= 1
    }

    for path in mine { expect scenarios.read_file(path) == path }
  })
}

test "whatever fails, the next command leaves just the store's files and mine" with scenarios {
  on_empty_machine(() => {
    succeed(["init --buffer 8", "put a 1", "flush"])
    write_file("db/202701.run", "mine")
    _ = simulate(
      () => run_command("db run", script_of("put b 1, sync, get b") + "put c 1\n".repeat(6))
    )

    // The simulation may cut the power after this command, which brings back what it removed.
    expect run_command("db stats").exit_code == 0

    stats = run_command("db stats").stdout
    needed = ["manifest", "counts", "recent-counts", "log-size", "202701.run"]
    paths = files_in("db").keys().map(path => "{path.trim_prefix("db/")}")
    others = paths.filter(name => not needed.has(name) and not stats.contains("\n{name} "))
    expect others == [write_log.file_name(read_manifest().log)]
    expect scenarios.read_file("db/202701.run") == "mine"
  })
}

test "a store that reaches the numbers of my files skips them" with scenarios {
  on_empty_machine(() => {
    succeed(["init --buffer 4"])
    mine = ["db/202701.run", "db/202703.log"]
    for path in mine { write_file(path, "mine") }
    succeed(["put a 1"])

    // This stands in for 100,000 flushes.
    write_manifest(manifest.Manifest { ..read_manifest(), next_id: 202_701 })
    succeed(["put b 2", "put c 3"])
    expect run_command("db run", "get a\nget b\nget c\n").stdout == "found 1\nfound 2\nfound 3\n"
    expect read_manifest().runs == [2, 202_702, 202_705]
    for path in mine { expect scenarios.read_file(path) == "mine" }
  })
}
