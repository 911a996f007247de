// These tests run the real main on a simulated machine.
import random
import server/scenarios {
  CommandResult, becomes_true, check_concurrent, power_loss, read_file_bytes, run_command,
  start_command, write_file,
}
import ./write_log
import ./commands/generated { any_script }
import ./commands/helpers {
  damage, files_in, read_manifest, reads, script_of, succeed, with_small_store, write_manifest,
}

pub fn on_empty_machine(scene: fn()) { scenarios.run(main, autostart: false, scene) }

test "values are stored, replaced and deleted" with scenarios {
  with_small_store(() => {
    expect run_command("db get a") == CommandResult { stdout: "1\n" }
    expect run_command("db get b") == CommandResult { stdout: "2\n" }
    expect run_command("db get c") == CommandResult { exit_code: 1 }
    succeed(["delete a", "put b 3", "flush"])
    expect run_command("db get a") == CommandResult { exit_code: 1 }
    expect run_command("db get b") == CommandResult { stdout: "3\n" }
  })
}

test "mistakes exit with 2" with scenarios {
  with_small_store(() => {
    no_store = "tiered: there's no store in that folder, so run `init` first\n"
    not_empty = "tiered: a new store needs an empty folder\n"
    write_file("other/000005.run", "someone else's")
    expect run_command("nowhere get a") == CommandResult { exit_code: 2, stderr: no_store }
    expect run_command("other get a") == CommandResult { exit_code: 2, stderr: no_store }
    expect run_command("other init") == CommandResult { exit_code: 2, stderr: not_empty }
    expect run_command("db init") == CommandResult { exit_code: 2, stderr: not_empty }
    expect run_command("new init --buffer 0").exit_code == 2
    expect run_command("new init --buffer lots").exit_code == 2
  })
}

test "a section's size has to be a whole number of at least 1" with scenarios {
  on_empty_machine(() => {
    outcome = run_command("db init --section {each("0", "-1", "1.5", "64K", "many")}")
    expect outcome.exit_code == 2 and outcome.stdout == "" and outcome.stderr.contains("--section")
    succeed(["init --section {each(1, Int.max_value())}", "put a 1", "flush"])
  })
}

test "after put, put-new, get or delete, a request for help is refused" with scenarios {
  with_small_store(() => {
    before = files_in("db")
    outcome = run_command(each("db put b -h", "db put-new c -h", "db delete -h", "db get --help"))
    expect outcome.exit_code == 2 and outcome.stdout == ""
    expect outcome.stderr.contains("write -- first")
    expect files_in("db") == before
  })
}

test "keys and values that begin with a dash can be stored" with scenarios {
  with_small_store(() => {
    succeed(["put -- -h --help", "put -- k -h", "put n -5"])
    expect run_command("db run", "get -h\nget k\nget n\n").stdout
      == "found --help\nfound -h\nfound -5\n"
  })
}

test "other requests for help are answered" with scenarios {
  (arguments, usage) = each(
    ("--help", "COMMAND"),
    ("put -h", "COMMAND"),
    ("db -h put", "COMMAND"),
    ("db help put", "put KEY VALUE"),
    ("db help put-new", "put-new KEY VALUE"),
    ("put help put", "put KEY VALUE"),
    ("db flush -h", "flush"),
    ("get set-memory --help", "set-memory SIZE"),
  )

  on_empty_machine(() => {
    outcome = run_command(arguments)
    expect outcome.exit_code == 0 and outcome.stderr == ""
    expect outcome.stdout.starts_with("usage: tiered DIR {usage}\n")
  })
}

// An argument has up to two dashes, and then something that might be taken for an option's name.
table Name | text: Str {
  empty    | ""
  h        | "h"
  twice    | "hh"
  help     | "help"
  hello    | "hello"
  version  | "version"
  number   | "5"
  key      | "a"
}

type Dashes = Int where 0 <= it <= 2
type Arguments = List<(Dashes, Name)> where it.size <= 3

test "whatever follows put, put-new, get or delete, it's done or else refused with no change" (
  drawn: Arguments,
) with scenarios {
  verb = each("put", "put-new", "get", "delete")
  words = drawn.map(((dashes, name)) => "-".repeat(dashes) + name.text).filter(word => word != "")
  var operands = copy words
  if words.find("--") is some(at) { _ = operands.remove(at) }

  with_small_store(() => {
    before = files_in("db")
    outcome = run_command("db {verb} {words.join(" ")}")
    if outcome.exit_code == 2 {
      expect outcome.stdout == "" and files_in("db") == before
      return
    }

    expect operands.size == if verb is "put" | "put-new" { 2 } else { 1 }
    stored = run_command("db get -- {operands[0]}")
    if verb == "put-new" and operands[0] == "a" {
      expect outcome == CommandResult { exit_code: 1 } and stored == CommandResult { stdout: "1\n" }
      return
    }

    expect outcome == if verb == "get" { stored } else { CommandResult {} }
    if verb is "put" | "put-new" { expect stored == CommandResult { stdout: "{operands[1]}\n" } }
    if verb == "delete" { expect stored == CommandResult { exit_code: 1 } }
  })
}

test "put-new leaves a value alone, wherever it's kept, and takes a deleted key" with scenarios {
  with_small_store(() => {
    expect run_command("db run", "put empty \nput gone 1\nflush\ndelete gone\nput b 3\n")
      == CommandResult {}
    if each(false, true) { succeed(["flush"]) }
    for key in ["a", "b", "empty"] {
      expect run_command("db put-new {key} new") == CommandResult { exit_code: 1 }
    }

    succeed(["put-new gone new", "put-new c new"])
    power_loss()
    expect run_command("db run", "get a\nget b\nget empty\nget gone\nget c\n").stdout
      == "found 1\nfound 3\nfound \nfound new\nfound new\n"
  })
}

test "the help lists put-new" with scenarios {
  on_empty_machine(() => {
    expect run_command("--help").stdout.contains("\n  put-new KEY VALUE ")
  })
}

test "of two put-new commands at once, just one stores its value" with scenarios {
  with_small_store(() => {
    check_concurrent("db put-new c 3", "db put-new c 4", reads, busy: ["in use"])
  })
}

test "whatever fails, put-new replaces nothing, and is durable if it exits with 0" with scenarios {
  on_empty_machine(() => {
    succeed(["init --buffer {each(4, 100)}", "put a 1", "flush"])
    key = each("a", "c")
    outcome = simulate(() => run_command("db put-new {key} 2"))
    power_loss()
    expect outcome.exit_code != if key == "a" { 0 } else { 1 }
    after = run_command("db run", "get a\nget c\n").stdout
    expect after == "found 1\nfound 2\n"
      or (after == "found 1\nmissing\n" and outcome.exit_code != 0)
  })
}

test "put-new stores nothing if it can't tell whether the key has a value" with scenarios {
  with_small_store(() => {
    whole = damage("db/000002.run")
    expect run_command("db put-new a 2").exit_code == 3
    write_file("db/000002.run", whole)
    expect run_command("db get a").stdout == "1\n"
  })
}

test "put-new answers in order, sees the writes above it, and counts as one lookup" with scenarios {
  on_empty_machine(() => {
    succeed(["init --memory 1 --period 5 --buffer 40 --section 3", "put-new -- job1 -h"])
    expect run_command("db put-new job1 bob") == CommandResult { exit_code: 1 }
    expect run_command("db put-new job2 -h").exit_code == 2

    first = script_of("get job1, put-new job2 ann, put-new job2 bob, get job2, put-new job3 ")
      + script_of("put-new job3 cy, get job3, put job4 di, put-new job4 ed, delete job4")
      + script_of("put-new job4 ed, get job4")
    answers = script_of("found -h, stored, exists, found ann, stored, exists, found , exists")
      + script_of("stored, found ed")
    expect run_command("db run", first) == CommandResult { stdout: answers }

    second = script_of("flush, put-new job1 x, put-new job3 x, delete job2, flush")
      + script_of(`put-new job2 two words\n, get job2, put-new job1\sa y`)
      + script_of("put-new job2 a value that is long enough to fill the write buffer")
    expect run_command("db run", second + "sections\nstats\n").stdout == """
      exists
      exists
      stored
      found two words\\n
      stored
      exists
      000002.run 3 0 0 1 1 1 job1
      000002.run 1 0 0 0 1 0 job4
      000004.run 1 1 1 0 0 0 job2
      end
      filter memory: 1 of 1 bytes

      file        keys  bytes  slices  memory  misses  predicted waste  observed waste
      000002.run     4     31    0/32       0       1                2               1
      000004.run     1      6    1/16       1       0                0               0

      period   lookups  predicted waste  observed waste
      1              5                0               0
      2              5                0               0
      3              5                2               0
      current        3                1               1
      total         18                3               1

      """

    third = script_of(`put-new job5 fay, put-new job1\sa z, put-new job6, put-new job7 gus`)
    refused = run_command("db run", third)
    expect refused.exit_code == 2 and refused.stdout == "stored\nexists\n"
    expect refused.stderr.starts_with("tiered: line 3: ")

    last = script_of("put-new job5 hal, put-new job6 hal, put-new job7 hal")
      + script_of(`get job5, get job1\sa, get job7`)
    expect run_command("db run", last) == CommandResult {
      stdout: script_of("exists, stored, stored, found fay, found y, found hal"),
    }
  })
}

test "a caller can wait for each put-new, and what's answered as stored is durable" with scenarios {
  on_empty_machine(() => {
    // With the smaller buffer, the second value fills it.
    succeed(["init --buffer {each(8, 100)}"])
    session = start_command("db run")
    var answers = ""
    for (key, answer) in [("a", "stored"), ("a", "exists"), ("b", "stored")] {
      session.type_text("put-new {key} 1\n")
      answers.add("{answer}\n")
      expect becomes_true(50ms, () => session.stdout() == answers)
    }

    power_loss()
    expect run_command("db run", "put-new a 2\nput-new b 2\n").stdout == "exists\nexists\n"
  })
}

test "whatever fails, a key that was answered as stored can't be taken again" with scenarios {
  on_empty_machine(() => {
    // The buffer is filled by the put, by the put-new after it, or not at all.
    succeed(["init --buffer {each(12, 16, 100)}"])
    input = script_of("put-new a 1, get a, put-new b 1, put c 1, put-new d 1, put-new a 2")
      + script_of("put-new e 1")
    outcome = simulate(() => run_command("db run", input))
    power_loss()

    right = script_of("stored, found 1, stored, stored, exists, stored")
    expect right.starts_with(outcome.stdout) and (outcome.stdout == right or outcome.exit_code != 0)

    // A log that held a full buffer would have no room for this write before the lookup.
    expect run_command("db run", "put z 1\nget z\n") == CommandResult { stdout: "found 1\n" }
    after = run_command("db run", script_of("put-new a 3, put-new b 3, put-new d 3, put-new e 3"))
    expect after.exit_code == 0
    expect after.stdout.starts_with("exists\n".repeat(outcome.stdout.count("stored")))
  })
}

test "damage stops a script, after the put-new lines above it are answered and durable"
    with scenarios {
  with_small_store(() => {
    succeed(["flush", "put c 3", "flush"])
    whole = damage("db/000002.run")

    // The damage is met by a lookup, or by a merge.
    last = each("put-new a 2", "get a", "flush")
    outcome = run_command("db run", "put-new d 4\nget b\n{last}\n")
    expect outcome.exit_code == 3 and outcome.stdout == "stored\nfound 2\n"
    power_loss()
    write_file("db/000002.run", whole)
    expect run_command("db run", "get a\nget d\n").stdout == "found 1\nfound 4\n"
  })
}

test "a session and a command at once store just one value for a key" with scenarios {
  with_small_store(() => {
    check_concurrent(
      "db run",
      "db put-new c 4",
      reads,
      busy: ["in use"],
      first_input: "put-new c 3\n",
    )
  })
}

test "put-new lines that are piped in share their syncs, and exists needs none" with scenarios {
  on_empty_machine(() => {
    succeed(["init"])
    input = List.filled_by(100, n => "put-new k{n.zero_pad(2)} v\nget k00\n").join("")
    for answer in ["stored", "exists"] {
      expect run_command("db run", input).stdout == "{answer}\nfound v\n".repeat(100)

      // The log has 100 entries of 6 bytes, its opening, and one batch's header.
      expect read_file_bytes("db/000001.log")?.size == 100 * 6 + 16 + 32
    }
  })
}

test "put-new lines that trickle in faster than the disk syncs don't each wait for it"
    with scenarios {
  with_small_store(() => {
    scenarios.set_disk_fault(:slow(2ms))
    session = start_command("db run")
    for n in 0..500 {
      session.type_text("put-new k{n} v\n")
      scenarios.wait(1ms)
    }

    expect becomes_true(200ms, () => session.stdout() == "stored\n".repeat(500))
  })
}

test "my files that are named by their dates stay in the store's folder" with scenarios {
  on_empty_machine(() => {
    succeed(["init"])
    write_file("db/20270107.log", "notes\n")
    write_file("db/202701.run", "more notes\n")
    input = script_of("put user:1 ann, put user:12 bob, put price 1250, flush, get user:1")
    expect run_command("db run", input) == CommandResult { stdout: "found ann\n" }
    expect scenarios.read_file("db/20270107.log") == "notes\n"
    expect scenarios.read_file("db/202701.run") == "more notes\n"
  })
}

// Returns a name that's like one of a new store's, and that README.md doesn't reserve.
fn any_name_of_mine(edit rng: random.Rng) -> Text {
  own: List<Text> = ["manifest", "counts", "recent-counts", "log-size", "000002.run", "000009.log"]
  (like, ending) = (own[rng.below(own.size)], ["run", "log"][rng.below(2)])
  name = match rng.below(5) {
    0 => "{like}.old"
    1 => "0{like}"
    2 => "{rng.below(30)}.{ending}"
    else => "{(10_100 + rng.below(1 << rng.below(63))).zero_pad(6)}.{ending}"
  }

  // Another program may be in the middle of saving it.
  match rng.below(6) {
    0 => ".{name}.0123456789abcdef.saving~"
    1 => ".partial-tree-of-{like}"
    else => name
  }
}

test "no command removes or changes a file whose name isn't reserved" (seed: u32) with scenarios {
  var rng = random.new(seed)
  mine = List.filled_by(8, _ => "db/{any_name_of_mine(edit rng)}")
  commands: List<Text> = ["get a", "put a 1", "put-new b 2", "flush", "stats", "set-memory 9"]
  on_empty_machine(() => {
    succeed(["init --buffer {1 + rng.below(200)}"])
    for path in mine { write_file(path, path) }
    expect run_command("db run", any_script(edit rng, 10, spread: 20)).exit_code == 0
    for _ in 0..2 {
      expect run_command("db {commands[rng.below(commands.size)]}").exit_code <= 1
    }

    for path in mine { expect scenarios.read_file(path) == path }
  })
}

test "whatever fails, the next command leaves just the store's files and mine" with scenarios {
  on_empty_machine(() => {
    succeed(["init --buffer 8", "put a 1", "flush"])
    write_file("db/202701.run", "mine")
    _ = simulate(
      () => run_command("db run", script_of("put b 1, sync, get b") + "put c 1\n".repeat(6))
    )

    // The simulation may cut the power after this command, which brings back what it removed.
    expect run_command("db stats").exit_code == 0

    stats = run_command("db stats").stdout
    needed = ["manifest", "counts", "recent-counts", "log-size", "202701.run"]
    paths = files_in("db").keys().map(path => "{path.trim_prefix("db/")}")
    others = paths.filter(name => not needed.has(name) and not stats.contains("\n{name} "))
    expect others == [write_log.file_name(read_manifest().log)]
    expect scenarios.read_file("db/202701.run") == "mine"
  })
}

test "a store that reaches the numbers of my files skips them" with scenarios {
  on_empty_machine(() => {
    succeed(["init --buffer 4"])
    mine = ["db/202701.run", "db/202703.log"]
    for path in mine { write_file(path, "mine") }
    succeed(["put a 1"])

    // This stands in for 100,000 flushes.
    write_manifest(manifest.Manifest { ..read_manifest(), next_id: 202_701 })
    succeed(["put b 2", "put c 3"])
    expect run_command("db run", "get a\nget b\nget c\n").stdout == "found 1\nfound 2\nfound 3\n"
    expect read_manifest().runs == [2, 202_702, 202_705]
    for path in mine { expect scenarios.read_file(path) == "mine" }
  })
}
