// A file from another store is damage too.
import random
import server/scenarios { CommandResult, run_command, start_command, write_file }
import ../main { on_empty_machine }
import ../manifest { Settings }
import ../plain { PlainStore }
import ../sorted_file
import ../write_log
import ./generated { any_script, init_with }
import ./helpers {
  bytes_of, files_in, format_0, read_manifest, script_of, format_1, with_small_store, write_sample,
}

// Puts these bytes in place of a file of db's. A command has to refuse them, and change nothing.
fn check_swap_is_refused(path: Str, contents: [u8], command: Str) {
  right = bytes_of(path)
  write_file(path, contents)
  before = files_in("db")
  expect run_command("db {command}", "get a\nput a 3\n")
    == CommandResult { exit_code: 3, stderr: "tiered: \"{path}\" is damaged\n" }
  expect files_in("db") == before
  write_file(path, right)
}

// Makes a store whose files have the same names and sizes as the small store's.
fn make_other_store() {
  for command in ["init", "put a 8", "flush", "put c 9"] {
    expect run_command("other {command}") == CommandResult {}
  }
}

fn copy_store(from: Str, to: Str) {
  for path, contents in files_in(from) { write_file("{to}{path.trim_prefix(from)}", contents) }
}

fn runs_and_log() -> List<Text> {
  saved = read_manifest()
  saved.runs.map(id => sorted_file.file_name(id)) + [write_log.file_name(saved.log)]
}

test "another store's sorted file or log is damage, until the right one is back" with scenarios {
  with_small_store(() => {
    make_other_store()
    name = each("000002.run", "000003.log")
    check_swap_is_refused("db/{name}", bytes_of("other/{name}"), each("get a", "put-new b 3"))
    expect run_command("db run", "get a\nget b\nget c\n")
      == CommandResult { stdout: "found 1\nfound 2\nmissing\n" }
  })
}

test "any sorted file or log that another store made is damage, even if that store is a copy" (
  seed: u32,
) with scenarios {
  var rng = random.new(seed)
  settings = Settings { buffer_size: 20 + rng.below(200), allowance: 20, period: 5 }
  (is_copy, start) = (rng.below(2) == 0, any_script(edit rng, 8, spread: 10))

  // Both stores get writes of the same sizes, so their files have the same names and sizes.
  lines: List<Text> = [
    "put a VALUE\n", "put b VALUE\n", "put-new c VALUE\n", "delete a\n", "flush\n",
  ]
  rest = List.filled_by(rng.below(12), _ => lines[rng.below(lines.size)]).join("")
  commands: List<Text> = [
    "get a", "put a 3", "put-new a 3", "flush", "stats", "set-memory 9", "run",
  ]

  // These two values have the same checksum.
  (mine, theirs) = (rest.replace("VALUE", "plumless"), rest.replace("VALUE", "buckeroo"))
  var model = PlainStore.new(settings)
  _ = model.serve_script(start + mine)
  on_empty_machine(() => {
    init_with(settings)
    expect run_command("db run", start).exit_code == 0
    inherited = if is_copy { runs_and_log() } else { [] }
    if is_copy {
      copy_store("db", "other")
    } else {
      expect run_command("other init --buffer {settings.buffer_size}").exit_code == 0
      expect run_command("other run", start).exit_code == 0
    }

    expect run_command("db run", mine).exit_code == 0
    expect run_command("other run", theirs).exit_code == 0

    // A crash may have left these, and a refused command doesn't clear them up.
    if rng.below(2) == 0 { write_file("db/syncing", "") }
    write_file("db/000999.run", "")
    if rng.below(2) == 0 { scenarios.remove_file("db/log-size") }
    for name in runs_and_log().filter(name => not inherited.has(name)) {
      command = commands[rng.below(commands.size)]
      check_swap_is_refused("db/{name}", bytes_of("other/{name}"), command)
    }

    copy_store("db", "whole")
    after = "get a\nget b\nget c\n"
    expect run_command("whole run", after) == CommandResult { stdout: model.serve_script(after) }
  })
}

test "a sorted file or a log can't be swapped between this release's store and an earlier one's"
    with scenarios {
  old_files = each(format_0[..], format_1[..])
  name = each("000002.run", "000005.log")
  (earlier, later) = each(("db", "other"), ("other", "db"))
  on_empty_machine(() => {
    write_sample(earlier, old_files)
    expect run_command("{later} init") == CommandResult {}
    input = script_of("put a 1, flush, put b 2, flush") + each("", "put c 3\n")
    expect run_command("{later} run", input) == CommandResult {}
    check_swap_is_refused("db/{name}", bytes_of("other/{name}"), "get a")
  })
}

test "a session doesn't add to a log that was swapped after it began" with scenarios {
  with_small_store(() => {
    make_other_store()
    session = start_command("db run")
    scenarios.wait(1s)
    write_file("db/000003.log", bytes_of("other/000003.log"))
    session.type_text("put d 4\nsync\n")
    session.close_input()
    expect session.wait_for_exit(1s) == 3 and session.stdout() == ""
    expect bytes_of("db/000003.log") == bytes_of("other/000003.log")
  })
}
