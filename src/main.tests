// These tests run the real main on a simulated machine, and are about its arguments. Those in
// commands/ do the same, with a file for each other subject.
import server/scenarios { CommandResult, run_command, write_file }
import ./commands/helpers { files_in, succeed, with_small_store }

pub fn on_empty_machine(scene: fn()) { scenarios.run(main, autostart: false, scene) }

// An argument has up to two dashes, and then something that might be taken for an option's name.
table Name | text: Str {
  empty    | ""
  h        | "h"
  twice    | "hh"
  help     | "help"
  hello    | "hello"
  version  | "version"
  number   | "5"
  key      | "a"
}

type Dashes = Int where 0 <= it <= 2
type Arguments = List<(Dashes, Name)> where it.size <= 3

test "values are stored, replaced and deleted" with scenarios {
  with_small_store(() => {
    expect run_command("db get a") == CommandResult { stdout: "1\n" }
    expect run_command("db get b") == CommandResult { stdout: "2\n" }
    expect run_command("db get c") == CommandResult { exit_code: 1 }
    succeed(["delete a", "put b 3", "flush"])
    expect run_command("db get a") == CommandResult { exit_code: 1 }
    expect run_command("db get b") == CommandResult { stdout: "3\n" }
  })
}

test "mistakes exit with 2" with scenarios {
  with_small_store(() => {
    no_store = "tiered: there's no store in that folder, so run `init` first\n"
    not_empty = "tiered: a new store needs an empty folder\n"
    write_file("other/000005.run", "someone else's")
    expect run_command("nowhere get a") == CommandResult { exit_code: 2, stderr: no_store }
    expect run_command("other get a") == CommandResult { exit_code: 2, stderr: no_store }
    expect run_command("other init") == CommandResult { exit_code: 2, stderr: not_empty }
    expect run_command("db init") == CommandResult { exit_code: 2, stderr: not_empty }
    expect run_command("new init --buffer 0").exit_code == 2
    expect run_command("new init --buffer lots").exit_code == 2
  })
}

test "a section's size has to be a whole number of at least 1" with scenarios {
  on_empty_machine(() => {
    outcome = run_command("db init --section {each("0", "-1", "1.5", "64K", "many")}")
    expect outcome.exit_code == 2 and outcome.stdout == "" and outcome.stderr.contains("--section")
    succeed(["init --section {each(1, Int.max_value())}", "put a 1", "flush"])
  })
}

test "after put, put-new, get or delete, a request for help is refused" with scenarios {
  with_small_store(() => {
    before = files_in("db")
    outcome = run_command(each("db put b -h", "db put-new c -h", "db delete -h", "db get --help"))
    expect outcome.exit_code == 2 and outcome.stdout == ""
    expect outcome.stderr.contains("write -- first")
    expect files_in("db") == before
  })
}

test "keys and values that begin with a dash can be stored" with scenarios {
  with_small_store(() => {
    succeed(["put -- -h --help", "put -- k -h", "put n -5"])
    expect run_command("db run", "get -h\nget k\nget n\n").stdout
      == "found --help\nfound -h\nfound -5\n"
  })
}

test "other requests for help are answered" with scenarios {
  (arguments, usage) = each(
    ("--help", "COMMAND"),
    ("put -h", "COMMAND"),
    ("db -h put", "COMMAND"),
    ("db help put", "put KEY VALUE"),
    ("db help put-new", "put-new KEY VALUE"),
    ("put help put", "put KEY VALUE"),
    ("db flush -h", "flush"),
    ("get set-memory --help", "set-memory SIZE"),
  )

  on_empty_machine(() => {
    outcome = run_command(arguments)
    expect outcome.exit_code == 0 and outcome.stderr == ""
    expect outcome.stdout.starts_with("usage: tiered DIR {usage}\n")
  })
}

test "the help lists put-new" with scenarios {
  on_empty_machine(() => {
    expect run_command("--help").stdout.contains("\n  put-new KEY VALUE ")
  })
}

test "whatever follows put, put-new, get or delete, it's done or else refused with no change" (
  drawn: Arguments,
) with scenarios {
  verb = each("put", "put-new", "get", "delete")
  words = drawn.map(((dashes, name)) => "-".repeat(dashes) + name.text).filter(word => word != "")
  var operands = copy words
  if words.find("--") is some(at) { _ = operands.remove(at) }

  with_small_store(() => {
    before = files_in("db")
    outcome = run_command("db {verb} {words.join(" ")}")
    if outcome.exit_code == 2 {
      expect outcome.stdout == "" and files_in("db") == before
      return
    }

    expect operands.size == if verb is "put" | "put-new" { 2 } else { 1 }
    stored = run_command("db get -- {operands[0]}")
    if verb == "put-new" and operands[0] == "a" {
      expect outcome == CommandResult { exit_code: 1 } and stored == CommandResult { stdout: "1\n" }
      return
    }

    expect outcome == if verb == "get" { stored } else { CommandResult {} }
    if verb is "put" | "put-new" { expect stored == CommandResult { stdout: "{operands[1]}\n" } }
    if verb == "delete" { expect stored == CommandResult { exit_code: 1 } }
  })
}
