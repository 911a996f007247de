// How `run` reads its lines.
import random
import server/scenarios { CommandResult, becomes_true, power_loss, run_command, start_command }
import ../main { on_empty_machine }
import ../manifest { Settings }
import ../plain { PlainStore, without_padding }
import ./generated { any_key, any_script, init_with }
import ./helpers { check_session_with_escapes, script_of, succeed, with_small_store }

fn cut_off_at(line: Int) -> Text { "tiered: line {line}: its line end is missing\n" }

test "a script's commands are answered in order" with scenarios {
  with_small_store(() => {
    input = "put c two words\n\nget c\ndelete a\nflush\nget a\nsync\nput d 4\n"
    expect run_command("db run", input)
      == CommandResult { stdout: "found two words\nmissing\nsynced\n" }
    expect run_command("db get d").stdout == "4\n"
  })
}

test "a bad line stops a script, and the writes above it are kept" with scenarios {
  with_small_store(() => {
    stderr = "tiered: line 2: a space in a key has to be written as \\s\n"
    expect run_command("db run", "put c 3\nget a b\nput c 4\n")
      == CommandResult { exit_code: 2, stderr }
    power_loss()
    expect run_command("db get c").stdout == "3\n"
  })
}

test "a script's escapes stand for the bytes that a command sees, and an unknown one stops it"
    with scenarios {
  on_empty_machine(() => {
    check_session_with_escapes()
    expect run_command("db get 'a b'") == CommandResult { stdout: "two\nlines\n" }
    succeed(["put n -5"])
    refused = run_command("db run", script_of(`get n, delete e, put e a\tb, put e 6`))
    expect refused.exit_code == 2 and refused.stdout == "found -5\n"
    expect refused.stderr.contains("backslash")
    expect run_command("db get e") == CommandResult { exit_code: 1 }
  })
}

test "a byte-order mark is dropped, and lines are counted across chunks" with scenarios {
  with_small_store(() => {
    outcome = run_command("db run", "\u{feff}" + "get a\n\n".repeat(1000) + "\u{feff}get a\n")
    expect outcome.stdout == "found 1\n".repeat(1000)
    expect outcome.exit_code == 2 and outcome.stderr.starts_with("tiered: line 2001: ")
  })
}

test "a line that arrives in pieces is answered once it's whole" with scenarios {
  with_small_store(() => {
    session = start_command("db run")
    session.type_text("get a\n".repeat(10_000) + "get ")
    expect becomes_true(1s, () => session.stdout() == "found 1\n".repeat(10_000))
    session.type_text("b\n")
    expect becomes_true(1s, () => session.stdout().ends_with("found 1\nfound 2\n"))
  })
}

test "a line that's cut off isn't done, and the lines above it are" with scenarios {
  on_empty_machine(() => {
    succeed(["init", "put user:1 ann", "put user:12 bob", "put price 1250", "flush"])
    cases: List<(Text, Text, Int)> = [
      ("put a 1\ndelete user:1", "", 2),
      ("get user:1\n\nput-new job7 ann\nput price 12", "found ann\nstored\n", 4),
      ("get a\nget price\r\nget job7\nget user:1", "found 1\nfound 1250\nfound ann\n", 4),
      ("put-new job8 bo\r", "", 1),
      ("sync\n\r", "synced\n", 2),
      ("\u{feff}", "", 1),
    ]

    for (input, stdout, line) in cases {
      expect run_command("db run", input)
        == CommandResult { exit_code: 2, stdout, stderr: cut_off_at(line) }
    }

    expect run_command("db run", "") == CommandResult {}
    expect run_command("db run", "get job8\nget user:1\nget user:12\n\n")
      == CommandResult { stdout: "missing\nfound ann\nfound bob\n" }
  })
}

test "wherever a script is cut off, just its whole lines are done and counted" (seed: u32)
    with scenarios {
  var rng = random.new(seed)
  settings = Settings { buffer_size: 1 + rng.below(300), allowance: 20, period: 5 }
  script = any_script(edit rng, 1 + rng.below(20), spread: 10)
  sent = script.first_bytes(rng.below(script.size + 1))
  whole = sent.first_bytes(sent.find_last('\n').map(at => at + 1) else 0)
  after = "flush\n" + List.filled_by(30, _ => "get {any_key(edit rng, 10)}\n").join("") + "stats\n"

  var model = PlainStore.new(settings)
  on_empty_machine(() => {
    init_with(settings)
    outcome = run_command("db run", sent)
    expect without_padding(outcome.stdout) == model.serve_script(whole)
    expect (outcome.exit_code, outcome.stderr)
      == if sent == whole { (0, "") } else { (2, cut_off_at(whole.count("\n") + 1)) }
    power_loss()
    expect without_padding(run_command("db run", after).stdout) == model.serve_script(after)
  })
}
