// The counts that a session leaves, however it's stopped.
import random
import server/scenarios { becomes_true, run_command, start_command }
import ../main { on_empty_machine }
import ../manifest { Settings }
import ../plain { PlainStore, without_padding }
import ./generated { any_key, any_script, any_section_size, any_value, init_with }
import ./helpers { reads, with_small_store }

fn count_answers(output: Str) -> Int {
  ["found", "missing", "stored", "exists"].sum(answer => output.count(answer))
}

fn count_lookups(input: Str) -> Int { input.count("get ") + input.count("put-new ") }

// Returns the fields of the line of `stats` that starts with this name.
fn row_of(stats: Str, name: Str) -> List<Text>? {
  line = try stats.lines().first_where(row => row.starts_with("{name} "))
  line.words().map(word => "{word}")
}

fn total_lookups(stats: Str) -> Int {
  row_of(stats, "total")?.get(1)?.to_int() else panic("stats has a total")
}

// Types lines, and kills the session. Returns how many lookups it had answered two seconds before.
fn type_and_kill(lines: [Str], pause: Duration, last_pause: Duration) -> Int {
  session = start_command("db run")
  var answered = List<(MonotonicTime, Int)>()
  for line in lines {
    session.type_text("{line}\n")
    scenarios.wait(pause)
    answered.push((Clock.monotonic(), count_answers(session.stdout())))
  }

  scenarios.wait(last_pause)
  limit = Clock.monotonic() - 2s
  session.signal(:kill)
  expect session.wait_for_exit(1s) == 137 and session.stderr() == ""
  answered.last_where(((time, _)) => time <= limit)?.1 else 0
}

test "a session that's stopped while it waits keeps its counts" with scenarios {
  with_small_store(() => {
    session = start_command("db run")
    session.type_text("get a\n".repeat(3))
    expect becomes_true(1s, () => session.stdout() == "found 1\n".repeat(3))
    scenarios.wait(2s)
    session.signal(each(:term, :kill))
    expect session.wait_for_exit(1s) is not none
    expect without_padding(run_command("db stats").stdout).ends_with("total 3 0 0\n")
  })
}

test "whenever a session is killed, it leaves the model's counts of all but its last lookups" (
  seed: u32,
) with scenarios {
  var rng = random.new(seed)
  (buffer_size, allowance, period) = (1 + rng.below(300), rng.below(30), 1 + rng.below(20))
  settings = Settings { buffer_size, allowance, period, section_size: any_section_size(edit rng) }
  var model = PlainStore.new(settings)
  setup = any_script(edit rng, 30, spread: 60) + "flush\n"
  _ = model.serve_script(setup)

  // Lookups come first, and then more of them, or only writes, or anything.
  lookups = List.filled_by(1 + rng.below(30), _ => "get {any_key(edit rng, 60)}\n").join("")
  writes = List.filled_by(40, _ => "put {any_key(edit rng, 60)} {any_value(edit rng)}\n").join("")
  kind = rng.below(3)
  input = lookups + [lookups, writes, any_script(edit rng, 40, spread: 60)][kind]
  (pause, last_pause) = ([20ms, 80ms, 300ms][rng.below(3)], [0s, 700ms, 2s][rng.below(3)])

  on_empty_machine(() => {
    init_with(settings)
    expect run_command("db run", setup).exit_code == 0
    owed = type_and_kill(input.lines(), pause, last_pause)
    stats = without_padding(run_command("db stats").stdout)
    var left = total_lookups(stats) - count_lookups(setup)
    expect owed <= left <= count_lookups(input)
    for line in input.lines() {
      if left == 0 { break }
      left -= count_answers(model.serve_script(line))
    }

    // Later writes may have changed the files, but not what was counted in those that are left.
    expected = model.serve_script("stats")
    expect stats.cut_text("\nperiod").1 == expected.cut_text("\nperiod").1
    for line in stats.lines().filter(row => row.contains(".run")) {
      fields = line.words().map(word => "{word}")
      counted = row_of(expected, fields[0])?.last_items(3).join(" ") else "0 0 0"
      expect fields.last_items(3).join(" ") == counted
    }

    // The forecasts carry on as if nothing had happened.
    next = "stats\nsections\n{lookups}stats\nsections\n"
    if kind == 0 {
      expect without_padding(run_command("db run", next).stdout) == model.serve_script(next)
    }
  })
}

test "syncs that wait their turn don't hold up the counts of earlier lookups" with scenarios {
  with_small_store(() => {
    scenarios.set_disk_fault(:slow(20ms))
    session = start_command("db run")
    session.type_text("get a\n" + "put c 3\nsync\n".repeat(300))
    expect becomes_true(1s, () => session.stdout().starts_with("found 1\n"))
    scenarios.wait(2s)
    session.signal(:kill)
    expect session.wait_for_exit(1s) == 137 and session.stdout().count("synced") < 300
    expect total_lookups(run_command("db stats").stdout) == 1
  })
}

test "a session that can't save its counts says so once, answers, and tries again" with scenarios {
  with_small_store(() => {
    session = start_command("db run")
    scenarios.wait(1s)
    scenarios.set_disk_fault(:full)
    for _ in 0..3 {
      session.type_text("get a\n")
      scenarios.wait(1s)
    }

    scenarios.set_disk_fault(:ok)
    scenarios.wait(2s)
    session.signal(:kill)
    expect session.wait_for_exit(1s) == 137 and session.stdout() == "found 1\n".repeat(3)
    expect session.stderr().count("the counts of wasted reads weren't saved") == 1
    expect total_lookups(run_command("db stats").stdout) == 3
  })
}
