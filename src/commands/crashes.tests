// Kills, power cuts and failing disks lose no write that was durable.
import server/scenarios {
  CommandResult, becomes_true, check_all_or_nothing, power_loss, read_file_bytes, run_command,
  start_command,
}
import ../main { on_empty_machine }
import ./helpers { reads, succeed, with_small_store }

test "whatever fails in init, trying again gives a store that keeps its writes" with scenarios {
  on_empty_machine(() => {
    _ = simulate(() => run_command("db init"))
    _ = run_command("db init")  // This is refused if the first got far enough.
    succeed(["put a 1"])
    power_loss()
    expect run_command("db get a") == CommandResult { stdout: "1\n" }
  })
}

test "whatever fails, a write is made whole or not at all" with scenarios {
  with_small_store(() => check_all_or_nothing(each("db put c 3", "db delete a"), reads: reads))
}

test "whatever fails in a write, a value that's then read survives a power cut" with scenarios {
  with_small_store(() => {
    _ = simulate(() => run_command("db put c 3"))
    seen = run_command("db get c")
    power_loss()
    expect run_command("db get c") == seen
  })
}

test "whatever fails, a flush loses nothing" with scenarios {
  with_small_store(() => check_all_or_nothing("db flush", reads: reads))
}

test "whatever fails in a flush, a later write survives a power cut" with scenarios {
  with_small_store(() => {
    _ = simulate(() => run_command("db flush"))
    succeed(["put c 3"])
    power_loss()
    expect run_command("db run", "get a\nget b\nget c\n").stdout == "found 1\nfound 2\nfound 3\n"
  })
}

test "whatever fails, a merge loses nothing and brings no deleted key back" with scenarios {
  with_small_store(() => {
    succeed(["flush", "delete a", "flush", "put c 3"])
    check_all_or_nothing("db flush", reads: reads)
  })
}

test "whatever fails, the allowance is the old one or the new one" with scenarios {
  with_small_store(() => {
    check_all_or_nothing("db set-memory 3", reads: ["db stats"])
    expect run_command("db stats").stdout.starts_with("filter memory: 3 of 3 bytes\n")
  })
}

test "whatever fails, a script keeps a prefix of its writes, with all it synced" with scenarios {
  on_empty_machine(() => {
    // Every second write flushes, and the eighth also merges.
    succeed(["init --buffer 8 --memory 6 --period 2 --section {each(65_536, 3)}"])
    keys = ["a", "b", "c", "d", "e", "f", "g", "h", "i"]
    writes = keys.map(key => "put {key} 1\nsync\n").join("")
    outcome = simulate(() => run_command("db run", writes))
    power_loss()

    after = run_command("db run", keys.map(key => "get {key}\n").join(""))
    kept = after.stdout.count("found")
    expect after
      == CommandResult { stdout: "found 1\n".repeat(kept) + "missing\n".repeat(keys.size - kept) }
    expect kept >= outcome.stdout.count("synced")
    expect kept == keys.size or outcome.exit_code != 0
  })
}

test "whatever fails, a stream of writes keeps a prefix, and the runs before it" with scenarios {
  on_empty_machine(() => {
    // Each write flushes, so the run of a is merged with three drafts, and one more follows.
    succeed(["init --buffer 4", "put a 1"])
    outcome = simulate(() => run_command("db run", "put b 1\nput c 1\nput d 1\nput e 1\n"))
    power_loss()

    after = run_command("db run", "get a\nget b\nget c\nget d\nget e\n")
    kept = after.stdout.count("found")
    expect after
      == CommandResult { stdout: "found 1\n".repeat(kept) + "missing\n".repeat(5 - kept) }
    expect kept >= if outcome.exit_code == 0 { 5 } else { 1 }
  })
}

test "a session's flush becomes durable while it waits for input" with scenarios {
  with_small_store(() => {
    session = start_command("db run")
    session.type_text("put c 3\nflush\n")
    expect becomes_true(1s, () => read_file_bytes("db/000003.log") is none)
    power_loss()
    expect run_command("db get c").stdout == "3\n"
  })
}

test "full buffers become durable once the input pauses" with scenarios {
  on_empty_machine(() => {
    succeed(["init --buffer 4"])
    session = start_command("db run")
    session.type_text("put a 1\nput b 2\n")
    expect becomes_true(1s, () => read_file_bytes("db/000001.log") is none)
    power_loss()
    expect run_command("db run", "get a\nget b\n").stdout == "found 1\nfound 2\n"
  })
}

test "whatever fails, lookups give the right answers or an error" with scenarios {
  with_small_store(() => {
    succeed(["flush", "put a 3", "delete b", "flush"])
    outcome = simulate(() => run_command("db run", "get a\nget b\nget c\nget a\n"))
    right = "found 3\nmissing\nmissing\nfound 3\n"
    expect right.starts_with(outcome.stdout)
    expect outcome.stdout == right or outcome.exit_code != 0
  })
}
