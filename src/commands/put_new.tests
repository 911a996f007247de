// `put-new`, by itself and in `run`.
import server/scenarios {
  CommandResult, becomes_true, check_concurrent, power_loss, read_file_bytes, run_command,
  start_command, write_file,
}
import ../main { on_empty_machine }
import ./helpers { damage, reads, script_of, succeed, with_small_store }

test "put-new leaves a value alone, wherever it's kept, and takes a deleted key" with scenarios {
  with_small_store(() => {
    expect run_command("db run", "put empty \nput gone 1\nflush\ndelete gone\nput b 3\n")
      == CommandResult {}
    if each(false, true) { succeed(["flush"]) }
    for key in ["a", "b", "empty"] {
      expect run_command("db put-new {key} new") == CommandResult { exit_code: 1 }
    }

    succeed(["put-new gone new", "put-new c new"])
    power_loss()
    expect run_command("db run", "get a\nget b\nget empty\nget gone\nget c\n").stdout
      == "found 1\nfound 3\nfound \nfound new\nfound new\n"
  })
}

test "put-new answers in order, sees the writes above it, and counts as one lookup" with scenarios {
  on_empty_machine(() => {
    succeed(["init --memory 1 --period 5 --buffer 40 --section 3", "put-new -- job1 -h"])
    expect run_command("db put-new job1 bob") == CommandResult { exit_code: 1 }
    expect run_command("db put-new job2 -h").exit_code == 2

    first = script_of("get job1, put-new job2 ann, put-new job2 bob, get job2, put-new job3 ")
      + script_of("put-new job3 cy, get job3, put job4 di, put-new job4 ed, delete job4")
      + script_of("put-new job4 ed, get job4")
    answers = script_of("found -h, stored, exists, found ann, stored, exists, found , exists")
      + script_of("stored, found ed")
    expect run_command("db run", first) == CommandResult { stdout: answers }

    second = script_of("flush, put-new job1 x, put-new job3 x, delete job2, flush")
      + script_of(`put-new job2 two words\n, get job2, put-new job1\sa y`)
      + script_of("put-new job2 a value that is long enough to fill the write buffer")
    expect run_command("db run", second + "sections\nstats\n").stdout == """
      exists
      exists
      stored
      found two words\\n
      stored
      exists
      000002.run 3 0 0 1 1 1 job1
      000002.run 1 0 0 0 1 0 job4
      000004.run 1 1 1 0 0 0 job2
      end
      filter memory: 1 of 1 bytes

      file        keys  bytes  slices  memory  misses  predicted waste  observed waste
      000002.run     4     31    0/32       0       1                2               1
      000004.run     1      6    1/16       1       0                0               0

      period   lookups  predicted waste  observed waste
      1              5                0               0
      2              5                0               0
      3              5                2               0
      current        3                1               1
      total         18                3               1

      """

    third = script_of(`put-new job5 fay, put-new job1\sa z, put-new job6, put-new job7 gus`)
    refused = run_command("db run", third)
    expect refused.exit_code == 2 and refused.stdout == "stored\nexists\n"
    expect refused.stderr.starts_with("tiered: line 3: ")

    last = script_of("put-new job5 hal, put-new job6 hal, put-new job7 hal")
      + script_of(`get job5, get job1\sa, get job7`)
    expect run_command("db run", last) == CommandResult {
      stdout: script_of("exists, stored, stored, found fay, found y, found hal"),
    }
  })
}

test "of two put-new commands at once, just one stores its value" with scenarios {
  with_small_store(() => {
    check_concurrent("db put-new c 3", "db put-new c 4", reads, busy: ["in use"])
  })
}

test "a session and a command at once store just one value for a key" with scenarios {
  with_small_store(() => {
    check_concurrent(
      "db run",
      "db put-new c 4",
      reads,
      busy: ["in use"],
      first_input: "put-new c 3\n",
    )
  })
}

test "whatever fails, put-new replaces nothing, and is durable if it exits with 0" with scenarios {
  on_empty_machine(() => {
    succeed(["init --buffer {each(4, 100)}", "put a 1", "flush"])
    key = each("a", "c")
    outcome = simulate(() => run_command("db put-new {key} 2"))
    power_loss()
    expect outcome.exit_code != if key == "a" { 0 } else { 1 }
    after = run_command("db run", "get a\nget c\n").stdout
    expect after == "found 1\nfound 2\n"
      or (after == "found 1\nmissing\n" and outcome.exit_code != 0)
  })
}

test "a caller can wait for each put-new, and what's answered as stored is durable" with scenarios {
  on_empty_machine(() => {
    // With the smaller buffer, the second value fills it.
    succeed(["init --buffer {each(8, 100)}"])
    session = start_command("db run")
    var answers = ""
    for (key, answer) in [("a", "stored"), ("a", "exists"), ("b", "stored")] {
      session.type_text("put-new {key} 1\n")
      answers.add("{answer}\n")
      expect becomes_true(50ms, () => session.stdout() == answers)
    }

    power_loss()
    expect run_command("db run", "put-new a 2\nput-new b 2\n").stdout == "exists\nexists\n"
  })
}

test "whatever fails, a key that was answered as stored can't be taken again" with scenarios {
  on_empty_machine(() => {
    // The buffer is filled by the put, by the put-new after it, or not at all.
    succeed(["init --buffer {each(12, 16, 100)}"])
    input = script_of("put-new a 1, get a, put-new b 1, put c 1, put-new d 1, put-new a 2")
      + script_of("put-new e 1")
    outcome = simulate(() => run_command("db run", input))
    power_loss()

    right = script_of("stored, found 1, stored, stored, exists, stored")
    expect right.starts_with(outcome.stdout) and (outcome.stdout == right or outcome.exit_code != 0)

    // A log that held a full buffer would have no room for this write before the lookup.
    expect run_command("db run", "put z 1\nget z\n") == CommandResult { stdout: "found 1\n" }
    after = run_command("db run", script_of("put-new a 3, put-new b 3, put-new d 3, put-new e 3"))
    expect after.exit_code == 0
    expect after.stdout.starts_with("exists\n".repeat(outcome.stdout.count("stored")))
  })
}

test "put-new stores nothing if it can't tell whether the key has a value" with scenarios {
  with_small_store(() => {
    whole = damage("db/000002.run")
    expect run_command("db put-new a 2").exit_code == 3
    write_file("db/000002.run", whole)
    expect run_command("db get a").stdout == "1\n"
  })
}

test "damage stops a script, after the put-new lines above it are answered and durable"
    with scenarios {
  with_small_store(() => {
    succeed(["flush", "put c 3", "flush"])
    whole = damage("db/000002.run")

    // The damage is met by a lookup, or by a merge.
    last = each("put-new a 2", "get a", "flush")
    outcome = run_command("db run", "put-new d 4\nget b\n{last}\n")
    expect outcome.exit_code == 3 and outcome.stdout == "stored\nfound 2\n"
    power_loss()
    write_file("db/000002.run", whole)
    expect run_command("db run", "get a\nget d\n").stdout == "found 1\nfound 4\n"
  })
}

test "put-new lines that are piped in share their syncs, and exists needs none" with scenarios {
  on_empty_machine(() => {
    succeed(["init"])
    input = List.filled_by(100, n => "put-new k{n.zero_pad(2)} v\nget k00\n").join("")
    for answer in ["stored", "exists"] {
      expect run_command("db run", input).stdout == "{answer}\nfound v\n".repeat(100)

      // The log has 100 entries of 6 bytes, its opening, and one batch's header.
      expect read_file_bytes("db/000001.log")?.size == 100 * 6 + 16 + 32
    }
  })
}

test "put-new lines that trickle in faster than the disk syncs don't each wait for it"
    with scenarios {
  with_small_store(() => {
    scenarios.set_disk_fault(:slow(2ms))
    session = start_command("db run")
    for n in 0..500 {
      session.type_text("put-new k{n} v\n")
      scenarios.wait(1ms)
    }

    expect becomes_true(200ms, () => session.stdout() == "stored\n".repeat(500))
  })
}
