// A damaged file gives an error, and never a wrong answer.
import server/scenarios { CommandResult, power_loss, run_command, write_file }
import ../main { on_empty_machine }
import ./helpers { bytes_of, check_session_with_escapes, damage, reads, succeed, with_small_store }

test "a damaged file exits with 3" with scenarios {
  with_small_store(() => {
    path = each("db/manifest", "db/000002.run")
    _ = damage(path)
    expect run_command("db get a")
      == CommandResult { exit_code: 3, stderr: "tiered: \"{path}\" is damaged\n" }
  })
}

test "a damaged slice rules nothing out, and the store can be read without it" with scenarios {
  with_small_store(() => {
    // The run's one entry takes four bytes, and its first slice comes next.
    var contents = bytes_of("db/000002.run")
    contents[4] = 0
    write_file("db/000002.run", contents)
    expect run_command("db get a").exit_code == 3

    succeed(["set-memory 0"])
    expect run_command("db get a") == CommandResult { stdout: "1\n" }
  })
}

test "a damaged block stops a script, after the answers above it" with scenarios {
  with_small_store(() => {
    _ = damage("db/000002.run")
    expect run_command("db run", "get b\n".repeat(700) + "get c\nget a\nget b\n".repeat(300))
      == CommandResult {
        exit_code: 3,
        stdout: "found 2\n".repeat(700) + "missing\n",
        stderr: "tiered: \"db/000002.run\" is damaged\n",
      }
  })
}

test "a merge that meets damage still keeps the flush before it" with scenarios {
  with_small_store(() => {
    succeed(["flush", "put c 3", "flush"])
    _ = damage("db/000002.run")
    expect run_command("db run", "put d 4\nflush\nput e 5\n").exit_code == 3
    power_loss()
    expect run_command("db run", "get d\nget e\n") == CommandResult { stdout: "found 4\nmissing\n" }
  })
}

test "a log that has lost its end is an error, and brings no old value back" with scenarios {
  with_small_store(() => {
    before = bytes_of("db/000003.log")
    succeed(["put b 3"])
    write_file("db/000003.log", before)
    expect run_command("db get b")
      == CommandResult { exit_code: 3, stderr: "tiered: \"db/000003.log\" is damaged\n" }
  })
}

test "damaged counts start again, and the answers stay right" with scenarios {
  with_small_store(() => {
    write_file("db/counts", "junk")
    warning = "the counts of wasted reads start again, since their file is damaged\n"
    expect run_command("db get a") == CommandResult { stdout: "1\n", stderr: warning }
    expect run_command("db get a") == CommandResult { stdout: "1\n" }
  })
}

test "junk for the counts starts stats again, and junk for a run stops any lookup" with scenarios {
  on_empty_machine(() => {
    check_session_with_escapes()
    succeed(["put n -5"])
    write_file("db/counts", "junk\n")
    restarted = run_command("db stats")
    expect restarted.exit_code == 0 and restarted.stderr.contains("counts")
    expect restarted.stdout == """
      filter memory: 3 of 3 bytes

      file        keys  bytes  slices  memory  misses  predicted waste  observed waste
      000002.run     3     32    3/32       3       0                0               0

      period   lookups  predicted waste  observed waste
      current        0                0               0
      total          0                0               0

      """

    write_file("db/000002.run", "junk\n")
    expect run_command("db get n")
      == CommandResult { exit_code: 3, stderr: "tiered: \"db/000002.run\" is damaged\n" }
  })
}
