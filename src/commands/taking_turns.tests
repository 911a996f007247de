// One command has a store at a time, and stays with the store that it opened.
import io
import server/scenarios {
  CommandResult, becomes_true, check_concurrent, power_loss, run_command, start_command,
}
import ./helpers { files_in, reads, succeed, with_small_store }

table Action | arguments: Str {
  put        | "db put b 3"
  put_new    | "db put-new b 4"
  delete     | "db delete b"
  flush      | "db flush"
  get        | "db get b"
}

// Moves the store to `moved`, and makes another in its place that has just z.
fn replace_store() {
  scenarios.main_host()
    .run_function(() => io.rename("db", "moved") catch _ { panic("the disk works") })

  succeed(["init", "put z 9"])
}

test "two commands at once act as if one ran after the other" with scenarios {
  (first, second) = (each(Action.all), each(Action.all))
  with_small_store(() => check_concurrent(first.arguments, second.arguments, reads, busy: [
    "in use",
  ]))
}

test "a session answers as it goes, keeps others out, and loses nothing it synced" with scenarios {
  with_small_store(() => {
    session = start_command("db run")
    session.type_text("put c 3\nsync\n")
    expect becomes_true(1s, () => session.stdout() == "synced\n")
    expect run_command("db get a")
      == CommandResult { exit_code: 2, stderr: "tiered: the store is in use\n" }
    power_loss()
    expect run_command("db get c").stdout == "3\n"
  })
}

test "a command waits for the store, for up to 5 seconds" with scenarios {
  with_small_store(() => {
    session = start_command("db run")
    session.type_text("put c 3\nsync\n")
    expect becomes_true(1s, () => session.stdout() == "synced\n")
    waiting = start_command("db get c")
    scenarios.wait(4900ms)
    session.close_input()
    expect becomes_true(1s, () => waiting.stdout() == "3\n")
  })
}

test "a session that waited for a store writes to it, even if it has moved" with scenarios {
  with_small_store(() => {
    holder = start_command("db run")
    scenarios.wait(1s)
    waiting = start_command("db run", piped_input: "put c 3\nflush\nsync\n".bytes)
    scenarios.wait(1s)
    replace_store()
    holder.close_input()
    expect waiting.wait_for_exit(1s) == 0 and waiting.stdout() == "synced\n"
    expect run_command("db get z") == CommandResult { stdout: "9\n" }
    expect run_command("moved get c") == CommandResult { stdout: "3\n" }
  })
}

test "no command changes the store that took the place of its own" with scenarios {
  command = each(
    "put c 3",
    "put-new c 3",
    "delete a",
    "get a",
    "flush",
    "stats",
    "sections",
    "set-memory 3",
    "run",
  )
  with_small_store(() => {
    holder = start_command("db run")
    scenarios.wait(1s)
    waiting = start_command("db {command}", piped_input: "get a\nput c 3\nsync\nflush\n".bytes)
    scenarios.wait(1s)
    replace_store()
    before = files_in("db")
    holder.close_input()
    expect waiting.wait_for_exit(1s) == 0
    expect files_in("db") == before
  })
}
