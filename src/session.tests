import system { FakeDisk, FakeStdin, FakeStdout }
import ./manifest { Settings }

with Fs, Disk, FileInfo, FileControl = FakeDisk.new()

// The read after the one that's waiting fails, in the middle of a line.
fn break_input() {
  _ = tasks.sleep(1s)
  Stdin.read_into.answer_next(:failed(:other))
}

test "input that fails is an error, after the answers above it, and half a line isn't stored"
    with Stdin = FakeStdin.new("put a 1\nsync\nget a\nput a 2"),
      Stdout, Console = FakeStdout.new() {
  store.create("db", Settings { buffer_size: each(1, 100), allowance: 10, period: 10 })
  Stdin.after(2s, "0")
  expect store.with_store("db", (edit db) => {
    _ = tasks.all(() => serve_script(edit db), break_input)
  }) fails io.Error { path: "standard input", reason: :other, .. }

  expect Stdout.out == "synced\nfound 1\n".bytes

  Disk.restart(0)
  store.with_store("db", (edit db) => { expect db.get("a") == ['1'] })
}
