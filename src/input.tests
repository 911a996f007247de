import system { FakeStdin }

// Returns the keys of a script's lookups, with a space after each.
fn keys_read() -> Text {
  var input = Input.new(), keys = ""
  while input.next(Chunk.new()) is some(chunk) {
    batch = chunk.batch_before(0)
    for key in batch.keys { keys.add("{key.of(batch.text).utf8_lossy()} ") }
  }

  keys
}

// A busy machine can hold the program up for all of a short wait, before the read has begun.
test "a wait for more input that's over before it begins isn't an error"
    with Stdin = FakeStdin.new("get a\n") {
  var input = Input.new(), room = [u8(0); 8]
  expect input.read(edit room, 0s) == 0
  expect keys_read() == "a "
}

type Milliseconds = Int where 0 <= it <= 3

test "however the waits and the bytes are timed, each byte is read once" (
  script: List<u8>,
  delays: List<Milliseconds>,
  waits: List<Milliseconds>,
) with Stdin = FakeStdin.new([]) {
  var due = 0ms
  for at, byte in script {
    due += 1ms * (delays.get(at) else 0)
    Stdin.after(due, [byte])
  }

  var input = Input.new(), room = [u8(0); 4], seen = List<u8>(), turn = 0
  while not input.has_ended {
    count = input.read(edit room, waits.get(turn).map(wait => 1ms * wait) else forever)
    seen.extend(room[..count])
    turn += 1
  }

  expect seen == script
}

test "a task that's canceled stops waiting for input"
    with Stdin = FakeStdin { input: [], stays_open: true } {
  expect tasks.limit_waits(each(0s, 1s), () => keys_read()) fails io.Error { reason: :canceled, .. }
}

// Has standard input say that it's a file, which had this size when the session began.
fn begin_as_file(size: Int) {
  modified = system.FileTime { seconds: 0, subsecond_nanos: 0 }
  Stdin.stat_file.answer_next(:ok(system.Stat { kind: :file, size, modified, device: 1, inode: 1 }))
}

test "a line isn't cut off where its file ended when the session began"
    with Stdin = FakeStdin.new("get 1000000\n") {
  begin_as_file("get 10".size)
  expect keys_read() == "1000000 "
}

test "a file is read to its end, unless it has shrunk" (numbers: List<u16>, first_size: u8)
    with Stdin = FakeStdin.new([]) {
  script = numbers.map(number => "get {number}\n").join("")
  Stdin.input = copy script.bytes
  begin_as_file(first_size)
  if first_size > script.size {
    expect keys_read() fails io.Error { reason: :busy, .. }
  } else {
    expect keys_read() == numbers.map(number => "{number} ").join("")
  }
}
