import system { FakeStdin }

// Returns the keys of a script's lookups, with a space after each.
fn keys_read() -> Text {
  var input = Input.new(), keys = ""
  while input.next(Chunk.new()) is some(chunk) {
    batch = chunk.batch_before(0)
    for key in batch.keys { keys.add("{key.of(batch.text).utf8_lossy()} ") }
  }

  keys
}

// A busy machine can hold the program up for all of a short wait, before the read has begun.
test "a wait for more input that's over before it begins isn't an error"
    with Stdin = FakeStdin.new("get a\n") {
  var input = Input.new(), room = [u8(0); 8]
  expect input.read(edit room, 0s) == 0
  expect keys_read() == "a "
}
