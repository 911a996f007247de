import io
import random
import system { FakeDisk }
import ./entry { Entry }

with Fs, Disk, FileInfo, FileControl = FakeDisk.new()

// Each key's value is the number of its last write.
fn check_against_map(keys: [List<u8>], part_size: Size) {
  var buffer = WriteBuffer.new(), last_writes = Map<List<u8>, Int>()
  for number, key in keys {
    buffer.add(Entry { key, value: "{number}".bytes })
    last_writes[key] = number
  }

  var expected = List<u8>()
  for key in last_writes.keys().sorted() {
    Entry { key, value: "{last_writes[key]}".bytes }.append_to(edit expected)
  }

  folder = io.Folder.open_or_create("db")
  flushed = flush(buffer, Writer.create(folder, 1, section_size: 3), part_size).finish()
  expect io.read("db/000001.run")[..flushed.data_size] == expected[..]
}

test "a flush has each key's last write, in order" (seed: u32, count: u8, part_size: u8) {
  var rng = random.new(seed), keys = List<List<u8>>()
  for _ in 0..=Int(count) {
    // A key is often an earlier one, cut short or made longer.
    var key = copy rng.choice(keys)?.first_items(rng.below(100)) else []
    for _ in 0..rng.below(3) { key.grow_by(1 + rng.below(9), [u8(0), 1, 255][rng.below(3)]) }
    keys.push(key)
  }

  check_against_map(keys, Int(part_size))
}

test "keys that tie for more rounds than are allowed, or differ only in their size" {
  filler = each(u8(0), 1)
  keys = List.filled_by(200, n => concat([List.filled(n * 7 % 20 * 9, filler), [0]]))
  check_against_map(keys, each(1, 500, 1 << 20))
}
