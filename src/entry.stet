// One write, as sorted files and the log hold it.
//
// An entry is two varints, then the key and then the value. The first varint is the key's size. The
// second is 0 for a deletion, and otherwise one more than the value's size.
import leb128

// An entry with no value is a deletion, which hides the key's values in older files.
pub data Entry { key: [u8], value: [u8]? }

// What a file or the write buffer has for a key.
pub type Version = value(List<u8>) | deleted

pub fn Entry.version(self) -> Version {
  if @value is some(value) { :value(copy value) } else { :deleted }
}

pub fn Version.entry(self, key: [u8]) -> Entry {
  Entry { key, value: if self is :value(value) { value[..] } else { none } }
}

pub fn Entry.append_to(self, edit out: List<u8>) {
  leb128.put(edit out, u64(@key.size))
  leb128.put(edit out, if @value is some(value) { u64(value.size + 1) } else { 0 })
  out.extend(@key)
  if @value is some(value) { out.extend(value) }
}

// Returns the entry that starts at `start`, and where it ends. Returns none if no whole one does.
pub fn read_at(encoded: [u8], start: Size) -> (Entry, Size)? {
  claim never panics
  claim if result is some((_, end)) { start < end <= encoded.size }

  var at: Int = start
  key_size = try Size.of(try leb128.read(encoded, edit at))
  value_mark = try Size.of(try leb128.read(encoded, edit at))
  key_end = at + key_size
  key = try encoded.slice(at, key_end)
  if value_mark == 0 { return (Entry { key, value: none }, key_end) }
  end = key_end + value_mark - 1
  value = try encoded.slice(key_end, end)
  (Entry { key, value }, end)
}

test "an entry reads back, and no part of one does" (key: List<u8>, value: List<u8>?) {
  written = Entry { key, value: if value is some(bytes) { bytes[..] } else { none } }
  var encoded: List<u8> = [7]
  written.append_to(edit encoded)
  expect read_at(encoded, 1) == (written, encoded.size)
  expect read_at(encoded[..encoded.size - 1], 1) is none
}
