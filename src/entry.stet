// One write, as sorted files and the log hold it.
//
// An entry is two varints, then the key and then the value. The first varint is the key's size. The
// second is 0 for a deletion, and otherwise one more than the value's size.
part proofs/entry

import leb128

// An entry with no value is a deletion, which hides the key's values in older files.
pub data Entry { key: [u8], value: [u8]? }

pub spec fn encoding(key: [u8], value: [u8]?) -> [u8] {
  sizes = leb128.encoding(key.size)
    + leb128.encoding(if value is some(bytes) { bytes.size + 1 } else { 0 })
  sizes + key + (value else [])
}

pub fn Entry.append_to(self, edit out: List<u8>) {
  claim out == old out + encoding(@key, @value)

  leb128.put(edit out, u64(@key.size))
  leb128.put(edit out, if @value is some(value) { u64(value.size + 1) } else { 0 })
  out.extend(@key)
  if @value is some(value) { out.extend(value) }
}

// The format's rule for reading: the whole entry that starts at `start`, if there is one.
pub spec fn entry_at(encoded: [u8], start: Int) -> Place? {
  claim if result is some(place) {
    start == place.start < place.key.start <= place.key.end <= place.end <= encoded.size
  }

  if not (0 <= start <= encoded.size <= 1 << 56) { return none }
  second = start + leb128.end(encoded[start..], 0)
  key_start = second + leb128.end(encoded[second..], 0)
  key_end = key_start + leb128.first(encoded[start..])
  value_mark = Int(leb128.first(encoded[second..]))
  end = key_end + max(value_mark - 1, 0)
  if second == start or key_start == second or end > encoded.size { return none }
  Place { start, key: Span { start: key_start, end: key_end }, end, is_deletion: value_mark == 0 }
}

// Returns the entry that starts at `start`, and where it ends. Returns none if no whole one does.
pub fn read_at(encoded: [u8], start: Size) -> (Entry, Size)? {
  claim never panics
  claim if result is some((_, end)) { start < end <= encoded.size }
  claim (result is none) == (entry_at(encoded, start) is none)
  claim if result is some((found, end)) and entry_at(encoded, start) is some(place) {
    found.key == place.key.bytes(encoded)
      and found.value == place.held_value(encoded)
      and end == place.end
  }

  var at: Int = start
  key_size = try Size.of(try leb128.read(encoded, edit at))
  value_mark = try Size.of(try leb128.read(encoded, edit at))
  key_end = at + key_size
  key = try encoded.slice(at, key_end)
  if value_mark == 0 { return (Entry { key, value: none }, key_end) }
  end = key_end + value_mark - 1
  value = try encoded.slice(key_end, end)
  (Entry { key, value }, end)
}

// A stretch of a list of bytes.
pub data Span { start: Size, end: Size }

pub inline fn Span.size(self) -> Int { @end - @start }

pub inline fn Span.of(self, whole: [u8]) -> [u8] { whole[@start..@end] }

// `of`, for claims. It's empty where that would panic.
pub spec fn Span.bytes(self, whole: [u8]) -> [u8] {
  if @start <= @end <= whole.size { whole[@start..@end] } else { [] }
}

// The first eight bytes, padded with zeros, as a big-endian number.
pub spec fn head_of(bytes: [u8]) -> u64 {
  (byte_at(bytes, 0) << 56)
    | (byte_at(bytes, 1) << 48)
    | (byte_at(bytes, 2) << 40)
    | (byte_at(bytes, 3) << 32)
    | (byte_at(bytes, 4) << 24)
    | (byte_at(bytes, 5) << 16)
    | (byte_at(bytes, 6) << 8)
    | byte_at(bytes, 7)
}

spec fn byte_at(bytes: [u8], at: Int) -> u64 { u64(bytes.get(at) else 0) }

// Returns the eight bytes after the first `skipped`, padded with zeros, as a number that sorts as
// they do.
pub inline fn Span.head(self, whole: [u8], skipped: Size) -> u64 {
  claim if @start + skipped <= @end <= whole.size {
    result == head_of(whole[@start + skipped..@end])
  }

  word =
    whole.be64(@start + skipped) else return @of(whole)[skipped..].load_le64_padded().swap_bytes()
  half = 4 * min(@size() - skipped, 8)
  word & ~((u64.max_value() >> half) >> half)
}

// Adds this stretch of `whole` to `out`. If it's no longer than `usual`, which should be a
// constant, that many bytes are copied and then cut back, which avoids branches on a size that
// keeps changing.
pub inline fn Span.append_to(self, edit out: List<u8>, whole: [u8], usual: Size) {
  claim if @start <= @end { out == old out + @bytes(whole) }

  if @size() > usual or @start + usual > whole.size { return out.extend(@of(whole)) }
  end = out.size + @size()
  out.extend(whole[@start..][..usual])
  out.truncate(end)
}

// Where an entry is in a list of bytes. Its value runs from the key's end to its own.
pub data Place { start: Size, key: Span, end: Size, is_deletion: Bool }

pub inline fn Place.value(self, encoded: [u8]) -> [u8]? {
  claim result == @held_value(encoded)

  if @is_deletion { none } else { encoded[@key.end..@end] }
}

// `value`, for claims.
pub spec fn Place.held_value(self, encoded: [u8]) -> [u8]? {
  if @is_deletion { none } else { Span { start: @key.end, end: @end }.bytes(encoded) }
}

// The entries that follow one another in a span.
pub spec fn places_in(encoded: [u8], span: Span) -> [Place] {
  decreases max(span.end - span.start, 0)
  claim every place in result {
    place.start < place.key.start <= place.key.end <= place.end <= encoded.size
  }

  if span.end > encoded.size { return [] }
  first = entry_at(encoded[..span.end], span.start) else return []
  [first] + places_in(encoded, Span { start: first.end, end: span.end })
}

pub spec fn entry_for(encoded: [u8], places: [Place], key: [u8]) -> Place? {
  places.first_where(place => place.key.bytes(encoded) == key)
}

// The bytes of these entries, one after another.
pub spec fn copied(encoded: [u8], places: [Place]) -> [u8] {
  places.flat_map(place => Span { start: place.start, end: place.end }.bytes(encoded))
}

pub spec fn are_sorted(encoded: [u8], places: [Place]) -> Bool {
  every later in 0..places.size {
    every earlier in 0..later {
      places[earlier].key.bytes(encoded) < places[later].key.bytes(encoded)
    }
  }
}

// Finds the entry that `read_at` would, and is quicker if its sizes take one byte each.
pub inline fn place_at(encoded: [u8], start: Size) -> Place? {
  claim never panics
  claim result == entry_at(encoded, start)

  sizes = try encoded.le16(start)
  if sizes & 0x8080 != 0 { return long_place_at(encoded, start) }
  key = Span { start: start + 2, end: start + 2 + Int(sizes & 0xff) }
  value_mark = Int(sizes >> 8)
  end = key.end + max(value_mark - 1, 0)
  if end > encoded.size { return none }
  Place { start, key, end, is_deletion: value_mark == 0 }
}

fn long_place_at(encoded: [u8], start: Size) -> Place? {
  claim never panics
  claim result == entry_at(encoded, start)

  (found, end) = try read_at(encoded, start)
  key_end = end - (found.value?.size else 0)
  key = Span { start: key_end - found.key.size, end: key_end }
  Place { start, key, end, is_deletion: found.value is none }
}

test "an entry's place is found in any bytes that it can be read from" (encoded: List<u8>, at: u8) {
  start = Int(at) % (encoded.size + 1)
  padded = concat([encoded, List.filled(each(0, 200), u8(1))])
  expect place_at(padded, start) == long_place_at(padded, start)
}

test "an entry reads back, and no part of one does" (key: List<u8>, value: List<u8>?) {
  written = Entry { key, value: if value is some(bytes) { bytes[..] } else { none } }
  var encoded: List<u8> = [7]
  written.append_to(edit encoded)
  expect read_at(encoded, 1) == (written, encoded.size)
  expect read_at(encoded[..encoded.size - 1], 1) is none
  expect place_at(encoded, 1) is some(place) and place.key.of(encoded) == key[..]
}

test "a span's head and its copy take nothing from beyond it" (whole: List<u8>, a: u8, b: u8) {
  start = Int(a) % (whole.size + 1)
  span = Span { start, end: min(start + Int(b) % 12, whole.size) }
  skipped = min(each(0, 2), span.size())
  expect span.head(whole, skipped) == concat([span.of(whole), [0; 8]]).load_be64(skipped)

  var out: List<u8> = [7]
  span.append_to(edit out, whole, usual: 5)
  expect out == concat([[7], span.of(whole)])
}
