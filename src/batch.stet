// Lookups and writes that the store is given together. It answers as if it took them one at a time.
import ./entry { Entry, Span }

// A write with no value is a deletion. It comes after the first `lookups_before` lookups.
pub data Write { lookups_before: Size, key: Span, value: Span? }

fn Write.entry(self, text: [u8]) -> Entry {
  Entry { key: @key.of(text), value: if @value is some(value) { value.of(text) } else { none } }
}

// Encodes the write as `Entry.append_to` would, and is quicker if its sizes take one byte each.
pub inline fn Write.append_to(self, edit out: List<u8>, text: [u8]) {
  claim if @key.start <= @key.end and (@value?.start else 0) <= (@value?.end else 0) {
    out
      == old out + entry.encoding(
        @key.bytes(text),
        if @value is some(value) { value.bytes(text) } else { none },
      )
  }

  value_mark = if @value is some(value) { value.size() + 1 } else { 0 }
  if max(@key.size(), value_mark) >= 128 { return @entry(text).append_to(edit out) }
  out.extend([u8(@key.size()), u8(value_mark)])
  @key.append_to(edit out, text, usual: 64)
  if @value is some(value) { value.append_to(edit out, text, usual: 128) }
}

// Every span is in `text`. The lookups are numbered from `first_lookup`.
pub data Batch { text: [u8], first_lookup: Size, keys: [Span], writes: [Write] }

// Returns the batch with only these of its lookups, and still all of its writes.
pub fn Batch.narrowed(self, start: Size, end: Size) -> Batch {
  Batch { ..self, first_lookup: @first_lookup + start, keys: @keys[start..end] }
}

// Returns how many of the writes come after the lookup of `keys[index]`.
pub fn Batch.writes_after(self, index: Size) -> Size {
  @writes.size - @writes.partition_point(write => write.lookups_before <= @first_lookup + index)
}

test "a write is encoded as its entry is, on both sides of each limit" {
  text = List.filled_by(300, n => u8.wrap(n))
  key = Span { start: 1, end: 1 + each(0, 64, 65, 127, 128) }
  size = each(-1, 0, 126, 127)
  start = each(130, 173)
  value = if size < 0 { none } else { Span { start, end: start + size } }
  write = Write { lookups_before: 0, key, value }
  var quick = List<u8>(), plain = List<u8>()
  write.append_to(edit quick, text)
  write.entry(text).append_to(edit plain)
  expect quick == plain
}
