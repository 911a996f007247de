// Lookups and writes that the store is given together. It answers as if it took them one at a time.
import ./entry { Entry, Span }

// A write with no value is a deletion. It comes after the first `lookups_before` lookups.
pub data Write { lookups_before: Size, key: Span, value: Span? }

pub inline fn Write.entry(self, text: [u8]) -> Entry {
  Entry { key: @key.of(text), value: if @value is some(value) { value.of(text) } else { none } }
}

// Every span is in `text`. The lookups are numbered from `first_lookup`.
pub data Batch { text: [u8], first_lookup: Size, keys: [Span], writes: [Write] }

// Returns the batch with only these of its lookups, and still all of its writes.
pub fn Batch.narrowed(self, start: Size, end: Size) -> Batch {
  Batch { ..self, first_lookup: @first_lookup + start, keys: @keys[start..end] }
}

// Returns how many of the writes come after the lookup of `keys[index]`.
pub fn Batch.writes_after(self, index: Size) -> Size {
  @writes.size - @writes.partition_point(write => write.lookups_before <= @first_lookup + index)
}
