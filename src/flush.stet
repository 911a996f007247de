// Sorts the write buffer into a run.
//
// What's sorted is one number for each write, called a tag. Its low bits are the write's number,
// and the rest are the key's head: the bytes that follow what all the keys being sorted have in
// common. Keys whose heads tie have more in common, so they're sorted again with new heads.
import sorted/numbers
import ./entry { Span }
import ./part { Part, PartBuilder }
import ./sorted_file { Writer }
import ./write_buffer { WriteBuffer }

// Ties that are this few, or have lasted this many rounds, are settled by comparing whole keys.
const few_ties = 4
const max_rounds = 8

type Sorter { buffer: read WriteBuffer, number_mask: u64 }

// Adds each key's last write to `writer`.
pub fn flush(buffer: WriteBuffer, take writer: Writer, part_size: Size = part.part_size) -> Writer {
  require not buffer.starts.is_empty()

  count = buffer.starts.size
  sorter = Sorter { buffer, number_mask: (u64(1) << u64(count).bit_width()) - 1 }
  var tags = List.filled_by(count, number => u64(number)), parts = List<Span>()
  tags_per_part = part_size / (buffer.entries.size / count) + 1
  sorter.cut(edit tags, Span { start: 0, end: count }, tags_per_part, max_rounds, edit parts)
  writer.add_parts(parts, span => sorter.part_of(copy tags[span.start..span.end]))
}

inline fn Sorter.place(self, tag: u64) -> entry.Place { @buffer.place(Size(tag & @number_mask)) }

inline fn Sorter.key(self, tag: u64) -> [u8] { @place(tag).key.of(@buffer.entries) }

fn Sorter.common_size(self, tags: [u64]) -> Size {
  var common = @key(tags[0])
  for index, tag in tags {
    if common.is_empty() { break }
    @prefetch(tags, index)
    key = @key(tag)
    if not key.starts_with(common) { common = common.common_prefix(key) }
  }

  common.size
}

// Tags are in order of key, so their entries are scattered over a buffer that's larger than a
// cache.
inline fn Sorter.prefetch(self, tags: [u64], index: Size) {
  if tags.get(index + 32) is some(tag) { @buffer.starts.prefetch(Int(tag & @number_mask)) }
  if tags.get(index + 16) is some(tag) {
    start = @buffer.starts[Int(tag & @number_mask)]
    for line in 0..3 { @buffer.entries.prefetch(start + 56 * line) }
  }
}

fn Sorter.set_heads(self, edit tags: [u64], skipped: Size) {
  for index in 0..tags.size {
    @prefetch(tags, index)
    head = @place(tags[index]).key.head(@buffer.entries, skipped)
    tags[index] = (head & ~@number_mask) | (tags[index] & @number_mask)
  }
}

fn Sorter.sort_by_head(self, edit tags: [u64]) {
  skipped = @common_size(tags)
  tags.parallel_chunks(4096, (_, edit some_tags) => @set_heads(edit some_tags, skipped))
  numbers.sort_u64s(edit tags)
}

// Returns where the tags that tie with the one at `start` end.
inline fn Sorter.end_of_tie(self, tags: [u64], start: Size) -> Size {
  var end = start + 1
  while end < tags.size and (tags[end] ^ tags[start]) <= @number_mask { end += 1 }
  end
}

// Sorts a span of the tags just far enough to cut it into parts of about `limit`, with every key of
// one part below those of the next.
fn Sorter.cut(
  self,
  edit tags: [u64],
  span: Span,
  limit: Size,
  rounds: Size,
  edit parts: List<Span>,
) {
  @sort_by_head(edit tags[span.start..span.end])
  var start = span.start, at = span.start
  while at < span.end {
    tie = Span { start: at, end: @end_of_tie(tags[..span.end], at) }
    if 2 * limit < tie.size() < span.size() and rounds > 0 {
      if start < at { parts.push(Span { start, end: at }) }
      @cut(edit tags, tie, limit, rounds - 1, edit parts)
      start = tie.end
    } else if tie.end - start >= limit or tie.end == span.end {
      parts.push(Span { start, end: tie.end })
      start = tie.end
    }

    at = tie.end
  }
}

// Finishes sorting tags that are in order of head. Writes of one key stay in their order.
fn Sorter.settle_ties(self, edit tags: [u64], rounds: Size) {
  var at: Size = 0
  while at < tags.size {
    end = @end_of_tie(tags, at)
    edit tie = tags[at..end]
    if tie.size > few_ties and rounds > 0 {
      @sort_by_head(edit tie)
      has_split = @end_of_tie(tie, 0) < tie.size
      @settle_ties(edit tie, if has_split { rounds - 1 } else { 0 })
    } else if tie.size > 1 {
      tie.sort_with((a, b) => @key(a) < @key(b))
    }

    at = end
  }
}

simd fn Sorter.part_of(self, take tags: List<u64>) -> Part {
  @settle_ties(edit tags, max_rounds)
  var builder = PartBuilder.new(tags.size * (@buffer.entries.size / @buffer.starts.size + 8))
  for index, tag in tags {
    @prefetch(tags, index)
    is_replaced = tags.get(index + 1) is some(next) and @key(next) == @key(tag)
    if not is_replaced { builder.add(@buffer.entries, @place(tag)) }
  }

  builder.finish()
}
