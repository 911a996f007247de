// Sorts the write buffer into a run.
//
// What's sorted is one number for each write, called a tag. Its low bits are the write's number,
// and the rest are the key's head: the bytes that follow what all the keys being sorted have in
// common. Keys whose heads tie have more in common, so they're sorted again with new heads.
part proofs/flush

import sorted/numbers
import ./entry { Span }
import ./part { Part, PartBuilder }
import ./sorted_file { Writer }
import ./write_buffer { WriteBuffer }

// Ties that are this few, or have lasted this many rounds, are settled by comparing whole keys.
const few_ties = 4
const max_rounds = 8

type Sorter { buffer: read WriteBuffer, number_mask: u64 }
  claim is_mask(@number_mask) and @buffer.starts.size <= @number_mask < 1 << 57

spec fn Sorter.number_of(self, tag: u64) -> Int { Int.wrap(tag & @number_mask) }

spec fn Sorter.key_of(self, tag: u64) -> [u8] { @buffer.key_of(@number_of(tag)) }

spec fn Sorter.has_write(self, tags: [u64], number: Int) -> Bool {
  any tag in tags { @number_of(tag) == number }
}

spec fn Sorter.are_below(self, low: [u64], high: [u64]) -> Bool {
  every a in low {
    every b in high { @key_of(a) < @key_of(b) }
  }
}

spec fn within(tags: [u64], span: Span) -> [u64] { tags.slice(span.start, span.end) else [] }

// These tags can be made into a part: they're in order of head, and have all their keys' writes.
spec fn Sorter.is_ready(self, tags: [u64]) -> Bool {
  @are_by_head(tags) and every tag in tags {
    @number_of(tag) < @buffer.starts.size and every number in 0..@buffer.starts.size {
      if @buffer.key_of(number) == @key_of(tag) { @has_write(tags, number) }
    }
  }
}

// Adds each key's last write to `writer`.
pub fn flush(buffer: WriteBuffer, take writer: Writer, part_size: Size = part.part_size) -> Writer {
  require not buffer.starts.is_empty()

  sorter = Sorter { buffer, number_mask: mask_for(buffer.starts.size) }
  (tags, parts) = sorter.cut_all(part_size)
  writer.add_parts(parts, span => sorter.part_of(copy tags[span.start..span.end]))
}

fn mask_for(count: Size) -> u64 {
  claim is_mask(result) and count <= result < 1 << 57

  (u64(1) << u64(count).bit_width()) - 1
}

// Returns a tag for each write, and the spans of them that become parts.
fn Sorter.cut_all(self, part_size: Size) -> (List<u64>, List<Span>) {
  // Every write is in a part, along with all the others of its key.
  claim every number in 0..@buffer.starts.size {
    any span in result.1 { @has_write(within(result.0, span), number) }
  }

  claim every span in result.1 { @is_ready(within(result.0, span)) }

  // The parts are in order of key.
  claim every later, span in result.1 {
    every earlier in 0..later {
      @are_below(within(result.0, result.1[earlier]), within(result.0, span))
    }
  }

  count = @buffer.starts.size
  var tags = List.filled_by(count, number => u64(number)), parts = List<Span>()
  prove every number in 0..count { @number_of(tags[number]) == number }

  tags_per_part = part_size / (@buffer.entries.size / count) + 1
  @cut(edit tags, Span { start: 0, end: count }, tags_per_part, max_rounds, edit parts)
  proof cuts_cover(self, tags, parts)
  proof cuts_are_ready(self, tags, parts)
  proof cuts_are_in_order(self, tags, parts)
  (tags, parts)
}

inline fn Sorter.place(self, tag: u64) -> entry.Place {
  claim result == @buffer.place_of(@number_of(tag))

  @buffer.place(Size(tag & @number_mask))
}

inline fn Sorter.key(self, tag: u64) -> [u8] {
  claim result == @key_of(tag)

  @place(tag).key.of(@buffer.entries)
}

fn Sorter.common_size(self, tags: [u64]) -> Size {
  claim @begin_alike(tags, result)

  var common = @key(tags[0])
  for index, tag in tags {
    invariant common.is_prefix_of(@key_of(tags[0]))
      and every done in tags[..index] { common.is_prefix_of(@key_of(done)) }

    if common.is_empty() { break }
    @prefetch(tags, index)
    key = @key(tag)
    if not key.starts_with(common) { common = common.common_prefix(key) }
  }

  common.size
}

// Tags are in order of key, so their entries are scattered over a buffer that's larger than a
// cache.
inline fn Sorter.prefetch(self, tags: [u64], index: Size) {
  if tags.get(index + 32) is some(tag) { @buffer.starts.prefetch(Int(tag & @number_mask)) }
  if tags.get(index + 16) is some(tag) {
    start = @buffer.starts[Int(tag & @number_mask)]
    for line in 0..3 { @buffer.entries.prefetch(start + 56 * line) }
  }
}

fn Sorter.set_heads(self, edit tags: [u64], skipped: Size) {
  claim every index, tag in old tags {
    skipped > @key_of(tag).size or tags[index] == @with_head(tag, skipped)
  }

  for index in 0..tags.size {
    invariant every done in 0..index {
      skipped > @key_of((old tags)[done]).size
        or tags[done] == @with_head((old tags)[done], skipped)
    }

    @prefetch(tags, index)
    head = @place(tags[index]).key.head(@buffer.entries, skipped)
    tags[index] = (head & ~@number_mask) | (tags[index] & @number_mask)
  }
}

fn Sorter.sort_by_head(self, edit tags: [u64]) {
  claim @have_same_writes(tags, old tags) and @are_by_head(tags)

  skipped = @common_size(tags)
  tags.parallel_chunks(4096, (first, edit some_tags) => {
    invariant every done in 0..min(first, tags.size) {
      tags[done] == @with_head((old tags)[done], skipped)
    }

    invariant every later in first..tags.size { tags[later] == (old tags)[later] }

    @set_heads(edit some_tags, skipped)
  })

  spec unsorted = tags
  numbers.sort_u64s(edit tags)
  proof heads_order_keys(self, old tags, unsorted, tags, skipped)
}

// Returns where the tags that tie with the one at `start` end.
inline fn Sorter.end_of_tie(self, tags: [u64], start: Size) -> Size {
  claim start < result and if start < tags.size { @is_tie(tags, start, result) }

  var end = start + 1
  while end < tags.size and (tags[end] ^ tags[start]) <= @number_mask { end += 1 }

  end
}

// Sorts a span of the tags just far enough to cut it into parts of about `limit`, with every key of
// one part below those of the next.
fn Sorter.cut(
  self,
  edit tags: [u64],
  span: Span,
  limit: Size,
  rounds: Size,
  edit parts: List<Span>,
) {
  proved require span.start <= span.end <= tags.size
  proved require @is_cut(tags, parts, span.start) and @splits_at(tags, span.end)
  claim @is_cut(tags, parts, span.end) and @is_rearranged(tags, old tags, span.start, span.end)

  @sort_by_head(edit tags[span.start..span.end])
  proof rearranging_keeps_cuts(self, old tags, tags, parts, span.start, span.end)
  var start = span.start, at = span.start
  while at < span.end {
    invariant span.start <= start <= at <= span.end and (at < span.end or start == at)
    invariant @is_rearranged(tags, old tags, span.start, span.end) and @is_cut(tags, parts, start)
    invariant @splits_at(tags, at)
      and @splits_at(tags, span.end)
      and @are_by_head(tags[start..span.end])

    tie = Span { start: at, end: @end_of_tie(tags[..span.end], at) }
    proof splits_after_tie(self, tags, start, at, tie.end, span.end)
    if 2 * limit < tie.size() < span.size() and rounds > 0 {
      if start < at { parts.push(Span { start, end: at }) }
      spec before = tags
      @cut(edit tags, tie, limit, rounds - 1, edit parts)
      proof rearranging_twice(
        self,
        old tags,
        before,
        tags,
        span.start,
        span.end,
        tie.start,
        tie.end,
      )
      proof rearranging_keeps_split(self, before, tags, tie.start, tie.end, span.end)
      start = tie.end
    } else if tie.end - start >= limit or tie.end == span.end {
      parts.push(Span { start, end: tie.end })
      start = tie.end
    }

    at = tie.end
  }
}

// Finishes sorting tags that are in order of head. Writes of one key stay in their order.
fn Sorter.settle_ties(self, edit tags: [u64], rounds: Size) {
  proved require @are_by_head(tags)
  claim @have_same_writes(tags, old tags) and @are_by_key(tags)

  var at: Size = 0
  while at < tags.size {
    // The keys before `at` are below the rest.
    invariant at <= tags.size and @have_same_writes(tags, old tags) and @splits_at(tags, at)

    // Those are settled, and the rest are still in order of head.
    invariant @are_by_key(tags[..at]) and @are_by_head(tags[at..])

    end = @end_of_tie(tags, at)
    spec before = tags
    proof splits_after_tie(self, tags, at, at, end, tags.size)

    edit tie = tags[at..end]
    if tie.size > few_ties and rounds > 0 {
      @sort_by_head(edit tie)
      has_split = @end_of_tie(tie, 0) < tie.size
      @settle_ties(edit tie, if has_split { rounds - 1 } else { 0 })
    } else if tie.size > 1 {
      @sort_by_key(edit tie)
    }

    proof settling_goes_on(self, before, tags, at, end)
    at = end
  }
}

inline fn Sorter.sort_by_key(self, edit tags: [u64]) {
  proved require @are_by_head(tags)
  claim @have_same_writes(tags, old tags) and @are_by_key(tags)

  proof same_keys_are_by_number(self, tags)
  tags.sort_with((a, b) => @key(a) < @key(b))
}

simd fn Sorter.part_of(self, take tags: List<u64>) -> Part {
  proved require @is_ready(tags)
  claim result.is_copied_from(@buffer.entries) and entry.are_sorted(@buffer.entries, result.sources)

  // The part has the last write of each of these tags' keys, and no other.
  claim every number in 0..@buffer.starts.size {
    if @has_write(old tags, number) and @buffer.is_last_of_its_key(number) {
      any source in result.sources { source == @buffer.place_of(number) }
    }
  }

  claim every source in result.sources {
    any number in 0..@buffer.starts.size {
      source == @buffer.place_of(number)
        and @has_write(old tags, number)
        and @buffer.is_last_of_its_key(number)
    }
  }

  @settle_ties(edit tags, max_rounds)
  var builder = PartBuilder.new(tags.size * (@buffer.entries.size / @buffer.starts.size + 8))
  for index, tag in tags {
    invariant builder.is_copied_from(@buffer.entries) and @has_kept(tags, index, builder.sources)

    @prefetch(tags, index)
    is_replaced = tags.get(index + 1) is some(next) and @key(next) == @key(tag)
    if not is_replaced { builder.add(@buffer.entries, @place(tag)) }
  }

  proof kept_are_last(self, old tags, tags, builder.sources)
  builder.finish()
}
