// Why a flush keeps each key's last write, though it mostly compares heads and not keys.
part of flush

spec fn is_mask(mask: u64) -> Bool { mask & (mask +% 1) == 0 }

proof fn masks_split(mask: u64, a: u64, b: u64) {
  require is_mask(mask)
  claim ((a ^ b) <= mask) == (a & ~mask == b & ~mask) by bits
  claim if a <= b { a & ~mask <= b & ~mask } by bits
  claim if a <= b and a & ~mask == b & ~mask { a & mask <= b & mask } by bits
  claim if a & ~mask < b & ~mask { a < b } by bits
}

proof fn masks_join(mask: u64, head: u64, tag: u64) {
  claim ((head & ~mask) | (tag & mask)) & mask == tag & mask by bits
  claim ((head & ~mask) | (tag & mask)) & ~mask == head & ~mask by bits
}

spec fn Sorter.head_of(self, tag: u64) -> u64 { tag & ~@number_mask }

spec fn Sorter.with_head(self, tag: u64, skipped: Int) -> u64 {
  key = @key_of(tag)
  head = entry.head_of(key.slice(skipped, key.size) else [])
  (head & ~@number_mask) | (tag & @number_mask)
}

spec fn Sorter.begin_alike(self, tags: [u64], size: Int) -> Bool {
  0 <= size
    and (every tag in tags { size <= @key_of(tag).size })
    and every tag in tags { @key_of(tag)[..size] == @key_of(tags[0])[..size] }
}

spec fn Sorter.have_same_writes(self, a: [u64], b: [u64]) -> Bool {
  every number: Int { @has_write(a, number) == @has_write(b, number) }
}

// The tags ascend, and so do the keys of any whose heads differ.
spec fn Sorter.are_by_head(self, tags: [u64]) -> Bool {
  every later in 0..tags.size {
    every earlier in 0..later {
      tags[earlier] <= tags[later]
        and (@head_of(tags[earlier]) == @head_of(tags[later])
          or @key_of(tags[earlier]) < @key_of(tags[later]))
    }
  }
}

// The keys ascend, and so do the numbers of one key's writes.
spec fn Sorter.are_by_key(self, tags: [u64]) -> Bool {
  every later in 0..tags.size {
    every earlier in 0..later {
      @key_of(tags[earlier]) < @key_of(tags[later])
        or (@key_of(tags[earlier]) == @key_of(tags[later])
          and @number_of(tags[earlier]) <= @number_of(tags[later]))
    }
  }
}

spec fn Sorter.is_tie(self, tags: [u64], start: Int, end: Int) -> Bool {
  0 <= start < end <= tags.size
    and (every at in start..end { (tags[at] ^ tags[start]) <= @number_mask })
    and (end == tags.size or (tags[end] ^ tags[start]) > @number_mask)
}

spec fn Sorter.splits_at(self, tags: [u64], at: Int) -> Bool {
  0 <= at <= tags.size and every earlier in 0..at {
    every later in at..tags.size { @key_of(tags[earlier]) < @key_of(tags[later]) }
  }
}

// The writes in a stretch of the tags have moved within it, and nothing else has changed.
spec fn Sorter.is_rearranged(self, tags: [u64], before: [u64], start: Int, end: Int) -> Bool {
  0 <= start <= end <= tags.size == before.size
    and (every at in 0..tags.size { start <= at < end or tags[at] == before[at] })
    and @have_same_writes(tags[start..end], before[start..end])
}

// The parts follow one another as far as `end`. Each is in order of head, and below all that
// follows.
spec fn Sorter.is_cut(self, tags: [u64], parts: [Span], end: Int) -> Bool {
  @splits_at(tags, end) and end == (parts.last()?.end else 0) and every number, span in parts {
    span.start == (parts.get(number - 1)?.end else 0)
      and span.start <= span.end <= end
      and @splits_at(tags, span.end)
      and @are_by_head(tags[span.start..span.end])
  }
}

proof fn heads_order_keys(
  sorter: Sorter,
  first: [u64],
  unsorted: [u64],
  tags: [u64],
  skipped: Int,
) {
  require sorter.begin_alike(first, skipped), unsorted.size == first.size
  require every at, tag in first { unsorted[at] == sorter.with_head(tag, skipped) }
  require is_permutation(tags, unsorted), every at in 1..tags.size { tags[at - 1] <= tags[at] }
  claim sorter.have_same_writes(tags, first) and sorter.are_by_head(tags)

  mask = sorter.number_mask
  prove every at, tag in first {
    sorter.number_of(unsorted[at]) == sorter.number_of(tag)
      and sorter.head_of(unsorted[at]) == entry.head_of(sorter.key_of(tag)[skipped..]) & ~mask
  } by {
    masks_join(mask, entry.head_of(sorter.key_of(tag)[skipped..]), tag)
  }

  prove every a in unsorted {
    every b in unsorted {
      if sorter.head_of(a) < sorter.head_of(b) { sorter.key_of(a) < sorter.key_of(b) }
    }
  } by {
    masks_split(
      mask,
      entry.head_of(sorter.key_of(a)[skipped..]),
      entry.head_of(sorter.key_of(b)[skipped..]),
    )
    entry.heads_sort(sorter.key_of(a), sorter.key_of(b), skipped)
  }

  prove every later in 0..tags.size {
    every earlier in 0..later { tags[earlier] <= tags[later] }
  }

  prove every later in 0..tags.size {
    every earlier in 0..later { sorter.head_of(tags[earlier]) <= sorter.head_of(tags[later]) }
  }
}

proof fn same_keys_are_by_number(sorter: Sorter, tags: [u64]) {
  require sorter.are_by_head(tags)
  claim every later in 0..tags.size {
    every earlier in 0..later {
      if sorter.key_of(tags[earlier]) == sorter.key_of(tags[later]) {
        sorter.number_of(tags[earlier]) <= sorter.number_of(tags[later])
      }
    }
  } by {
    masks_split(sorter.number_mask, tags[earlier], tags[later])
  }
}

proof fn splits_after_tie(
  sorter: Sorter,
  tags: [u64],
  start: Int,
  tie_start: Int,
  tie_end: Int,
  end: Int,
) {
  require 0 <= start <= tie_start < end <= tags.size, sorter.is_tie(tags[..end], tie_start, tie_end)
  require sorter.splits_at(tags, tie_start),
    sorter.splits_at(tags, end),
    sorter.are_by_head(tags[start..end])
  claim sorter.splits_at(tags, tie_end)

  mask = sorter.number_mask
  prove every earlier in tie_start..tie_end {
    every later in tie_end..end { sorter.key_of(tags[earlier]) < sorter.key_of(tags[later]) }
  } by {
    masks_split(mask, tags[earlier], tags[tie_start])
    masks_split(mask, tags[tie_end], tags[tie_start])
  }
}

// Each write that's now in the stretch was somewhere in it before.
proof fn rearranged_from(sorter: Sorter, before: [u64], tags: [u64], start: Int, end: Int) {
  require sorter.is_rearranged(tags, before, start, end)
  claim every at in start..end {
    any from in start..end { sorter.number_of(before[from]) == sorter.number_of(tags[at]) }
  } by {
    prove sorter.has_write(before[start..end], sorter.number_of(tags[at]))
  }
}

proof fn rearranging_keeps_split(
  sorter: Sorter,
  before: [u64],
  tags: [u64],
  start: Int,
  end: Int,
  at: Int,
) {
  require sorter.is_rearranged(tags, before, start, end),
    sorter.splits_at(before, at),
    at <= start or at >= end
  claim sorter.splits_at(tags, at)

  rearranged_from(sorter, before, tags, start, end)
}

proof fn rearranging_keeps_cuts(
  sorter: Sorter,
  before: [u64],
  tags: [u64],
  parts: [Span],
  start: Int,
  end: Int,
) {
  require sorter.is_rearranged(tags, before, start, end)
  require sorter.is_cut(before, parts, start), sorter.splits_at(before, end)
  claim sorter.is_cut(tags, parts, start) and sorter.splits_at(tags, end)

  rearranging_keeps_split(sorter, before, tags, start, end, start)
  rearranging_keeps_split(sorter, before, tags, start, end, end)
}

proof fn rearranging_twice(
  sorter: Sorter,
  first: [u64],
  before: [u64],
  tags: [u64],
  start: Int,
  end: Int,
  from: Int,
  to: Int,
) {
  require sorter.is_rearranged(before, first, start, end),
    sorter.is_rearranged(tags, before, from, to)
  require start <= from, to <= end
  claim sorter.is_rearranged(tags, first, start, end)
}

proof fn settling_goes_on(sorter: Sorter, before: [u64], tags: [u64], at: Int, end: Int) {
  require sorter.is_rearranged(tags, before, at, end),
    sorter.splits_at(before, at),
    sorter.splits_at(before, end)
  require sorter.are_by_key(before[..at]), sorter.are_by_key(tags[at..end])
  claim sorter.are_by_key(tags[..end])
    and sorter.splits_at(tags, end)
    and sorter.have_same_writes(tags, before)
  claim tags[end..] == before[end..]

  rearranging_keeps_split(sorter, before, tags, at, end, at)
  rearranging_keeps_split(sorter, before, tags, at, end, end)
}

proof fn cuts_cover(sorter: Sorter, tags: [u64], parts: [Span]) {
  require sorter.is_cut(tags, parts, tags.size)
  claim every number: Int {
    if sorter.has_write(tags, number) {
      any span in parts { sorter.has_write(within(tags, span), number) }
    }
  }

  prove every count in 1..parts.size + 1 {
    every at in 0..parts[count - 1].end {
      any span in parts { span.start <= at < span.end }
    }
  }
}

proof fn cuts_are_ready(sorter: Sorter, tags: [u64], parts: [Span]) {
  require sorter.is_cut(tags, parts, tags.size)
  require every number: Int {
    sorter.has_write(tags, number) == (0 <= number < sorter.buffer.starts.size)
  }

  claim every span in parts { sorter.is_ready(within(tags, span)) } by {
    part_is_ready(sorter, tags, span)
  }
}

proof fn part_is_ready(sorter: Sorter, tags: [u64], span: Span) {
  require span.start <= span.end,
    sorter.splits_at(tags, span.start),
    sorter.splits_at(tags, span.end)
  require sorter.are_by_head(tags[span.start..span.end])
  require every number: Int {
    sorter.has_write(tags, number) == (0 <= number < sorter.buffer.starts.size)
  }

  claim sorter.is_ready(tags[span.start..span.end])

  prove every tag in tags { sorter.has_write(tags, sorter.number_of(tag)) }
  prove every at in span.start..span.end {
    every tag in tags {
      if sorter.key_of(tag) == sorter.key_of(tags[at]) { tags[span.start..span.end].has(tag) }
    }
  }
}

proof fn cuts_are_in_order(sorter: Sorter, tags: [u64], parts: [Span]) {
  require sorter.is_cut(tags, parts, tags.size)
  claim every later, span in parts {
    every earlier in 0..later {
      sorter.are_below(within(tags, parts[earlier]), within(tags, span))
    }
  }

  prove every later in 0..parts.size {
    every earlier in 0..later { parts[earlier].end <= parts[later].start }
  }
}

spec fn Sorter.ends_key(self, tags: [u64], at: Int) -> Bool {
  0 <= at < tags.size and (at + 1 == tags.size or @key_of(tags[at + 1]) != @key_of(tags[at]))
}

// Of the first `count` tags, `sources` has those that the next one doesn't replace.
spec fn Sorter.has_kept(self, tags: [u64], count: Int, sources: [entry.Place]) -> Bool {
  0 <= count <= tags.size
    and entry.are_sorted(@buffer.entries, sources)
    and (count == tags.size
      or every source in sources { source.key.bytes(@buffer.entries) < @key_of(tags[count]) })
    and (every source in sources {
      any at in 0..count {
        @ends_key(tags, at) and source == @buffer.place_of(@number_of(tags[at]))
      }
    })
    and every at in 0..count {
      if @ends_key(tags, at) {
        any source in sources { source == @buffer.place_of(@number_of(tags[at])) }
      }
    }
}

proof fn kept_are_last(sorter: Sorter, first: [u64], tags: [u64], sources: [entry.Place]) {
  require sorter.is_ready(first), sorter.have_same_writes(tags, first), sorter.are_by_key(tags)

  spec buffer = sorter.buffer
  claim every tag in tags {
    sorter.has_write(first, sorter.number_of(tag))
      and 0 <= sorter.number_of(tag) < buffer.starts.size
  }

  claim every at, tag in tags {
    if sorter.ends_key(tags, at) { buffer.is_last_of_its_key(sorter.number_of(tag)) }
  }

  claim every at, tag in tags {
    if buffer.is_last_of_its_key(sorter.number_of(tag)) {
      any last in at..tags.size {
        sorter.ends_key(tags, last) and sorter.number_of(tags[last]) == sorter.number_of(tag)
      }
    }
  } by {
    last_of_key(sorter, tags, at)
  }

  prove every tag in tags { sorter.has_write(first, sorter.number_of(tag)) }
  prove every tag in tags {
    every number in 0..buffer.starts.size {
      if buffer.key_of(number) == sorter.key_of(tag) { sorter.has_write(tags, number) }
    }
  }
}

proof fn last_of_key(sorter: Sorter, tags: [u64], at: Int) {
  require sorter.are_by_key(tags), 0 <= at < tags.size
  require every tag in tags { sorter.number_of(tag) < sorter.buffer.starts.size }
  claim if sorter.buffer.is_last_of_its_key(sorter.number_of(tags[at])) {
    any last in at..tags.size {
      sorter.ends_key(tags, last) and sorter.number_of(tags[last]) == sorter.number_of(tags[at])
    }
  }

  decreases tags.size - at

  if not sorter.ends_key(tags, at) { last_of_key(sorter, tags, at + 1) }
}
