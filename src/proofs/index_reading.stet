// Why an index's numbers, fences and blocks read back as they were written.
part of block_index

spec fn number_at(bytes: [u8], at: Int) -> Int { leb128.first(bytes.slice(at, bytes.size) else []) }

spec fn past_number(bytes: [u8], at: Int) -> Int {
  at + leb128.end(bytes.slice(at, bytes.size) else [], 0)
}

spec fn past_sized(bytes: [u8], at: Int) -> Int { past_number(bytes, at) + number_at(bytes, at) }

spec fn sized_bytes(bytes: [u8], at: Int) -> [u8] {
  bytes.slice(past_number(bytes, at), past_sized(bytes, at)) else []
}

spec fn is_block_at(bytes: [u8], start: Int, end: Int, block: Extent) -> Bool {
  block.size == number_at(bytes, start)
    and end == past_number(bytes, start) + checksum_size
    and checksum_size <= end <= bytes.size
    and block.checksum == little_endian(bytes[end - checksum_size..end])
}

proof fn number_reads_back(bytes: [u8], number: Int, rest: [u8], start: Int, end: Int) {
  require 0 <= number <= 1 << 56, stands_at(bytes, leb128.encoding(number) + rest, start, end)
  claim number_at(bytes, start) == number and stands_at(bytes, rest, past_number(bytes, start), end)
}

proof fn sized_reads_back(bytes: [u8], piece: [u8], rest: [u8], start: Int, end: Int) {
  require bytes.size <= 1 << 56, stands_at(bytes, sized(piece) + rest, start, end)
  claim sized_bytes(bytes, start) == piece and stands_at(bytes, rest, past_sized(bytes, start), end)
  claim number_at(bytes, start) == piece.size
}

proof fn block_reads_back(bytes: [u8], block: Extent, start: Int, end: Int) {
  require stands_at(bytes, block_bytes(block), start, end)
  claim is_block_at(bytes, start, end, block)
}

proof fn first_reads_back(body: [u8], blocks: [Listed]) {
  require body.size <= 1 << 56, lists_blocks(body, blocks), not blocks.is_empty()

  spec (first, at) = (blocks[0], past_sized(body, 0))
  claim sized_bytes(body, 0) == first.fence and number_at(body, at) == first.extent.offset
  claim is_block_at(body, past_number(body, at), first.end, first.extent)
  claim 0 < past_number(body, 0) <= at <= body.size

  sized_reads_back(
    body,
    first.fence,
    leb128.encoding(first.extent.offset) + block_bytes(first.extent),
    0,
    first.end,
  )
  block_reads_back(body, first.extent, past_number(body, at), first.end)
}

proof fn next_reads_back(body: [u8], blocks: [Listed], number: Int) {
  require body.size <= 1 << 56, lists_blocks(body, blocks), 0 <= number < blocks.size - 1

  spec (before, next) = (blocks[number], blocks[number + 1])
  spec (shared, at) = (entry.shared_size(next.fence, before.fence), past_number(body, before.end))
  claim number_at(body, before.end) == shared and sized_bytes(body, at) == next.fence[shared..]
  claim is_block_at(body, past_sized(body, at), next.end, next.extent) and before.end < body.size

  number_reads_back(
    body,
    shared,
    sized(next.fence[shared..]) + block_bytes(next.extent),
    before.end,
    next.end,
  )
  block_reads_back(body, next.extent, past_sized(body, at), next.end)
}

spec fn reads_as(bytes: [u8], group: Group) -> Bool {
  past_sized(bytes, group.start) == group.end()
    and sized_bytes(bytes, group.start) == group.body
    and sized_bytes(bytes, past_number(bytes, group.start)) == group.first_fence()
}

proof fn group_reads_back(bytes: [u8], groups: [Group], number: Int) {
  require bytes.size <= 1 << 56, lists(bytes, groups), 0 <= number < groups.size
  claim reads_as(bytes, groups[number])

  group = groups[number]
  first = group.blocks[0]
  from = past_number(bytes, group.start)
  prove bytes[from..from + first.end] == group.body[..first.end]
  sized_reads_back(
    bytes,
    first.fence,
    leb128.encoding(first.extent.offset) + block_bytes(first.extent),
    from,
    from + first.end,
  )
}

proof fn groups_read_back(bytes: [u8], groups: [Group]) {
  require bytes.size <= 1 << 56, lists(bytes, groups)
  claim every number, group in groups { reads_as(bytes, group) } by {
    group_reads_back(bytes, groups, number)
  }

  claim every later in 0..groups.size {
    every earlier in 0..later { groups[earlier].first_fence() < groups[later].first_fence() }
  }
}
