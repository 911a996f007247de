// Finds the block of a run that a key would be in, using about ten bytes of memory for each block.
//
// Each block has a fence, which is no greater than its keys and greater than all the keys before.
// The blocks are listed in groups. A group has its own size, its first fence and its first block's
// offset, and then each block's size and checksum, with the other fences between them. Those are
// written as how many bytes they share with the one before, and then the rest.
part proofs/block_index, proofs/index_writing, proofs/index_reading, proofs/index_search

import leb128
import ./checked { checksum_size }
import ./entry { Span }
import ./trie { Trie }

// A group ends after this many blocks, or once they're this large. Merges cut files between groups.
const group_size = 16
const group_reach = 32 << 10

pub data Extent { offset: Size, size: Size, checksum: u32 }

pub fn Extent.end(self) -> Size { @offset + @size }

// The trie has each group's first fence, marked by where the group starts.
pub type BlockIndex { groups: List<u8>, trie: Trie }
  claim every listing: Listing {
    if lists(@groups, listing.groups) { has_first_fences(@trie, listing.groups) }
  }

// Its bytes are those that `IndexBuilder` writes for these blocks.
spec fn BlockIndex.lists(self, listing: Listing) -> Bool { lists(@groups, listing.groups) }

pub fn BlockIndex.of(take groups: List<u8>) -> BlockIndex {
  claim result.groups == old groups

  var starts = List<Size>(), fences = List<Span>(), at: Size = 0
  while at < groups.size {
    invariant starts.size == fences.size
    invariant every listing: Listing {
      if lists(groups, listing.groups) { has_read(groups, listing.groups, starts, fences, at) }
    }

    prove every listing: Listing {
      if lists(groups, listing.groups) {
        starts.size < listing.groups.size and reads_as(groups, listing.groups[starts.size])
      }
    } by {
      group_reads_back(groups, listing.groups, starts.size)
    }

    starts.push(at)
    fences.push(first_fence_of(groups, at))
    at = sized_at(groups, at).end
  }

  trie = Trie.of(starts, fences, groups)
  BlockIndex { groups, trie }
}

// Returns what `BlockIndex.of` takes.
pub fn BlockIndex.into_groups(take self) -> List<u8> { take @groups }

// An index is checked against its checksum when it's read, so only a bug could make it malformed.
inline fn read_size(groups: [u8], edit at: Int) -> Size {
  claim result == number_at(groups, old at) and at == past_number(groups, old at)

  first = groups[at]
  if first < 128 {
    at += 1
    return Size(first)
  }

  second = groups[at + 1]
  if second < 128 {
    at += 2
    return Int(first & 127) + Int(second) * 128
  }

  Size(leb128.read(groups, edit at) else panic("an index holds whole numbers"))
}

// Returns the bytes that follow the size at `start`, and that it counts.
inline fn sized_at(groups: [u8], start: Size) -> Span {
  claim result.start == past_number(groups, start) and result.end == past_sized(groups, start)

  var at: Int = start
  size = read_size(groups, edit at)
  Span { start: at, end: at + size }
}

inline fn first_fence_of(groups: [u8], group: Size) -> Span {
  sized_at(groups, sized_at(groups, group).start)
}

inline fn read_block(groups: [u8], edit at: Int, offset: Size) -> Extent {
  claim is_block_at(groups, old at, at, result) and result.offset == offset

  size = read_size(groups, edit at)
  at += checksum_size
  Extent { offset, size, checksum: groups.load_le32(at - checksum_size) }
}

inline fn read_fence(groups: [u8], edit at: Int) -> (Size, [u8]) {
  claim result.0 == number_at(groups, old at)
    and result.1 == sized_bytes(groups, past_number(groups, old at))
  claim at == past_sized(groups, past_number(groups, old at))

  shared = read_size(groups, edit at)
  rest_size = read_size(groups, edit at)
  at += rest_size
  (shared, groups[at - rest_size..at])
}

// It's empty if there are no blocks.
pub fn BlockIndex.first_fence(self) -> [u8] {
  if @groups.is_empty() { [] } else { first_fence_of(@groups, 0).of(@groups) }
}

// A search that has got as far as the group that starts here.
pub data Approach { group: Size }

// The key can't be below the first fence.
pub fn BlockIndex.approach(self, key: [u8]) -> Approach {
  claim every listing: Listing {
    if @lists(listing) { is_approach(listing.groups, key, result) }
  }

  prove every listing: Listing {
    if @lists(listing) {
      has_first_fences(@trie, listing.groups)
        and trie.are_ascending(@trie.fences)
        and every group in listing.groups { reads_as(@groups, group) }
    }
  } by {
    groups_read_back(@groups, listing.groups)
  }

  trie.Position { below, tied } = @trie.position(key)
  found = if tied is some(start) and first_fence_of(@groups, start).of(@groups) <= key {
    tied
  } else {
    below
  }

  group = found else panic("the key isn't below the first fence")

  // The group is seldom in the cache, and a caller with many keys has other work to do meanwhile.
  for line in 0..3 { @groups.prefetch(group + 64 * line) }
  Approach { group }
}

// Returns the last block whose fence is at most `key`.
pub fn BlockIndex.block_for(self, key: [u8], approach: Approach) -> Extent {
  claim every listing: Listing {
    if @lists(listing) and is_approach(listing.groups, key, approach) {
      is_block_for(listing.groups, key, result)
    }
  }

  group = sized_at(@groups, approach.group).of(@groups)
  block = block_in(group, key)
  prove every listing: Listing {
    if @lists(listing) and is_approach(listing.groups, key, approach) {
      is_block_for(listing.groups, key, block)
    }
  } by {
    last_in_group_is_last(@groups, listing.groups, key, approach, block)
  }

  block
}

inline fn block_in(group: [u8], key: [u8]) -> Extent {
  claim finds_in_group(group, key, result)

  first_fence = sized_at(group, 0)
  var at: Int = first_fence.end, matched: Size = key.common_prefix(first_fence.of(group)).size
  offset = read_size(group, edit at)
  var block = read_block(group, edit at, offset)
  prove has_reached(group, key, 0, at, matched, block) by {
    reaches_first(group, key, at, matched, block)
  }

  spec var number = 0
  while at < group.size {
    // `block` is the group's block with this number, and its fence is at most the key.
    invariant number >= 0 and has_reached(group, key, number, at, matched, block)

    spec (from, had_matched, last) = (at, matched, block)
    (shared, rest) = read_fence(group, edit at)
    matched = match_fence(key, matched, shared, rest) else {
      proof stops_before(group, key, number, from, had_matched, last)
      return block
    }

    block = read_block(group, edit at, block.end())
    proof reaches_next(group, key, number, from, had_matched, last, at, matched, block)
    spec number += 1
  }

  block
}

// The key is at least one fence, and has `matched` bytes in common with it. The next fence has
// `shared` bytes of that one, and then `rest`. Returns how many bytes the key has in common with
// the next, or none if it's below that.
inline fn match_fence(key: [u8], matched: Size, shared: Size, rest: [u8]) -> Size? {
  claim result == next_match(key, matched, shared, rest)

  // A fence that leaves the one before sooner than the key does is above the key, and one that
  // leaves it later is below.
  if shared < matched { return none }
  if shared > matched { return matched }
  var same: Size = 0
  unmatched = key[matched..]
  while same < rest.size and same < unmatched.size and rest[same] == unmatched[same] { same += 1 }

  if same < rest.size and (same == unmatched.size or unmatched[same] < rest[same]) { return none }
  matched + same
}

// Passes `visit` each block of the group at `start`, and returns where the next group starts.
inline fn BlockIndex.each_block_in(self, start: Size, visit: fn(Extent)) -> Size {
  end = sized_at(@groups, start).end
  var at: Int = first_fence_of(@groups, start).end
  var offset = read_size(@groups, edit at)
  loop {
    block = read_block(@groups, edit at, offset)
    visit(block)
    if at == end { return end }
    _ = read_fence(@groups, edit at)
    offset = block.end()
  }
}

// Returns the blocks that may have keys from `low` to `high`, in order. None is no upper limit.
pub fn BlockIndex.blocks_between(self, low: [u8], high: [u8]?) -> List<Extent> {
  var blocks = List<Extent>()
  if @groups.is_empty() or (high is some(key) and key < @first_fence()) { return blocks }
  from = if low < @first_fence() { @first_fence() } else { low }
  approach = @approach(from)
  first = @block_for(from, approach).offset
  last = high.map(key => @block_for(key, @approach(key)).offset) else Int.max_value()

  var at = approach.group, end: Size = 0
  while at < @groups.size and end <= last {
    at = @each_block_in(at, block => {
      if first <= block.offset <= last { blocks.push(block) }
      end = block.end()
    })
  }

  blocks
}

// Returns the fence of the block at `offset`, which is in the group at `start`.
fn BlockIndex.fence_in(self, start: Size, offset: Size) -> List<u8> {
  first_fence = first_fence_of(@groups, start)
  var fence = copy first_fence.of(@groups), at: Int = first_fence.end
  var reached = read_size(@groups, edit at)
  while reached < offset {
    reached = read_block(@groups, edit at, reached).end()
    (shared, rest) = read_fence(@groups, edit at)
    fence.truncate(shared)
    fence.extend(rest)
  }

  fence
}

// Returns the last fence that's at most `key`, which can't be below the first.
pub fn BlockIndex.fence_for(self, key: [u8]) -> List<u8> {
  approach = @approach(key)
  @fence_in(approach.group, @block_for(key, approach).offset)
}

// Returns the fences of the blocks that have at least `size` bytes, in order.
pub fn BlockIndex.fences_of_blocks_from(self, size: Size) -> List<List<u8>> {
  var fences = List<List<u8>>(), start: Size = 0
  while start < @groups.size {
    group = start
    start = @each_block_in(group, block => {
      if block.size >= size { fences.push(@fence_in(group, block.offset)) }
    })
  }

  fences
}

// Passes `visit` each group's first fence and the offset of its first block, in order.
pub fn BlockIndex.each_group(self, visit: fn([u8], Size)) {
  var start: Size = 0
  while start < @groups.size {
    fence = first_fence_of(@groups, start)
    var at: Int = fence.end
    visit(fence.of(@groups), read_size(@groups, edit at))
    start = sized_at(@groups, start).end
  }
}

// Builds an index from its blocks, which are added in order and follow one another.
pub type IndexBuilder {
  groups: List<u8> = [],
  open_group: List<u8> = [],
  block_count: Size = 0,  // in the open group
  first_offset: Size = 0,
  last_fence: List<u8> = [],
  last_end: Size = 0,
  closed: ProofOnly<List<Group>> = proof_only([]),
  open: ProofOnly<List<Listed>> = proof_only([]),
}
  claim is_building(@groups, @closed, @open_group, @open, @last_fence, @last_end)
  claim @block_count == @open.size and (@block_count > 0 or @closed.is_empty())

spec fn IndexBuilder.listing(self) -> Listing {
  Listing { groups: with_open(@groups, @closed, @open_group, @open) }
}

pub fn IndexBuilder.new() -> IndexBuilder { IndexBuilder {} }

pub fn IndexBuilder.add(edit self, fence: [u8], block: Extent) {
  claim is_added((old self).listing().groups, @listing().groups, fence, block)

  if @block_count > 0 and (fence <= @last_fence[..] or block.offset != @last_end) {
    panic("blocks are added in order")
  }

  proof closing_keeps_blocks(@groups, @closed, @open_group, @open, @last_fence, @last_end)
  if @block_count == group_size or block.offset - @first_offset >= group_reach {
    @closed = proof_only(with_open(@groups, @closed, @open_group, @open))
    close_group(edit @groups, edit @open_group)
    @open = proof_only([])
    @block_count = 0
  }

  spec before = @open_group
  if @block_count == 0 {
    put_sized(edit @open_group, fence)
    leb128.put(edit @open_group, u64(block.offset))
    @first_offset = block.offset
  } else {
    shared = fence.common_prefix(@last_fence).size
    leb128.put(edit @open_group, u64(shared))
    put_sized(edit @open_group, fence[shared..])
  }

  leb128.put(edit @open_group, u64(block.size))
  @open_group.put_le32(block.checksum)
  prove @open_group == before + listing_of(@open.last(), fence, block)
  proof adding_lists_block(@groups, @closed, before, @open, @last_fence, @last_end, fence, block)
  @open = proof_only(@open + [Listed { fence, extent: block, end: @open_group.size }])
  @last_fence.clear()
  @last_fence.extend(fence)
  @last_end = block.end()
  @block_count += 1
}

inline fn put_sized(edit out: List<u8>, piece: [u8]) {
  claim out == old out + sized(piece)

  leb128.put(edit out, u64(piece.size))
  out.extend(piece)
}

fn close_group(edit groups: List<u8>, edit open_group: List<u8>) {
  if not open_group.is_empty() { put_sized(edit groups, open_group) }
  open_group.clear()
}

pub fn IndexBuilder.finish(take self) -> List<u8> {
  claim lists(result, (old self).listing().groups)

  var (groups, open_group) = (take @groups, take @open_group)
  close_group(edit groups, edit open_group)
  groups.shrink_to_fit()
  groups
}
