// Finds the block of a run that a key would be in, using about ten bytes of memory for each block.
//
// Each block has a fence, which is no greater than its keys and greater than all the keys before.
// The index is a tree of groups, and each level of it is one list of bytes. A group has the offset
// of its first child, and then each child's size, with the child's checksum if it's a block. The
// fences go between the children, so a group's first fence is only in its parent. A fence is
// written as how many bytes it shares with the one before, and then the rest.
import leb128
import ./checked { checksum_size }

const group_size = 16

pub data Extent { offset: Size, size: Size, checksum: u32 }

pub fn Extent.end(self) -> Size { @offset + @size }

// The first level's children are blocks, and the last level is a single group.
pub data BlockIndex { first_fence: List<u8>, levels: List<List<u8>> }

// An index is checked against its checksum when it's read, so only a bug could make it malformed.
inline fn read_size(level: [u8], edit at: Int) -> Size {
  first = level[at]
  if first < 128 {
    at += 1
    return Size(first)
  }

  second = level[at + 1]
  if second < 128 {
    at += 2
    return Int(first & 127) + Int(second) * 128
  }

  Size(leb128.read(level, edit at) else panic("an index holds whole numbers"))
}

inline fn read_child(level: [u8], edit at: Int, offset: Size, is_block: Bool) -> Extent {
  size = read_size(level, edit at)
  if not is_block { return Extent { offset, size, checksum: 0 } }
  at += checksum_size
  Extent { offset, size, checksum: level.load_le32(at - checksum_size) }
}

inline fn read_fence(level: [u8], edit at: Int) -> (Size, [u8]) {
  shared = read_size(level, edit at)
  rest_size = read_size(level, edit at)
  at += rest_size
  (shared, level[at - rest_size..at])
}

// Returns the group's last child whose fence is at most `key`. `matched` is how many bytes the key
// shares with the group's first fence, and becomes how many it shares with that child's.
inline fn child_for(group: [u8], key: [u8], edit matched: Size, is_block: Bool) -> Extent {
  var at = 0
  offset = read_size(group, edit at)
  var child = read_child(group, edit at, offset, is_block)
  while at < group.size {
    // A fence that leaves the one before sooner than the key does is above the key, and one that
    // leaves it later is below.
    (shared, rest) = read_fence(group, edit at)
    if shared < matched { break }
    if shared == matched {
      var same: Size = 0
      unmatched = key[matched..]
      while same < rest.size and same < unmatched.size and rest[same] == unmatched[same] {
        same += 1
      }

      if same < rest.size and (same == unmatched.size or unmatched[same] < rest[same]) { break }
      matched += same
    }

    child = read_child(group, edit at, child.end(), is_block)
  }

  child
}

// A search that has got as far as a group of blocks.
pub data Approach { group: Extent, matched: Size }

fn BlockIndex.root(self) -> Extent {
  Extent { offset: 0, size: @levels[@levels.size - 1].size, checksum: 0 }
}

// The key can't be below the first fence.
pub fn BlockIndex.approach(self, key: [u8]) -> Approach {
  var group = @root(), matched: Size = key.common_prefix(@first_fence).size
  for level in reverse @levels[1..] {
    group = child_for(level[group.offset..group.end()], key, edit matched, is_block: false)
  }

  // The group is seldom in the cache, and a caller with many keys has other work to do meanwhile.
  for at in group.offset..group.end() + 63 by 64 { @levels[0].prefetch(at) }
  Approach { group, matched }
}

pub fn BlockIndex.block_for(self, key: [u8], approach: Approach) -> Extent {
  var matched = approach.matched
  group = @levels[0][approach.group.offset..approach.group.end()]
  child_for(group, key, edit matched, is_block: true)
}

// Returns the blocks that may have keys from `low` to `high`, in order. None is no upper limit.
pub fn BlockIndex.blocks_between(self, low: [u8], high: [u8]?) -> List<Extent> {
  var blocks = List<Extent>()
  if @levels.is_empty() or (high is some(key) and key < @first_fence[..]) { return blocks }
  from = if low < @first_fence[..] { @first_fence[..] } else { low }
  approach = @approach(from)
  first = @block_for(from, approach).offset
  last = high.map(key => @block_for(key, @approach(key)).offset) else Int.max_value()

  level = @levels[0][..]
  var at: Int = approach.group.offset, count = 0, offset: Size = 0
  while at < level.size and offset <= last {
    if count % group_size == 0 {
      offset = read_size(level, edit at)
    } else {
      _ = read_fence(level, edit at)
    }

    block = read_child(level, edit at, offset, is_block: true)
    if offset >= first { blocks.push(block) }
    offset = block.end()
    count += 1
  }

  blocks
}

// Passes `visit` each block and its fence, in order.
pub fn BlockIndex.each_block(self, visit: fn([u8], Extent)) {
  var fence = copy @first_fence
  if not @levels.is_empty() {
    @each_block_under(@levels.size - 1, @root(), edit fence, visit)
  }
}

// What a fence shares with the one before it in its group, it shares with all of those between.
fn BlockIndex.each_block_under(
  self,
  height: Size,
  extent: Extent,
  edit fence: List<u8>,
  visit: fn([u8], Extent),
) {
  group = @levels[height][extent.offset..extent.end()]
  var at = 0
  var offset = read_size(group, edit at)
  loop {
    child = read_child(group, edit at, offset, is_block: height == 0)
    if height == 0 {
      visit(fence, child)
    } else {
      @each_block_under(height - 1, child, edit fence, visit)
    }

    if at == group.size { return }
    (shared, rest) = read_fence(group, edit at)
    fence.truncate(shared)
    fence.extend(rest)
    offset = child.end()
  }
}

// Builds an index from its blocks, which are added in order.
pub type IndexBuilder { levels: List<Level> = [] }

// The last group in `groups` is still open. It starts at `start` and has `children` so far.
type Level {
  groups: List<u8> = [],
  start: Size = 0,
  children: Size = 0,
  first_fence: List<u8> = [],
  last_fence: List<u8> = [],
}

pub fn IndexBuilder.new() -> IndexBuilder { IndexBuilder {} }

pub fn IndexBuilder.add(edit self, fence: [u8], block: Extent) { @add_child(0, fence, block) }

fn IndexBuilder.add_child(edit self, height: Size, fence: [u8], child: Extent) {
  if height == @levels.size { @levels.push(Level {}) }
  if @levels[height].children == group_size { @close_group(height) }

  edit level = @levels[height]
  if level.children == 0 {
    level.first_fence = copy fence
    leb128.put(edit level.groups, u64(child.offset))
  } else {
    if fence <= level.last_fence[..] { panic("blocks are added in order") }
    shared = fence.common_prefix(level.last_fence).size
    leb128.put(edit level.groups, u64(shared))
    leb128.put(edit level.groups, u64(fence.size - shared))
    level.groups.extend(fence[shared..])
  }

  leb128.put(edit level.groups, u64(child.size))
  if height == 0 { level.groups.put_le32(child.checksum) }
  level.last_fence.clear()
  level.last_fence.extend(fence)
  level.children += 1
}

fn IndexBuilder.close_group(edit self, height: Size) {
  edit level = @levels[height]
  group = Extent { offset: level.start, size: level.groups.size - level.start, checksum: 0 }
  level.start = level.groups.size
  level.children = 0
  fence = level.first_fence.take()
  @add_child(height + 1, fence, group)
}

pub fn IndexBuilder.finish(take self) -> BlockIndex {
  var height: Size = 0
  while height + 1 < @levels.size {
    @close_group(height)
    height += 1
  }

  var index = BlockIndex { first_fence: [], levels: [] }
  for edit level in @levels {
    level.groups.shrink_to_fit()
    index.levels.push(level.groups.take())
    index.first_fence = level.first_fence.take()
  }

  index
}
