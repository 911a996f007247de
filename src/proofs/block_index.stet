// That an index leads to the right block, and what its bytes mean.
part of block_index

// An index that's built from any blocks leads a key to the last one whose fence is at most the key.
//
// Nothing runs this. It makes the calls that write an index, and then those that a lookup makes.
pub fn key_finds_its_block(blocks: [(List<u8>, Extent)], key: [u8], number: Size) -> Bool {
  require number < blocks.size and blocks[number].0[..] <= key
  require blocks.all(((fence, _)) => fence <= blocks[number].0 or key < fence[..])
  claim result

  var builder = IndexBuilder.new()
  for at, (fence, block) in blocks {
    invariant at <= number
      or has_block(builder.listing().groups, blocks[number].0, blocks[number].1)
    invariant every group in builder.listing().groups {
      every listed in group.blocks { listed.fence <= blocks[number].0 or key < listed.fence }
    }

    builder.add(fence, block)
  }

  index = BlockIndex.of(builder.finish())
  found = index.block_for(key, index.approach(key))
  found == blocks[number].1
}

// A block, and where its listing ends in its group's body.
spec data Listed { fence: List<u8>, extent: Extent, end: Int }

spec data Group { start: Int, body: List<u8>, blocks: List<Listed> }

spec data Listing { groups: List<Group> }

spec fn sized(piece: [u8]) -> [u8] { leb128.encoding(piece.size) + piece }

spec fn block_bytes(block: Extent) -> [u8] {
  sum = block.checksum
  leb128.encoding(block.size)
    + [u8.wrap(sum), u8.wrap(sum >> 8), u8.wrap(sum >> 16), u8.wrap(sum >> 24)]
}

spec fn listing_of(previous: Listed?, fence: [u8], block: Extent) -> [u8] {
  claim result.size > 0

  before = previous else return sized(fence) + leb128.encoding(block.offset) + block_bytes(block)
  shared = entry.shared_size(fence, before.fence)
  leb128.encoding(shared) + sized(fence[shared..]) + block_bytes(block)
}

spec fn stands_at(bytes: [u8], piece: [u8], start: Int, end: Int) -> Bool {
  0 <= start <= end <= bytes.size and bytes[start..end] == piece
}

spec fn lists_blocks(body: [u8], blocks: [Listed]) -> Bool {
  body.size == (blocks.last()?.end else 0)
    and (every number, block in blocks {
      previous = blocks.get(number - 1)
      block.fence.size <= 1 << 56
        and stands_at(
          body,
          listing_of(previous, block.fence, block.extent),
          previous?.end else 0,
          block.end,
        )
        and if previous is some(before) {
          block.extent.offset == before.extent.offset + before.extent.size
        }
    })
    and every later in 0..blocks.size {
      every earlier in 0..later { blocks[earlier].fence < blocks[later].fence }
    }
}

spec fn Group.end(self) -> Int { @start + sized(@body).size }

spec fn Group.first_fence(self) -> [u8] { @blocks.first()?.fence else [] }

spec fn lists(bytes: [u8], groups: [Group]) -> Bool {
  bytes.size == (groups.last()?.end() else 0)
    and (every number, group in groups {
      group.start == (groups.get(number - 1)?.end() else 0)
        and stands_at(bytes, sized(group.body), group.start, group.end())
        and not group.blocks.is_empty()
        and lists_blocks(group.body, group.blocks)
    })
    and every later in 0..groups.size {
      every earlier in 0..later {
        every block in groups[earlier].blocks { block.fence < groups[later].first_fence() }
      }
    }
}

spec fn has_block(groups: [Group], fence: [u8], extent: Extent) -> Bool {
  any group in groups {
    any block in group.blocks { block.fence == fence and block.extent == extent }
  }
}

// The block has the greatest fence that's at most the key, and no other block has that fence.
spec fn is_block_for(groups: [Group], key: [u8], found: Extent) -> Bool {
  any group in groups {
    any block in group.blocks {
      block.extent == found and block.fence <= key and every other_group in groups {
        every other in other_group.blocks {
          other.fence < block.fence or key < other.fence or other == block
        }
      }
    }
  }
}
