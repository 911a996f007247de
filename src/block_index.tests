import random

// Keys of these few bytes often share prefixes, or are prefixes of each other.
fn any_key(edit rng: random.Rng) -> List<u8> {
  var key = List.filled(if rng.below(8) == 0 { 130 } else { 0 }, u8(1))
  for _ in 0..rng.below(9) { key.push([u8(0), 1, 255][rng.below(3)]) }
  key
}

fn index_of(fences: [List<u8>], edit rng: random.Rng) -> (BlockIndex, List<Extent>) {
  var builder = IndexBuilder.new(), blocks = List<Extent>()
  most_bits = [10, 15, 40][rng.below(3)]  // Large blocks make short groups.
  for number, fence in fences {
    offset = blocks.last()?.end() else 0
    blocks.push(Extent {
      offset,
      size: 1 + rng.below(1 << rng.below(most_bits)),
      checksum: u32(number),
    })

    builder.add(fence, blocks[number])
  }

  (BlockIndex.of(builder.finish()), blocks)
}

fn check_against_list(fences: [List<u8>], edit rng: random.Rng) {
  (index, blocks) = index_of(fences, edit rng)
  expect index.blocks_between([], none) == blocks
  var starts = List<Int>()
  index.each_group((fence, offset) => {
    number = blocks.partition_point(block => block.offset < offset)
    expect blocks[number].offset == offset and fences[number][..] == fence
    expect 0 < number - (starts.last() else -group_size) <= group_size
    starts.push(number)
  })

  expect fences.size - (starts.last() else -group_size) <= group_size
  for number, fence in fences {
    expect index.block_for(fence, index.approach(fence)) == blocks[number]
  }

  size = rng.below(1000)
  expect index.fences_of_blocks_from(size)
    == blocks.filter(block => block.size >= size).map(block => fences[Int(block.checksum)])

  for _ in 0..30 {
    keys = [any_key(edit rng), any_key(edit rng)].sorted()
    [low, high] = keys.map(key => fences.count(fence => fence <= key)) else panic("there are two")
    expect index.blocks_between(keys[0], keys[1][..]) == blocks[max(low - 1, 0)..high]
    if low > 0 {
      expect index.block_for(keys[0], index.approach(keys[0])) == blocks[low - 1]
      expect index.fence_for(keys[0]) == fences[low - 1]
    }
  }
}

test "an index finds the blocks that a list of its fences would" (seed: u32, count: u8) {
  var rng = random.new(seed)
  var fences = List.filled_by(Int(count), _ => any_key(edit rng)).sorted()
  fences.dedup()
  check_against_list(fences, edit rng)
}

test "groups that are just full, or one over" {
  var rng = random.new(each(1, 2, 3, 4))
  count = each(1, 16, 17, 256, 257, 4097)
  check_against_list(List.filled_by(count, n => copy u32(n * 3).be_bytes()[..]), edit rng)
}

test "the calls that the proof is about can be made" {
  blocks = List.filled_by(
    40,
    n => (copy "key{n + 10}".bytes, Extent { offset: 9 * n, size: 9, checksum: u32(n) }),
  )
  number = each(0, 15, 16, 39)
  expect key_finds_its_block(blocks, "key{number + 10}+", number)
}
