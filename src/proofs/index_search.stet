// Why a search finds the last fence that's at most its key, though it only compares parts of them.
part of block_index

spec fn has_read(bytes: [u8], groups: [Group], starts: [Size], fences: [Span], at: Int) -> Bool {
  starts.size == fences.size <= groups.size
    and at == (groups.get(starts.size - 1)?.end() else 0)
    and every number, start in starts {
      start == groups[number].start and fences[number].bytes(bytes) == groups[number].first_fence()
    }
}

spec fn has_first_fences(found: Trie, groups: [Group]) -> Bool {
  found.marks.size == groups.size and every number, group in groups {
    found.marks[number] == group.start and found.fences[number] == group.first_fence()
  }
}

spec fn is_approach(groups: [Group], key: [u8], approach: Approach) -> Bool {
  any number, group in groups {
    group.start == approach.group
      and group.first_fence() <= key
      and (number + 1 == groups.size or key < groups[number + 1].first_fence())
  }
}

spec fn next_match(key: [u8], matched: Int, shared: Int, rest: [u8]) -> Int? {
  if shared != matched {
    return if shared < matched { none } else { matched }
  }

  unmatched = key.slice(matched, key.size) else []
  same = entry.shared_size(unmatched, rest)
  if same < rest.size and (same == unmatched.size or unmatched[same] < rest[same]) {
    none
  } else {
    matched + same
  }
}

// How a key compares with the next fence follows from what each has in common with the one before.
proof fn fences_compare(key: [u8], before: [u8], next: [u8]) {
  require before <= key, before < next

  spec (matched, shared) = (entry.shared_size(key, before), entry.shared_size(next, before))
  claim next_match(key, matched, shared, next[shared..])
    == if key < next { none } else { entry.shared_size(key, next) }

  less_past(before, key, matched)
  less_past(before, next, shared)
  same = if shared == matched {
    matched + entry.shared_size(key[matched..], next[shared..])
  } else {
    min(shared, matched)
  }

  prove every at in 0..min(shared, matched) { key[at] == before[at] == next[at] }
  prove every at in 0..same { key[at] == next[at] }
  prove same == min(key.size, next.size) or key[same] != next[same]
  prove same == entry.shared_size(key, next)
  less_past(key, next, same)
}

// Whatever blocks a group's body lists, the search has passed this many, and is at most the key.
spec fn has_reached(
  body: [u8],
  key: [u8],
  number: Int,
  at: Int,
  matched: Int,
  block: Extent,
) -> Bool {
  every group: Group {
    if lists_blocks(body, group.blocks)
        and not group.blocks.is_empty()
        and group.first_fence() <= key {
      group.blocks.get(number) is some(listed)
        and listed.fence <= key
        and listed.extent == block
        and listed.end == at
        and matched == entry.shared_size(key, listed.fence)
    }
  }
}

spec fn finds_in_group(body: [u8], key: [u8], found: Extent) -> Bool {
  every group: Group {
    if lists_blocks(body, group.blocks)
        and not group.blocks.is_empty()
        and group.first_fence() <= key {
      any number, listed in group.blocks {
        listed.extent == found
          and listed.fence <= key
          and (number + 1 == group.blocks.size or key < group.blocks[number + 1].fence)
      }
    }
  }
}

proof fn reaches_first(body: [u8], key: [u8], at: Int, matched: Int, block: Extent) {
  require body.size <= 1 << 56, matched == entry.shared_size(key, sized_bytes(body, 0))
  require block.offset == number_at(body, past_sized(body, 0))
  require is_block_at(body, past_number(body, past_sized(body, 0)), at, block)
  claim has_reached(body, key, 0, at, matched, block)

  prove every group: Group {
    if lists_blocks(body, group.blocks) and not group.blocks.is_empty() {
      group.blocks[0].extent == block
        and group.blocks[0].end == at
        and group.blocks[0].fence == sized_bytes(body, 0)
    }
  } by {
    first_reads_back(body, group.blocks)
  }
}

spec fn match_at(body: [u8], key: [u8], at: Int, matched: Int) -> Int? {
  next_match(key, matched, number_at(body, at), sized_bytes(body, past_number(body, at)))
}

proof fn reaches_next(
  body: [u8],
  key: [u8],
  number: Int,
  from: Int,
  had_matched: Int,
  last: Extent,
  at: Int,
  matched: Int,
  block: Extent,
) {
  require from < body.size <= 1 << 56, has_reached(body, key, number, from, had_matched, last)
  require match_at(body, key, from, had_matched) == matched, block.offset == last.offset + last.size
  require is_block_at(body, past_sized(body, past_number(body, from)), at, block)
  claim has_reached(body, key, number + 1, at, matched, block)

  prove every group: Group {
    if lists_blocks(body, group.blocks)
        and not group.blocks.is_empty()
        and group.first_fence() <= key {
      group.blocks.get(number + 1) is some(listed)
        and listed.fence <= key
        and listed.extent == block
        and listed.end == at
        and matched == entry.shared_size(key, listed.fence)
    }
  } by {
    next_reads_back(body, group.blocks, number)
    fences_compare(key, group.blocks[number].fence, group.blocks[number + 1].fence)
  }
}

proof fn stops_before(body: [u8], key: [u8], number: Int, at: Int, matched: Int, block: Extent) {
  require body.size <= 1 << 56, has_reached(body, key, number, at, matched, block)
  require at >= body.size or match_at(body, key, at, matched) is none
  claim finds_in_group(body, key, block)

  prove every group: Group {
    if lists_blocks(body, group.blocks)
        and not group.blocks.is_empty()
        and group.first_fence() <= key {
      number + 1 == group.blocks.size or key < group.blocks[number + 1].fence
    }
  } by {
    if number + 1 < group.blocks.size {
      next_reads_back(body, group.blocks, number)
      fences_compare(key, group.blocks[number].fence, group.blocks[number + 1].fence)
    }
  }
}

proof fn last_in_group_is_last(
  bytes: [u8],
  groups: [Group],
  key: [u8],
  approach: Approach,
  found: Extent,
) {
  require bytes.size <= 1 << 56, lists(bytes, groups), is_approach(groups, key, approach)
  require finds_in_group(sized_bytes(bytes, approach.group), key, found)
  claim is_block_for(groups, key, found)

  groups_read_back(bytes, groups)
  prove every number, group in groups {
    every at, block in group.blocks {
      if block.fence <= key
          and (at + 1 == group.blocks.size or key < group.blocks[at + 1].fence)
          and (number + 1 == groups.size or key < groups[number + 1].first_fence()) {
        is_block_for(groups, key, block.extent)
      }
    }
  } by {
    is_last(bytes, groups, key, number, at)
  }
}

proof fn is_last(bytes: [u8], groups: [Group], key: [u8], number: Int, at: Int) {
  require bytes.size <= 1 << 56, lists(bytes, groups), 0 <= number < groups.size
  require 0 <= at < groups[number].blocks.size, groups[number].blocks[at].fence <= key
  require at + 1 == groups[number].blocks.size or key < groups[number].blocks[at + 1].fence
  require number + 1 == groups.size or key < groups[number + 1].first_fence()
  claim is_block_for(groups, key, groups[number].blocks[at].extent)

  block = groups[number].blocks[at]
  groups_read_back(bytes, groups)
  prove every group in groups {
    every other in group.blocks { group.first_fence() <= other.fence }
  }

  prove every place, group in groups {
    every other in group.blocks {
      other.fence < block.fence or key < other.fence or other == block
    }
  } by {
    cases place < number
    cases place == number
  }
}
