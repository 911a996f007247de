// Why a merge keeps each key's newest entry, though it mostly compares ranks and not keys.
part of merge

spec fn next_key(entries: [u8], input: Span) -> [u8]? {
  places_in(entries, input).first()?.key.bytes(entries)
}

// `sources` has what has been merged of `all`, and its keys are below those that are left.
spec fn has_merged(
  entries: [u8],
  all: Inputs,
  left: Inputs,
  keeps_deletions: Bool,
  sources: [Place],
) -> Bool {
  are_sorted(entries, left)
    and entry.are_sorted(entries, sources)
    and (every source in sources { are_above(entries, left, source.key.bytes(entries)) })
    and every key: List<u8> {
      (entry_for(entries, sources, key) else if_kept(newest(entries, left, key), keeps_deletions))
        == if_kept(newest(entries, all, key), keeps_deletions)
    }
}

spec fn are_above(entries: [u8], inputs: Inputs, key: [u8]) -> Bool {
  every input in inputs {
    every place in places_in(entries, input) { key < place.key.bytes(entries) }
  }
}

// Of the next entries of the first `count` inputs, this is the newest with the least key.
spec fn is_least(entries: [u8], inputs: Inputs, count: Int, least: Place) -> Bool {
  key = least.key.bytes(entries)
  any number in 0..min(count, runs_per_merge) {
    places_in(entries, inputs[number]).first() == least
      and every other in 0..min(count, runs_per_merge) {
        if next_key(entries, inputs[other]) is some(next) {
          key < next or (key == next and number <= other)
        }
      }
  }
}

spec fn moves_past(entries: [u8], before: Span, after: Span, key: [u8]) -> Bool {
  places = places_in(entries, before)
  places_in(entries, after) == if next_key(entries, before) == key { places[1..] } else { places }
}

spec fn is_step(entries: [u8], before: Inputs, after: Inputs, least: Place) -> Bool {
  is_least(entries, before, runs_per_merge, least) and every number in 0..runs_per_merge {
    moves_past(entries, before[number], after[number], least.key.bytes(entries))
  }
}

proof fn input_moves_past(entries: [u8], before: Span, after: Span, key: [u8]) {
  require entry.are_sorted(entries, places_in(entries, before)),
    moves_past(entries, before, after, key)
  require if next_key(entries, before) is some(next) { key <= next }

  spec (had, left) = (places_in(entries, before), places_in(entries, after))
  claim entry.are_sorted(entries, left)
  claim every place in left { key < place.key.bytes(entries) }
  claim entry_for(entries, had, key)
    == if next_key(entries, before) == key { had.first() } else { none }
  claim every other: List<u8> {
    entry_for(entries, left, other)
      == if other == key { none } else { entry_for(entries, had, other) }
  }
}

proof fn step_passes_key(entries: [u8], before: Inputs, after: Inputs, least: Place) {
  require are_sorted(entries, before), is_step(entries, before, after, least)

  spec key = least.key.bytes(entries)
  claim are_sorted(entries, after) and are_above(entries, after, key)
  claim newest(entries, before, key) == least
  claim every other: List<u8> {
    newest(entries, after, other)
      == if other == key { none } else { newest(entries, before, other) }
  }

  input_moves_past(entries, before[0], after[0], key)
  input_moves_past(entries, before[1], after[1], key)
  input_moves_past(entries, before[2], after[2], key)
  input_moves_past(entries, before[3], after[3], key)
}

proof fn step_merges(
  entries: [u8],
  all: Inputs,
  before: Inputs,
  after: Inputs,
  keeps_deletions: Bool,
  had: [Place],
  sources: [Place],
  least: Place,
) {
  require has_merged(entries, all, before, keeps_deletions, had),
    is_step(entries, before, after, least)
  require sources == if keeps_deletions or not least.is_deletion { had + [least] } else { had }
  claim has_merged(entries, all, after, keeps_deletions, sources)

  key = least.key.bytes(entries)
  step_passes_key(entries, before, after, least)
  prove every source in had { source.key.bytes(entries) < key }
  prove entry_for(entries, had, key) is none
  prove every other: List<u8> {
    entry_for(entries, sources, other)
      == if other == key { if_kept(least, keeps_deletions) } else { entry_for(entries, had, other) }
  }
}

spec fn rank_of(next: [u8]?, number: Int, prefix: [u8]) -> u64 {
  claim result == highest_rank or result & input_mask == u64.wrap(number) & input_mask

  key = next else return highest_rank
  if not prefix.is_prefix_of(key) { return highest_rank }
  (entry.head_of(key[prefix.size..]) & ~input_mask) | u64.wrap(number)
}

spec fn are_ranked(
  entries: [u8],
  inputs: Inputs,
  prefix: [u8],
  ranks: [u64; runs_per_merge],
) -> Bool {
  every number in 0..runs_per_merge {
    ranks[number] == rank_of(next_key(entries, inputs[number]), number, prefix)
      and if next_key(entries, inputs[number]) is some(key) { prefix <= key }
  }
}

proof fn ranks_differ(low: u64, high: u64) {
  claim if low <= high and (low ^ high) > input_mask { low | input_mask < high } by bits
}

// A rank that's lower by more than its input's number means a lower key.
proof fn ranks_sort(low: [u8]?, low_number: Int, high: [u8], high_number: Int, prefix: [u8]) {
  require 0 <= low_number < runs_per_merge, 0 <= high_number < runs_per_merge, prefix <= high
  require rank_of(low, low_number, prefix) | input_mask < rank_of(high, high_number, prefix)
  claim low is some(key) and key < high

  if low is some(key) {
    if prefix.is_prefix_of(high) { entry.heads_sort(key, high, prefix.size) }
  }
}

proof fn least_rank_is_least(
  entries: [u8],
  inputs: Inputs,
  prefix: [u8],
  ranks: [u64; runs_per_merge],
  number: Int,
) {
  require are_ranked(entries, inputs, prefix, ranks), 0 <= number < runs_per_merge
  require every other in 0..runs_per_merge {
    other == number or ranks[number] | input_mask < ranks[other]
  }

  claim every other in 0..runs_per_merge {
    if other != number and next_key(entries, inputs[other]) is some(high) {
      next_key(entries, inputs[number]) is some(low) and low < high
    }
  } by {
    if other != number and next_key(entries, inputs[other]) is some(high) {
      ranks_sort(next_key(entries, inputs[number]), number, high, other, prefix)
    }
  }
}
