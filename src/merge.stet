// Merges runs. Their keys are cut into ranges, and each core merges one range at a time.
part proofs/merge

import ./entry { Place, Span, entry_for, places_in }
import ./part { Part, PartBuilder }
import ./sorted_file { Range, SortedFile, Writer }
import ./tiers { runs_per_merge }

// Adds each key's newest entry to `writer`. `runs` has the oldest first. Deletions have to be kept
// for as long as an older run may have their keys.
pub fn merge(
  runs: [read SortedFile],
  keeps_deletions: Bool,
  take writer: Writer,
  part_size: Size = part.part_size,
) -> Writer {
  require runs.size == runs_per_merge

  ranges = ranges_of(runs, part_size)
  var written = writer
  for batch in sorted_file.in_batches(ranges, range => size_in(runs, range)) {
    written = written.add_parts(batch, range => merge_range(runs, range, keeps_deletions))
  }

  // The runs are about to be removed, so an entry that no range had would be lost.
  if written.merged_size != runs.sum(input => input.data_size) {
    panic("a merge reads all of its runs")
  }

  written
}

// Every run has a say in the cuts, so no range is large, however the runs' keys are spread. There's
// a cut at each huge entry too, so a range has those of only one key.
fn ranges_of(runs: [read SortedFile], part_size: Size) -> List<Range> {
  fences = runs.flat_map(input => input.fences_every(part_size / runs.size)).sorted()
  var cuts = List.filled_by(fences.size / runs.size, n => fences[n * runs.size])
  for input in runs { cuts.append(input.huge_fences()) }
  cuts.sort()
  cuts.dedup()
  sorted_file.ranges_around(cuts)
}

fn size_in(runs: [read SortedFile], range: Range) -> Int { runs.sum(input => input.size_of(range)) }

// What's left of each run's entries in a range, newest run first.
type Inputs = [Span; runs_per_merge]

fn merge_range(runs: [read SortedFile], range: Range, keeps_deletions: Bool) -> Part {
  var entries = List<u8>(), inputs: Inputs = [Span { start: 0, end: 0 }; runs_per_merge]
  entries.reserve_exact(size_in(runs, range))
  for age, input in runs {
    inputs[runs.size - 1 - age] = input.read_range(range, edit entries)
  }

  var merged = merge_entries(entries, inputs, keeps_deletions)
  merged.merged_size = inputs.sum(input => input.size())
  merged
}

spec fn are_sorted(entries: [u8], inputs: Inputs) -> Bool {
  every input in inputs { entry.are_sorted(entries, places_in(entries, input)) }
}

// The key's entry in the newest input that has one.
spec fn newest(entries: [u8], inputs: Inputs, key: [u8]) -> Place? {
  entry_for(entries, places_in(entries, inputs[0]), key)
    else entry_for(entries, places_in(entries, inputs[1]), key)
    else entry_for(entries, places_in(entries, inputs[2]), key)
    else entry_for(entries, places_in(entries, inputs[3]), key)
}

spec fn if_kept(found: Place?, keeps_deletions: Bool) -> Place? {
  if found is some(place) and place.is_deletion and not keeps_deletions { none } else { found }
}

inline fn next_in(entries: [u8], input: Span) -> Place? {
  claim result == places_in(entries, input).first()
  claim if result is some(next) {
    places_in(entries, Span { start: next.end, end: input.end }) == places_in(entries, input)[1..]
  }

  if input.size() == 0 { return none }
  entry.place_at(entries[..input.end], input.start) else panic("a run's blocks hold whole entries")
}

// Keys are compared by a number called a rank. It has the eight bytes that follow a prefix of the
// last key that was merged, with the input's number in place of the low bits. A key without that
// prefix is above all those with it, and has the highest rank.
const input_mask = u64(runs_per_merge - 1)
const highest_rank = u64.max_value()

// A prefix stops this far short of where the next keys differ, so that it lasts for many more.
const prefix_margin = 4

inline fn rank(entries: [u8], inputs: Inputs, number: Size, prefix: [u8]) -> u64 {
  claim result == rank_of(next_key(entries, inputs[number]), number, prefix)

  next = next_in(entries, inputs[number]) else return highest_rank
  if not next.key.of(entries).starts_with(prefix) { return highest_rank }
  (next.key.head(entries, prefix.size) & ~input_mask) | u64(number)
}

// Returns the least rank, unless another differs from it only in its input's number.
inline fn clear_least(ranks: [u64; runs_per_merge]) -> u64? {
  claim if result is some(least) {
    least != highest_rank and any number in 0..runs_per_merge {
      ranks[number] == least and every other in 0..runs_per_merge {
        other == number or least | input_mask < ranks[other]
      }
    }
  }

  (low, other_low) = (min(ranks[0], ranks[1]), min(ranks[2], ranks[3]))
  least = min(low, other_low)
  second = min(max(low, other_low), min(max(ranks[0], ranks[1]), max(ranks[2], ranks[3])))
  proof ranks_differ(least, second)
  if (least ^ second) > input_mask { least } else { none }
}

simd fn merge_entries(entries: [u8], take inputs: Inputs, keeps_deletions: Bool) -> Part {
  claim result.is_copied_from(entries)

  // The part has each key's newest entry, in order of key, and no other entry.
  claim if are_sorted(entries, old inputs) {
    entry.are_sorted(entries, result.sources) and every key: List<u8> {
      entry_for(entries, result.sources, key)
        == if_kept(newest(entries, old inputs, key), keeps_deletions)
    }
  }

  spec is_sorted = are_sorted(entries, inputs)
  var merged = PartBuilder.new(entries.size)
  var ranks = [highest_rank; runs_per_merge], prefix = entries[..0]
  loop {
    invariant merged.is_copied_from(entries)
    invariant if is_sorted {
      has_merged(entries, old inputs, inputs, keeps_deletions, merged.sources)
    }

    invariant if is_sorted {
      (every each_rank in ranks { each_rank == highest_rank })
        or are_ranked(entries, inputs, prefix, ranks)
    }

    spec before = inputs
    spec sources = merged.sources
    if clear_least(ranks) is some(least) {
      number = Size(least & input_mask)
      prove if is_sorted { ranks[number] == least }
      next = next_in(entries, inputs[number]) else panic("an empty input has the highest rank")
      if keeps_deletions or not next.is_deletion { merged.add(entries, next) }
      inputs[number].start = next.end
      prove if is_sorted { is_step(entries, before, inputs, next) } by {
        least_rank_is_least(entries, before, prefix, ranks, number)
      }

      prove if is_sorted {
        has_merged(entries, old inputs, inputs, keeps_deletions, merged.sources)
      } by {
        step_merges(
          entries,
          old inputs,
          before,
          inputs,
          keeps_deletions,
          sources,
          merged.sources,
          next,
        )
      }

      ranks[number] = rank(entries, inputs, number, prefix)
    } else {
      next = take_least(entries, edit inputs) else return merged.finish()
      if keeps_deletions or not next.is_deletion { merged.add(entries, next) }
      prove if is_sorted {
        has_merged(entries, old inputs, inputs, keeps_deletions, merged.sources)
      } by {
        step_merges(
          entries,
          old inputs,
          before,
          inputs,
          keeps_deletions,
          sources,
          merged.sources,
          next,
        )
      }

      key = next.key.of(entries)
      prefix = key[..max(most_shared(key, entries, inputs) - prefix_margin, 0)]
      for number in 0..runs_per_merge { ranks[number] = rank(entries, inputs, number, prefix) }
      prove if is_sorted { are_ranked(entries, inputs, prefix, ranks) } by {
        step_passes_key(entries, before, inputs, next)
        less_past(prefix, key, prefix.size)
      }
    }
  }
}

// Compares whole keys. Returns the least key's newest entry, and moves every input past that key.
fn take_least(entries: [u8], edit inputs: Inputs) -> Place? {
  claim if result is some(next) {
    is_step(entries, old inputs, inputs, next)
  } else {
    every input in old inputs { places_in(entries, input).is_empty() }
  }

  var least: Place? = none
  for number, input in inputs {
    invariant if least is some(best) {
      is_least(entries, inputs, number, best)
    } else {
      every done in 0..number { places_in(entries, inputs[done]).is_empty() }
    }

    next = next_in(entries, input) else continue
    if least is some(best) and best.key.of(entries) <= next.key.of(entries) { continue }
    least = next
  }

  key = (try least).key.of(entries)
  for edit input in inputs {
    if next_in(entries, input) is some(next) and next.key.of(entries) == key {
      input.start = next.end
    }
  }

  least
}

// Returns the most bytes that an input's next key has in common with this one.
fn most_shared(key: [u8], entries: [u8], inputs: Inputs) -> Size {
  var shared: Size = 0
  for input in inputs {
    next = next_in(entries, input) else continue
    shared = max(shared, key.common_prefix(next.key.of(entries)).size)
  }

  shared
}
