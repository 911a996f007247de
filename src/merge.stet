// Merges runs. Their keys are cut into ranges, and each core merges one range at a time.
import ./entry { Place, Span }
import ./part { Part, PartBuilder }
import ./sorted_file { Range, SortedFile, Writer }
import ./tiers { runs_per_merge }

// Adds each key's newest entry to `writer`. `runs` has the oldest first. Deletions have to be kept
// for as long as an older run may have their keys.
pub fn merge(
  runs: [read SortedFile],
  keeps_deletions: Bool,
  take writer: Writer,
  part_size: Size = part.part_size,
) -> Writer {
  require runs.size == runs_per_merge

  writer.add_parts(ranges_of(runs, part_size), range => merge_range(runs, range, keeps_deletions))
}

// Every run has a say in the cuts, so no range is large, however the runs' keys are spread.
fn ranges_of(runs: [read SortedFile], part_size: Size) -> List<Range> {
  fences = runs.flat_map(input => input.fences_every(part_size / runs.size)).sorted()
  sorted_file.ranges_around(List.filled_by(fences.size / runs.size, n => fences[n * runs.size]))
}

// What's left of each run's entries in a range, newest run first.
type Inputs = [Span; runs_per_merge]

fn merge_range(runs: [read SortedFile], range: Range, keeps_deletions: Bool) -> Part {
  var entries = List<u8>(), inputs: Inputs = [Span { start: 0, end: 0 }; runs_per_merge]
  entries.reserve_exact(part.part_size + part.part_size / 2)
  for age, input in runs {
    inputs[runs.size - 1 - age] = input.read_range(range, edit entries)
  }

  merge_entries(entries, inputs, keeps_deletions)
}

inline fn next_in(entries: [u8], input: Span) -> Place? {
  if input.size() == 0 { return none }
  entry.place_at(entries[..input.end], input.start) else panic("a run's blocks hold whole entries")
}

// Keys are compared by a number called a rank. It has the eight bytes that follow a prefix of the
// last key that was merged, with the input's number in place of the low bits. A key without that
// prefix is above all those with it, and has the highest rank.
const input_mask = u64(runs_per_merge - 1)
const highest_rank = u64.max_value()

// A prefix stops this far short of where the next keys differ, so that it lasts for many more.
const prefix_margin = 4

inline fn rank(entries: [u8], inputs: Inputs, number: Size, prefix: [u8]) -> u64 {
  next = next_in(entries, inputs[number]) else return highest_rank
  if not next.key.of(entries).starts_with(prefix) { return highest_rank }
  (next.key.head(entries, prefix.size) & ~input_mask) | u64(number)
}

simd fn merge_entries(entries: [u8], take inputs: Inputs, keeps_deletions: Bool) -> Part {
  var merged = PartBuilder.new(entries.size)
  var ranks = [highest_rank; runs_per_merge], prefix = entries[..0]
  loop {
    (low, other_low) = (min(ranks[0], ranks[1]), min(ranks[2], ranks[3]))
    least = min(low, other_low)
    second = min(max(low, other_low), min(max(ranks[0], ranks[1]), max(ranks[2], ranks[3])))
    if (least ^ second) > input_mask {
      number = Size(least & input_mask)
      next = next_in(entries, inputs[number]) else panic("an empty input has the highest rank")
      if keeps_deletions or not next.is_deletion { merged.add(entries, next) }
      inputs[number].start = next.end
      ranks[number] = rank(entries, inputs, number, prefix)
    } else {
      next = take_least(entries, edit inputs) else return merged.finish()
      if keeps_deletions or not next.is_deletion { merged.add(entries, next) }
      key = next.key.of(entries)
      prefix = key[..max(most_shared(key, entries, inputs) - prefix_margin, 0)]
      for number in 0..runs_per_merge { ranks[number] = rank(entries, inputs, number, prefix) }
    }
  }
}

// Compares whole keys. Returns the least key's newest entry, and moves every input past that key.
fn take_least(entries: [u8], edit inputs: Inputs) -> Place? {
  var least: Place? = none
  for input in inputs {
    next = next_in(entries, input) else continue
    if least is some(best) and best.key.of(entries) <= next.key.of(entries) { continue }
    least = next
  }

  key = (try least).key.of(entries)
  for edit input in inputs {
    if next_in(entries, input) is some(next) and next.key.of(entries) == key {
      input.start = next.end
    }
  }

  least
}

// Returns the most bytes that an input's next key has in common with this one.
fn most_shared(key: [u8], entries: [u8], inputs: Inputs) -> Size {
  var shared: Size = 0
  for input in inputs {
    next = next_in(entries, input) else continue
    shared = max(shared, key.common_prefix(next.key.of(entries)).size)
  }

  shared
}
