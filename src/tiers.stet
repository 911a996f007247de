// Decides which runs to merge.
//
// Only runs that are neighbors in age are merged, so the newest run that has a key always has its
// latest value, and entries need no sequence numbers.

pub const runs_per_merge = 4

const least_end = 4096

// Tier 0 ends at 2 write buffers, tier 1 at 8, tier 2 at 32, and so on. That puts the usual sizes
// of 1, 4 and 16 buffers in the middle of their tiers. Tier -1 ends at half a buffer, tier -2 at an
// eighth, and so on, for as long as that's at least `least_end`.
pub fn tier(data_size: Size, buffer_size: Size) -> Int {
  require buffer_size > 0
  claim has_tier(buffer_size, result) and is_below_end(data_size, buffer_size, result)
  claim not has_tier(buffer_size, result - 1)
    or not is_below_end(data_size, buffer_size, result - 1)

  var number = 0, end = 2 * buffer_size
  while data_size >= end {
    invariant number >= 0 and end == 2 * buffer_size * Int(4).power(number)

    number += 1
    end *= runs_per_merge
  }

  // The next lower end is `buffer_size / divisor`, which isn't rounded.
  var divisor = 2
  while data_size * divisor < buffer_size and least_end * divisor <= buffer_size {
    number -= 1
    divisor *= runs_per_merge
  }

  number
}

spec fn has_tier(buffer_size: Int, number: Int) -> Bool {
  number >= 0 or 4096 * Int(4).power(-number) <= 2 * buffer_size
}

spec fn is_below_end(size: Int, buffer_size: Int, number: Int) -> Bool {
  size * Int(4).power(max(-number, 0)) < 2 * buffer_size * Int(4).power(max(number, 0))
}

// No run of 16K or more is rewritten for the sake of one that's a quarter of its size or less.
pub proof fn tiers_are_narrow(older: Size, newer: Size, buffer_size: Size) {
  require buffer_size > 0
  claim if tier(older, buffer_size) <= tier(newer, buffer_size) {
    older < 16 << 10 or older < 4 * newer
  }

  ends_grow(older, buffer_size, tier(older, buffer_size), tier(newer, buffer_size))
}

proof fn ends_grow(size: Size, buffer_size: Size, low: Int, high: Int) {
  decreases high - low
  claim if low <= high and is_below_end(size, buffer_size, low) {
    is_below_end(size, buffer_size, high)
  }

  if low < high { ends_grow(size, buffer_size, low, high - 1) }
}

// Given each run's tier, oldest first, returns the oldest of `runs_per_merge` runs to merge.
//
// A run that's older than a larger one is merged as if it were in that one's tier. Otherwise small
// runs could be stranded between large ones, and keep those apart as well.
pub fn next_merge(tiers: [Int]) -> Size? {
  // An older run is never rewritten for the sake of runs in a lower tier.
  claim if result is some(first) {
    first + runs_per_merge <= tiers.size
      and every i in first..first + runs_per_merge { tiers[i] <= tiers[first + runs_per_merge - 1] }
  }

  var newest = tiers.size - 1
  for at in reverse 0..tiers.size {
    if tiers[at] > tiers[newest] { newest = at }
    if newest - at + 1 == runs_per_merge { return at }
  }

  none
}

expect [0, 199, 200, 799, 800, 3200].map(size => tier(size, 100)) == [0, 0, 1, 1, 2, 3]

expect [0, 8191, 8192, (2 << 20) - 1, 2 << 20].map(size => tier(size, 4 << 20))
  == [-5, -5, -4, -1, 0]

expect [8191, 8192, 8193].map(buffer_size => tier(0, buffer_size)) == [0, -1, -1]
expect [4096, 4097].map(size => tier(size, 8193)) == [-1, 0]
expect next_merge([1, 0, 0, 0]) is none
expect next_merge([2, 0, 0, 0, 0]) == 1
expect next_merge([1, 1, 1, 1, 0]) == 0
expect next_merge([1, 0, 0, 1, 0]) == 0

type SmallTier = Int where 0 <= it < 4

test "when nothing is due, there are at most three runs for each tier" (tiers: List<SmallTier>) {
  if next_merge(tiers.map(each_tier => Int(each_tier))) is none {
    expect tiers.size <= 3 * Set.of(tiers).size
  }
}
