// Decides which runs to merge.
//
// Only runs that are neighbors in age are merged, so the newest run that has a key always has its
// latest value, and entries need no sequence numbers.

pub const runs_per_merge = 4

// Tier 0 is for runs of under 2 write buffers, tier 1 for under 8, tier 2 for under 32, and so on.
// That puts the usual sizes of 1, 4 and 16 buffers in the middle of their tiers.
pub fn tier(data_size: Size, buffer_size: Size) -> Int {
  require buffer_size > 0

  var count = 0, left = data_size / (2 * buffer_size)
  while left > 0 {
    count += 1
    left /= runs_per_merge
  }

  count
}

// No run of 16K or more is rewritten for the sake of one that's a quarter of its size or less.
pub proof fn tiers_are_narrow(older: Size, newer: Size, buffer_size: Size) {
  require buffer_size > 0
  claim if tier(older, buffer_size) <= tier(newer, buffer_size) {
    older < 16 << 10 or older < 4 * newer
  }
}

// Given each run's tier, oldest first, returns the oldest of `runs_per_merge` runs to merge.
//
// A run that's older than a larger one is merged as if it were in that one's tier. Otherwise small
// runs could be stranded between large ones, and keep those apart as well.
pub fn next_merge(tiers: [Int]) -> Size? {
  // An older run is never rewritten for the sake of runs in a lower tier.
  claim if result is some(first) {
    first + runs_per_merge <= tiers.size
      and every i in first..first + runs_per_merge { tiers[i] <= tiers[first + runs_per_merge - 1] }
  }

  var newest = tiers.size - 1
  for at in reverse 0..tiers.size {
    if tiers[at] > tiers[newest] { newest = at }
    if newest - at + 1 == runs_per_merge { return at }
  }

  none
}

expect [0, 199, 200, 799, 800, 3200].map(size => tier(size, 100)) == [0, 0, 1, 1, 2, 3]
expect next_merge([1, 0, 0, 0]) is none
expect next_merge([2, 0, 0, 0, 0]) == 1
expect next_merge([1, 1, 1, 1, 0]) == 0
expect next_merge([1, 0, 0, 1, 0]) == 0

type SmallTier = Int where 0 <= it < 4

test "when nothing is due, there are at most three runs for each tier" (tiers: List<SmallTier>) {
  if next_merge(tiers.map(each_tier => Int(each_tier))) is none {
    expect tiers.size <= 3 * Set.of(tiers).size
  }
}
