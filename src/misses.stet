// Adds up many searches' misses by section, so that the meters can be told of them all at once.
// Telling every section's meter takes about as long as a search does.
part proofs/misses

import ./filter { slices_per_filter }
import ./meter { Passed }

// How many lookups had each depth in a section. A lookup's depth is 0 if it didn't miss there, and
// otherwise one more than the number of slices that it got past.
pub type ByDepth = [Size; slices_per_filter + 2]

// `by_depth` is by run, oldest first, and then by section.
pub data Misses { lookups: Size, by_depth: List<List<ByDepth>> }

// The misses that got past this many slices.
pub spec fn passed_in(by_depth: ByDepth, count: Int) -> Int {
  range_list(0, slices_per_filter + 2).sum(depth => if depth > count { by_depth[depth] } else { 0 })
}

spec fn has_passed(depths: [u8], sections: [Size], index: Int, section: Int, count: Int) -> Bool {
  (sections.get(index) else 0) == section and (depths.get(index) else 0) > count
}

// The same, of the lookups that were in one section.
pub spec fn passed_among(depths: [u8], sections: [Size], section: Int, count: Int) -> Int {
  range_list(0, depths.size).count(index => has_passed(depths, sections, index, section, count))
}

// Adds some lookups to a run's counts. If it has only one section, `sections` may be empty.
pub simd fn add(edit by_depth: [ByDepth], depths: [u8], sections: [Size]) {
  claim every section, before in old by_depth {
    every count in 0..=slices_per_filter {
      passed_in(by_depth[section], count)
        == passed_in(before, count) + passed_among(depths, sections, section, count)
    }
  }

  if sections.is_empty() {
    deepest = Int(depths.max() else 0)
    for depth in 0..deepest + 1 {
      invariant every section, before in old by_depth {
        every count in 0..=slices_per_filter {
          passed_in(by_depth[section], count)
            == passed_in(before, count)
              + if section == 0 { depths.count(other => count < other < depth) } else { 0 }
        }
      }

      more = depths.count(other => other == u8(depth))
      spec had = by_depth
      by_depth[0][depth] += more
      proof adding_counts(had[0], by_depth[0], depth, more)
      prove every count in 0..=slices_per_filter {
        depths.count(other => count < other < depth + 1)
          == depths.count(other => count < other < depth) + if depth > count { more } else { 0 }
      } by {
        counts_by_depth(depths, count, depth)
      }
    }

    prove every section in 0..by_depth.size {
      every count in 0..=slices_per_filter {
        passed_among(depths, sections, section, count)
          == if section == 0 { depths.count(other => count < other < deepest + 1) } else { 0 }
      }
    } by {
      all_in_first(depths, sections, section, count, deepest + 1)
    }
  } else {
    for index, depth in depths {
      invariant every section, before in old by_depth {
        every count in 0..=slices_per_filter {
          passed_in(by_depth[section], count)
            == passed_in(before, count) + range_list(0, index)
              .count(done => has_passed(depths, sections, done, section, count))
        }
      }

      spec had = by_depth
      by_depth[sections[index]][depth] += 1
      proof adding_counts(had[sections[index]], by_depth[sections[index]], depth, 1)
    }
  }
}

pub fn passed(by_depth: ByDepth) -> Passed {
  claim every count in 0..=slices_per_filter {
    result[count] == passed_in(by_depth, count) and result[count] <= result[0]
  }

  var passed: Passed = [0; slices_per_filter + 1], deeper: Size = 0
  for count in reverse 0..slices_per_filter + 1 {
    deeper += by_depth[count + 1]
    passed[count] = deeper
  }

  passed
}

type Depth = u8 where it <= slices_per_filter + 1

test "each miss is counted in its section, for every number of slices that it got past" (
  lookups: List<(Depth, Bool)>,
) {
  has_two = each(false, true)
  sections: List<Size> = if has_two { lookups.map(lookup => Size(Int(lookup.1))) } else { [] }
  var by_depth = List<ByDepth>.filled(2, [0; slices_per_filter + 2])
  for _ in 0..2 {
    add(edit by_depth, lookups.map(lookup => u8(lookup.0)), sections)
  }

  for section, counts in by_depth {
    for count, total in passed(counts) {
      expect total
        == 2 * lookups.count(lookup => Int(has_two and lookup.1) == section and lookup.0 > count)
    }
  }
}
