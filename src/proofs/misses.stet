// Why counting misses by depth gives those that got past each number of slices.
part of misses

proof fn adding_counts(before: ByDepth, after: ByDepth, depth: Int, more: Int) {
  require 0 <= depth < slices_per_filter + 2
  require every other in 0..slices_per_filter + 2 {
    after[other] == before[other] + if other == depth { more } else { 0 }
  }

  claim every count in 0..=slices_per_filter {
    passed_in(after, count) == passed_in(before, count) + if depth > count { more } else { 0 }
  } by {
    sum_differs_at(
      range_list(0, slices_per_filter + 2),
      depth,
      other => if other > count { after[other] } else { 0 },
      other => if other > count { before[other] } else { 0 },
    )
  }
}

proof fn counts_by_depth(depths: [u8], count: Int, depth: Int) {
  claim depths.count(other => count < other < depth + 1)
    == depths.count(other => count < other < depth)
      + if depth > count { depths.count(other => other == depth) } else { 0 }
}

proof fn all_in_first(depths: [u8], sections: [Size], section: Int, count: Int, end: Int) {
  require sections.size == 0, every depth in depths { depth < end }
  claim passed_among(depths, sections, section, count)
    == if section == 0 { depths.count(other => count < other < end) } else { 0 }
}
