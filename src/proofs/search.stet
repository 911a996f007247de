// The terms and lemmas that search.stet's proofs use.
part of search

spec fn are_distinct(indexes: [Size]) -> Bool {
  every later in 0..indexes.size {
    every earlier in 0..later { indexes[earlier] != indexes[later] }
  }
}

spec fn are_in_range(visits: [Visit], key_count: Int, oldest: Int, run_count: Int) -> Bool {
  every visit in visits {
    visit.index < key_count and if visit.source is :block(age, _) { oldest <= age < run_count }
  }
}

spec fn are_newest_first(visits: [Visit], run_count: Int) -> Bool {
  every later in 0..visits.size {
    every earlier in 0..later {
      if visits[earlier].index == visits[later].index {
        visits[earlier].age(run_count) > visits[later].age(run_count)
      }
    }
  }
}

// A lookup keeps its depth in each run that's newer than where it found its key. It wasted a read
// there just if that depth is past the loaded slices.
spec fn is_settled(
  visits: [Visit],
  planned: Depths,
  depths: Depths,
  batch: Batch,
  runs: RunSet,
  index: Int,
) -> Bool {
  every age in 0..runs.members.size {
    depths.at(age, index)
        == (if is_buffered(visits, index) or was_found_from(age, index) {
          0
        } else {
          planned.at(age, index)
        })
      and was_wasted(age, index) == (depths.at(age, index) > slice_count(batch, runs, age, index))
  }
}

// The lookup has made these of its visits, and hasn't found its key.
spec fn is_open(
  made: [Visit],
  planned: Depths,
  depths: Depths,
  run_count: Int,
  index: Int,
) -> Bool {
  not is_buffered(made, index) and not was_found_from(0, index) and every age in 0..run_count {
    depths.at(age, index) == planned.at(age, index)
      and was_wasted(age, index) == reads_from(made, age, index)
  }
}

proof fn sorting_keeps_plan(unsorted: [Visit], visits: [Visit], run_count: Int) {
  require keeps_ties(visits, unsorted, (a, b) => a.index < b.index)
  require are_newest_first(unsorted, run_count)
  claim are_newest_first(visits, run_count)
  claim every visit in visits { unsorted.has(visit) }
  claim every visit in unsorted { visits.has(visit) }
}

// The lookup of `visits[at]` has made its visits to all that's newer, and no others.
proof fn has_made_newer(visits: [Visit], at: Int, run_count: Int) {
  require 0 <= at < visits.size, visits.sorted((a, b) => a.index < b.index)
  require are_newest_first(visits, run_count), visits[at].age(run_count) <= run_count

  spec index = visits[at].index
  claim is_buffered(visits, index) == is_buffered(visits[..at + 1], index)
    or visits[at].source is :block(of, _) and of == run_count
  claim every age in 0..run_count {
    reads_from(visits[..at], age, index)
      == (age > visits[at].age(run_count) and reads_from(visits, age, index))
  }
}
