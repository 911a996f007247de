// Keeps track of how far each lookup gets into each run's filter, which is what the meters count.
part of search

// For each run and each key, 0 if the lookup doesn't miss there, and otherwise one more than the
// number of slices that it gets past. Until its read is made, a lookup is taken to miss.
pub type Depths { key_count: Size, depths: List<u8> }

spec fn Depths.at(self, age: Int, index: Int) -> Int {
  @depths.get(age * @key_count + index) else 0
}

inline fn Depths.of_run(self, age: Size) -> edit [u8] { @depths.chunk(age, @key_count) }

// Sifts the candidates through a section's slices, and sets their depths in its run.
inline fn Depths.sift(
  edit self,
  age: Size,
  loaded: [filter.Slice],
  hashes: [u64],
  edit candidates: [Size],
) -> Size {
  proved require are_distinct(candidates)
  claim result <= candidates.size and are_distinct(candidates[..result])
  claim every index in candidates[..result] { index < hashes.size }
  claim @key_count == old @key_count == hashes.size and @depths.size == old @depths.size
  claim every index, key_hash in hashes {
    candidates[..result].has(index)
      == ((old candidates).has(index) and filter.slices_passed(loaded, key_hash) == loaded.size)
  }

  claim every index, key_hash in hashes {
    @at(age, index)
      == if (old candidates).has(index) {
        filter.slices_passed(loaded, key_hash) + 1
      } else {
        (old self).at(age, index)
      }
  }

  claim every other: Size {
    every index in 0..@key_count {
      other == age or @at(other, index) == (old self).at(other, index)
    }
  }

  filter.sift(loaded, hashes, edit candidates, edit @of_run(age))
}

// The same for a run of several sections. It keeps just the candidates that pass.
inline fn Depths.sift_apart(
  edit self,
  age: Size,
  loaded: [List<filter.Slice>],
  sections: [Size],
  hashes: [u64],
  edit candidates: List<Size>,
) {
  proved require are_distinct(candidates) and sections.size == hashes.size == @key_count
  proved require every index in candidates { index < hashes.size and sections[index] < loaded.size }
  claim are_distinct(candidates)
  claim @key_count == old @key_count and @depths.size == old @depths.size
  claim every index: Size {
    candidates.has(index)
      == ((old candidates).has(index) and @at(age, index) > loaded[sections[index]].size)
  }

  claim every index in 0..hashes.size {
    @at(age, index)
      == if (old candidates).has(index) {
        filter.depth_of(loaded, sections, hashes, index)
      } else {
        (old self).at(age, index)
      }
  }

  claim every other: Size {
    every index in 0..@key_count {
      other == age or @at(other, index) == (old self).at(other, index)
    }
  }

  edit depths = @of_run(age)
  filter.sift_apart(loaded, sections, hashes, candidates, edit depths)
  candidates.retain(index => depths[index] > loaded[sections[index]].size)
}

// The lookup has found its key, so it reaches none of the first `run_count` runs.
fn Depths.clear(edit self, index: Size, run_count: Size) {
  claim @key_count == old @key_count
  claim every age: Size {
    every other in 0..@key_count {
      @at(age, other)
        == if other == index and age < run_count { 0 } else { (old self).at(age, other) }
    }
  }

  for age in 0..run_count { @of_run(age)[index] = 0 }
}

spec fn section_at(sections: [List<Size>], age: Int, index: Int) -> Int {
  sections.get(age)?.get(index) else 0
}

// Adds the lookups that were answered to `counted`.
pub fn Outcome.count_into(self, edit counted: Misses) {
  // Each miss is counted once, in the section that the search found for it.
  claim counted.lookups == old counted.lookups + @answered
  claim every age, by_depth in old counted.by_depth {
    every section, before in by_depth {
      every count in 0..=slices_per_filter {
        misses.passed_in(counted.by_depth[age][section], count)
          == misses.passed_in(before, count) + range_list(0, @answered).count(index => {
            section_at(@sections, age, index) == section and @depths.at(age, index) > count
          })
      }
    }
  }

  counted.lookups += @answered
  for age, edit by_depth in counted.by_depth {
    misses.add(edit by_depth, @depths.of_run(age)[..@answered], @sections[age])
  }
}
