// Keeps track of how far each lookup gets into each run's filter, which is what the meters count.
part of search

// For each run and each key, 0 if the lookup doesn't miss there, and otherwise one more than the
// number of slices that it gets past. Until its read is made, a lookup is taken to miss.
type Depths { key_count: Size, depths: List<u8> }

spec fn Depths.at(self, age: Int, index: Int) -> Int {
  @depths.get(age * @key_count + index) else 0
}

inline fn Depths.of_run(self, age: Size) -> edit [u8] { @depths.chunk(age, @key_count) }

// Sifts the candidates through a section's slices, and sets their depths in its run.
inline fn Depths.sift(
  edit self,
  age: Size,
  loaded: [filter.Slice],
  hashes: [u64],
  edit candidates: [Size],
) -> Size {
  proved require are_distinct(candidates)
  claim result <= candidates.size and are_distinct(candidates[..result])
  claim every index in candidates[..result] { index < hashes.size }
  claim @key_count == old @key_count == hashes.size and @depths.size == old @depths.size
  claim every index, key_hash in hashes {
    candidates[..result].has(index)
      == ((old candidates).has(index) and filter.slices_passed(loaded, key_hash) == loaded.size)
  }

  claim every index, key_hash in hashes {
    @at(age, index)
      == if (old candidates).has(index) {
        filter.slices_passed(loaded, key_hash) + 1
      } else {
        (old self).at(age, index)
      }
  }

  claim every other: Size {
    every index in 0..@key_count {
      other == age or @at(other, index) == (old self).at(other, index)
    }
  }

  filter.sift(loaded, hashes, edit candidates, edit @of_run(age))
}

// Sifts each group through its own section's slices, and returns the lookups that pass.
fn Depths.sift_groups(
  edit self,
  age: Size,
  groups: [Group],
  loaded: [List<filter.Slice>],
  hashes: [u64],
) -> List<Size> {
  var passing = List<Size>(), candidates = List<Size>()
  for group in groups {
    candidates.clear()
    candidates.extend(group.lookups)
    count = @sift(age, loaded[group.section], hashes, edit candidates)
    passing.extend(candidates[..count])
  }

  passing
}

// The lookup has found its key, so it reaches none of the first `run_count` runs.
fn Depths.clear(edit self, index: Size, run_count: Size) {
  claim @key_count == old @key_count
  claim every age: Size {
    every other in 0..@key_count {
      @at(age, other)
        == if other == index and age < run_count { 0 } else { (old self).at(age, other) }
    }
  }

  for age in 0..run_count { @of_run(age)[index] = 0 }
}

simd fn count_passed(depths: [u8], loaded: Size) -> Passed {
  claim every count in 0..=loaded { result[count] == depths.count(depth => depth > count) }

  var passed: Passed = [0; slices_per_filter + 1]
  for count in 0..=loaded { passed[count] = depths.count(depth => depth > u8(count)) }
  passed
}

// Counts the first lookups' misses in each section of a run.
fn Depths.misses(
  self,
  age: Size,
  groups: [Group],
  answered: Size,
  loaded: [List<filter.Slice>],
) -> List<Misses> {
  depths = @of_run(age)[..answered]
  groups.map(group => {
    reached = group.lookups.map(index => depths.get(index) else 0)
    Misses { section: group.section, passed: count_passed(reached, loaded[group.section].size) }
  })
}
