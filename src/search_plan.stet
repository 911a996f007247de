// Works out where each lookup may end, without reading any file.
part of search

// A place where a lookup may end.
type Source = buffered(write: Size) | block(age: Size, Approach)
data Visit { index: Size, source: Source }

spec fn has_keys(batch: Batch) -> Bool {
  every key in batch.keys { key.start <= key.end <= batch.text.size }
}

// The buffer is newer than every run.
spec fn Visit.age(self, run_count: Int) -> Int {
  if @source is :block(age, _) { age } else { run_count }
}

spec fn reads_from(visits: [Visit], age: Int, index: Int) -> Bool {
  any visit in visits {
    visit.index == index and visit.source is :block(of, _) and of == age
  }
}

// The visits are in order of lookup and then newest first, and a lookup visits a run just if it
// gets past all of its section's loaded slices.
spec fn is_plan(visits: [Visit], depths: Depths, batch: Batch, runs: RunSet) -> Bool {
  are_in_range(visits, depths.key_count, 0, runs.members.size)
    and visits.sorted((a, b) => a.index < b.index)
    and are_newest_first(visits, runs.members.size)
    and every age in 0..runs.members.size {
      every index in 0..depths.key_count {
        reads_from(visits, age, index)
          == (depths.at(age, index) > slice_count(batch, runs, age, index))
      }
    }
}

// Returns the places that aren't ruled out.
fn plan_visits(
  batch: Batch,
  hashes: [u64],
  buffer: WriteBuffer,
  runs: RunSet,
  edit depths: Depths,
  edit sections: [List<Size>],
) -> List<Visit> {
  proved require runs.is_assigned and sections.size == runs.members.size
  proved require every found in sections { found.is_empty() }
  proved require has_keys(batch) and hashes.size == batch.keys.size == depths.key_count
  proved require depths.depths.size == hashes.size * runs.members.size
    and every depth in depths.depths { depth == 0 }
  claim depths.key_count == hashes.size and is_plan(result, depths, batch, runs)
  claim every age in 0..runs.members.size {
    every index, key_hash in hashes {
      depths.at(age, index) == depth_in(runs, age, key_at(batch, index), key_hash)
        and section_at(sections, age, index) == section_for(runs, age, key_at(batch, index))
    }
  }

  spec run_count = runs.members.size
  var visits = List<Visit>(), candidates = List<Size>.filled(hashes.size, 0)
  buffered = buffer.sift(hashes, edit candidates)
  slot_hashes =
    candidates[..buffered].map(index => buffer.slot_hash(batch.keys[index].of(batch.text)))
  for at, index in candidates[..buffered] {
    invariant are_in_range(visits, hashes.size, run_count, run_count)
      and are_newest_first(visits, run_count)
    invariant every visit in visits { candidates[..at].has(visit.index) }

    write_count = buffer.starts.size - batch.writes_after(index)
    if buffer.find(batch.keys[index].of(batch.text), slot_hashes[at], write_count) is some(write) {
      visits.push(Visit { index, source: :buffered(write) })
    }
  }

  zones = batch.keys.map(key => runs.map.zone_of(key.of(batch.text)))
  for age, loaded in reverse runs.pool.filters {
    invariant are_in_range(visits, hashes.size, age, run_count)
      and are_newest_first(visits, run_count)
    invariant depths.key_count == hashes.size and depths.depths.size == hashes.size * run_count
    invariant every older in 0..age {
      every index in 0..hashes.size { depths.at(older, index) == 0 }
    }

    invariant every newer in age..run_count {
      every index, key_hash in hashes {
        depths.at(newer, index) == depth_in(runs, newer, key_at(batch, index), key_hash)
          and reads_from(visits, newer, index)
            == (depths.at(newer, index) > slice_count(batch, runs, newer, index))
      }
    }

    invariant every older in 0..age { sections[older].is_empty() }
    invariant every newer in age..run_count {
      every index in 0..hashes.size {
        section_at(sections, newer, index) == section_for(runs, newer, key_at(batch, index))
      }
    }

    prove every index in 0..hashes.size { runs.map.is_zone(key_at(batch, index), zones[index]) }
    prove runs.members[age].run.has_layout(runs.map.layouts[age])
    prove every index in 0..hashes.size {
      0 <= section_for(runs, age, key_at(batch, index)) < loaded.size
    }

    runs.map.list_covered(age, zones, edit candidates)
    prove every index in 0..hashes.size {
      candidates.has(index) == runs.members[age].run.entries.covers(key_at(batch, index))
    }

    if loaded.size == 1 {
      candidates.truncate(depths.sift(age, loaded[0], hashes, edit candidates))
    } else {
      sections[age] = runs.map.sections(age, zones)
      prove every index in 0..hashes.size {
        sections[age][index] == section_for(runs, age, key_at(batch, index))
      }

      depths.sift_apart(age, loaded, sections[age], hashes, edit candidates)
    }

    prove every index, key_hash in hashes {
      depths.at(age, index) == depth_in(runs, age, key_at(batch, index), key_hash)
        and candidates.has(index) == (depths.at(age, index) > slice_count(batch, runs, age, index))
    }

    add_visits(edit visits, batch, runs, age, candidates)
  }

  spec unsorted = visits
  visits.sort_by_int(visit => visit.index)
  proof sorting_keeps_plan(unsorted, visits, run_count)
  visits
}

inline fn add_visits(
  edit visits: List<Visit>,
  batch: Batch,
  runs: RunSet,
  age: Size,
  lookups: [Size],
) {
  proved require age < runs.members.size and are_distinct(lookups)
  proved require are_in_range(visits, batch.keys.size, age + 1, runs.members.size)
  proved require are_newest_first(visits, runs.members.size)
  claim are_in_range(visits, batch.keys.size, age, runs.members.size)
  claim are_newest_first(visits, runs.members.size)
  claim every other in 0..runs.members.size {
    every index in 0..batch.keys.size {
      reads_from(visits, other, index)
        == if other == age { lookups.has(index) } else { reads_from(old visits, other, index) }
    }
  }

  for at, index in lookups {
    invariant visits.size == old visits.size + at and visits[..old visits.size] == old visits
    invariant every done in 0..at {
      visits[old visits.size + done].index == lookups[done] < batch.keys.size
        and visits[old visits.size + done].source is :block(of, _)
        and of == age
    }

    approach = runs.members[age].run.entries.approach(batch.keys[index].of(batch.text))
    visits.push(Visit { index, source: :block(age, approach) })
  }
}
