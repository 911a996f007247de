// Works out where each lookup may end, without reading any file.
part of search

// A place where a lookup may end.
type Source = buffered(write: Size) | block(age: Size, Approach)
data Visit { index: Size, source: Source }

spec fn has_keys(batch: Batch) -> Bool {
  every key in batch.keys { key.start <= key.end <= batch.text.size }
}

// The buffer is newer than every run.
spec fn Visit.age(self, run_count: Int) -> Int {
  if @source is :block(age, _) { age } else { run_count }
}

spec fn reads_from(visits: [Visit], age: Int, index: Int) -> Bool {
  any visit in visits {
    visit.index == index and visit.source is :block(of, _) and of == age
  }
}

// The visits are in order of lookup and then newest first, and a lookup visits a run just if it
// gets past all of its section's loaded slices.
spec fn is_plan(visits: [Visit], depths: Depths, batch: Batch, runs: RunSet) -> Bool {
  are_in_range(visits, depths.key_count, 0, runs.members.size)
    and visits.sorted((a, b) => a.index < b.index)
    and are_newest_first(visits, runs.members.size)
    and every age in 0..runs.members.size {
      every index in 0..depths.key_count {
        reads_from(visits, age, index)
          == (depths.at(age, index) > slice_count(batch, runs, age, index))
      }
    }
}

// The lookups whose keys one section of a run covers.
data Group { section: Size, lookups: List<Size> }

// Returns the places that aren't ruled out, and leaves each run's groups in `groups`.
fn plan_visits(
  batch: Batch,
  hashes: [u64],
  buffer: WriteBuffer,
  runs: RunSet,
  edit depths: Depths,
  edit groups: [List<Group>],
) -> List<Visit> {
  proved require has_keys(batch) and hashes.size == batch.keys.size == depths.key_count
  proved require depths.depths.size == hashes.size * runs.members.size
    and every depth in depths.depths { depth == 0 }
  claim depths.key_count == hashes.size and is_plan(result, depths, batch, runs)
  claim every age in 0..runs.members.size {
    every index, key_hash in hashes {
      depths.at(age, index) == depth_in(runs, age, key_at(batch, index), key_hash)
    }
  }

  spec run_count = runs.members.size
  var visits = List<Visit>(), candidates = List<Size>.filled(hashes.size, 0)
  buffered = buffer.sift(hashes, edit candidates)
  for at, index in candidates[..buffered] {
    invariant are_in_range(visits, hashes.size, run_count, run_count)
      and are_newest_first(visits, run_count)
    invariant every visit in visits { candidates[..at].has(visit.index) }

    write_count = buffer.starts.size - batch.writes_after(index)
    if buffer.find(batch.keys[index].of(batch.text), hashes[index], write_count) is some(write) {
      visits.push(Visit { index, source: :buffered(write) })
    }
  }

  (in_every_run, others) = split_by_range(batch, runs)
  for age, member in reverse runs.members {
    invariant are_in_range(visits, hashes.size, age, run_count)
      and are_newest_first(visits, run_count)
    invariant depths.key_count == hashes.size and depths.depths.size == hashes.size * run_count
    invariant every older in 0..age {
      every index in 0..hashes.size { depths.at(older, index) == 0 }
    }

    invariant every newer in age..run_count {
      every index, key_hash in hashes {
        depths.at(newer, index) == depth_in(runs, newer, key_at(batch, index), key_hash)
          and reads_from(visits, newer, index)
            == (depths.at(newer, index) > slice_count(batch, runs, newer, index))
      }
    }

    list_covered(batch, member.run, in_every_run, others, edit candidates)
    groups[age] = group_by_section(batch, member.run.entries, candidates)
    passing = depths.sift_groups(age, groups[age], runs.pool.filters[age], hashes)
    add_visits(edit visits, batch, runs, age, passing)
  }

  spec unsorted = visits
  visits.sort_by_int(visit => visit.index)
  proof sorting_keeps_plan(unsorted, visits, run_count)
  visits
}

// Lists the lookups whose keys are in a run's range.
inline fn list_covered(
  batch: Batch,
  run: Run,
  in_every_run: [Size],
  others: [Size],
  edit covered: List<Size>,
) {
  proved require is_split(in_every_run, others, batch.keys.size)
  proved require every index in in_every_run { run.entries.covers(key_at(batch, index)) }
  claim are_distinct(covered)
  claim every index in 0..batch.keys.size {
    covered.has(index) == run.entries.covers(key_at(batch, index))
  }

  covered.clear()
  covered.extend(in_every_run)
  for at, index in others {
    invariant every listed: Size {
      covered.has(listed)
        == (in_every_run.has(listed)
          or (others[..at].has(listed) and run.entries.covers(key_at(batch, listed))))
    }

    if run.entries.spans(batch.keys[index].of(batch.text)) { covered.push(index) }
  }
}

fn group_by_section(batch: Batch, file: SortedFile, covered: [Size]) -> List<Group> {
  if file.sections.size == 1 { return [Group { section: 0, lookups: copy covered }] }
  var groups = List<Group>()
  by_section = covered.group_by(index => file.find_section(batch.keys[index].of(batch.text)))
  for section, lookups in take by_section { groups.push(Group { section, lookups }) }
  groups
}

inline fn add_visits(
  edit visits: List<Visit>,
  batch: Batch,
  runs: RunSet,
  age: Size,
  lookups: [Size],
) {
  proved require age < runs.members.size and are_distinct(lookups)
  proved require are_in_range(visits, batch.keys.size, age + 1, runs.members.size)
  proved require are_newest_first(visits, runs.members.size)
  claim are_in_range(visits, batch.keys.size, age, runs.members.size)
  claim are_newest_first(visits, runs.members.size)
  claim every other in 0..runs.members.size {
    every index in 0..batch.keys.size {
      reads_from(visits, other, index)
        == if other == age { lookups.has(index) } else { reads_from(old visits, other, index) }
    }
  }

  for at, index in lookups {
    invariant visits.size == old visits.size + at and visits[..old visits.size] == old visits
    invariant every done in 0..at {
      visits[old visits.size + done].index == lookups[done] < batch.keys.size
        and visits[old visits.size + done].source is :block(of, _)
        and of == age
    }

    approach = runs.members[age].run.entries.approach(batch.keys[index].of(batch.text))
    visits.push(Visit { index, source: :block(age, approach) })
  }
}

fn head_of(key: [u8]) -> u64 { Span { start: 0, end: key.size }.head(key, 0) }

// Returns the lookups whose keys are in every run's range, and the others. Where keys are
// scattered, nearly all are, and one test can tell that.
fn split_by_range(batch: Batch, runs: RunSet) -> (List<Size>, List<Size>) {
  proved require has_keys(batch)
  claim runs.members.is_empty() or is_split(result.0, result.1, batch.keys.size)
  claim every index in result.0 {
    every member in runs.members { member.run.entries.covers(key_at(batch, index)) }
  }

  var inside = List<Size>(), others = List<Size>()
  low = runs.members.max_by(member => member.run.entries.first_key[..])?.run.entries.first_key[..]
    else return ([], [])
  high = runs.members.min_by(member => member.run.entries.last_key[..])?.run.entries.last_key[..]
    else return ([], [])
  prove every member in runs.members {
    member.run.entries.first_key <= low and high <= member.run.entries.last_key
  }

  inside.reserve(batch.keys.size)
  (low_head, high_head) = (head_of(low), head_of(high))
  for index, span in batch.keys {
    invariant is_split(inside, others, index)

    proof entry.heads_sort(low, key_at(batch, index), 0)
    proof entry.heads_sort(key_at(batch, index), high, 0)
    if low_head < span.head(batch.text, 0) < high_head or low <= span.of(batch.text) <= high {
      inside.push(index)
    } else {
      others.push(index)
    }
  }

  (inside, others)
}
