// Looks up many keys on one core, and changes nothing, so that all cores can do so at once.
//
// It goes in stages, each for all of the keys, so that their cache misses overlap: it hashes them,
// sifts them through each run's slices, finds their blocks, and only then reads, in their order.
part proofs/search

import io
import ./batch { Batch }
import ./block_index { Approach }
import ./checked { Damaged }
import ./entry { Place, Span }
import ./filter { slices_per_filter }
import ./meter { Passed }
import ./run { Run }
import ./run_set { RunSet }
import ./write_buffer { WriteBuffer }

// A search stops early once its answers are this large, since values may be of any size.
const max_output = 256 << 10

pub type Failure = damaged(Damaged) | unreadable(io.Error)

// `output` has the answers to the first `answered` lookups, and `passed` has their misses in each
// run. If there's a failure, the next lookup met it.
pub data Outcome { answered: Size, output: List<u8>, passed: List<Passed>, failure: Failure? }

// For each run and each key, 0 if the lookup doesn't miss there, and otherwise one more than the
// number of slices that it gets past. Until its read is made, a lookup is taken to miss.
type Depths { key_count: Size, depths: List<u8> }

spec fn Depths.at(self, age: Int, index: Int) -> Int {
  @depths.get(age * @key_count + index) else 0
}

inline fn Depths.of_run(self, age: Size) -> edit [u8] { @depths.chunk(age, @key_count) }

// The lookup has found its key, so it reaches none of the first `run_count` runs.
fn Depths.clear(edit self, index: Size, run_count: Size) {
  claim @key_count == old @key_count
  claim every age: Size {
    every other in 0..@key_count {
      @at(age, other)
        == if other == index and age < run_count { 0 } else { (old self).at(age, other) }
    }
  }

  for age in 0..run_count { @of_run(age)[index] = 0 }
}

simd fn count_passed(depths: [u8], loaded: Size) -> Passed {
  claim every count in 0..=loaded { result[count] == depths.count(depth => depth > count) }

  var passed: Passed = [0; slices_per_filter + 1]
  for count in 0..=loaded { passed[count] = depths.count(depth => depth > u8(count)) }
  passed
}

// Counts the first lookups' misses in each run.
inline fn Depths.passed(self, answered: Size, filters: [List<filter.Slice>]) -> List<Passed> {
  proved require every loaded in filters { loaded.size <= slices_per_filter }
  claim result.size == filters.size and every age, loaded in filters {
    every count in 0..=loaded.size {
      result[age][count] == range_list(0, answered).count(index => @at(age, index) > count)
    }
  }

  var passed = List<Passed>()
  for age, loaded in filters {
    invariant passed.size == age and every done in 0..age {
      every count in 0..=filters[done].size {
        passed[done][count] == range_list(0, answered).count(index => @at(done, index) > count)
      }
    }

    passed.push(count_passed(@of_run(age)[..answered], loaded.size))
  }

  passed
}

// A place where a lookup may end.
type Source = buffered(write: Size) | block(age: Size, Approach)
data Visit { index: Size, source: Source }

// `present` adds an answer to the output. The buffer ends with the batch's writes, and is indexed.
pub fn search(
  batch: Batch,
  buffer: WriteBuffer,
  runs: RunSet,
  present: fn(edit List<u8>, [u8]?),
) -> Outcome {
  proved require runs.is_assigned
  claim never uses files except [read_block, present]
  claim result.passed.size == runs.members.size

  // A lookup wastes a read in each run that it reaches and that doesn't rule its key out, and in no
  // other. So it never skips a run that may hold its key.
  claim any plan_visits returned visits {
    every age, loaded in runs.pool.filters {
      every index in 0..result.answered {
        was_wasted(age, index) == (miss_depth(visits, batch, runs, age, index) > loaded.size)
      }
    }
  }

  // What the forecasts are made from: the misses in each run that got past each number of slices.
  claim any plan_visits returned visits {
    every age, loaded in runs.pool.filters {
      every count in 0..=loaded.size {
        result.passed[age][count] == range_list(0, result.answered)
          .count(index => miss_depth(visits, batch, runs, age, index) > count)
      }
    }
  }

  // Every fruitless read is counted against the run that it was made in, and no other read is.
  claim every age, loaded in runs.pool.filters {
    result.passed[age][loaded.size]
      == range_list(0, result.answered).count(index => was_wasted(age, index))
  }

  claim if result.failure is none {
    every read_block(_, index) returned _ { index < result.answered }
  }

  claim before read_block(age, index) {
    not was_wasted(age, index) and not was_found_from(0, index)
  }

  hashes = filter.hash_all(batch.text, batch.keys)
  var depths = Depths {
    key_count: hashes.size,
    depths: List.filled(hashes.size * runs.members.size, u8(0)),
  }

  visits = plan_visits(batch, hashes, buffer, runs, edit depths)
  var outcome = Outcome { answered: 0, output: [], passed: [], failure: none }
  outcome.output.reserve(16 * hashes.size)
  answer(batch, visits, buffer, runs, edit depths, edit outcome, present) catch failure {
    outcome.failure = match failure {
      Damaged(damaged) => :damaged(damaged)
      io.Error(e) => :unreadable(e)
    }
  }

  prove every age in 0..runs.members.size {
    every index in 0..outcome.answered {
      depths.at(age, index) == miss_depth(visits, batch, runs, age, index)
    }
  }

  outcome.passed = depths.passed(outcome.answered, runs.pool.filters)
  prove every age, loaded in runs.pool.filters {
    outcome.passed[age][loaded.size]
      == range_list(0, outcome.answered).count(index => was_wasted(age, index))
  } by {
    count_same(
      range_list(0, outcome.answered),
      index => depths.at(age, index) > loaded.size,
      index => was_wasted(age, index),
    )
  }

  prove every age, loaded in runs.pool.filters {
    every count in 0..=loaded.size {
      outcome.passed[age][count] == range_list(0, outcome.answered)
        .count(index => miss_depth(visits, batch, runs, age, index) > count)
    }
  } by {
    count_same(
      range_list(0, outcome.answered),
      index => depths.at(age, index) > count,
      index => miss_depth(visits, batch, runs, age, index) > count,
    )
  }

  outcome
}

// A lookup's depth in a run, which is 0 if it found its key there or in something newer.
spec fn miss_depth(visits: [Visit], batch: Batch, runs: RunSet, age: Int, index: Int) -> Int {
  key = key_at(batch, index)
  if is_buffered(visits, index) or was_found_from(age, index) {
    0
  } else {
    depth_in(runs, age, key, filter.hash(key))
  }
}

spec fn has_keys(batch: Batch) -> Bool {
  every key in batch.keys { key.start <= key.end <= batch.text.size }
}

spec fn key_at(batch: Batch, index: Int) -> [u8] {
  batch.keys.get(index)?.bytes(batch.text) else []
}

// The depth of a lookup that reaches this run and misses.
spec fn depth_in(runs: RunSet, age: Int, key: [u8], key_hash: u64) -> Int {
  if not (0 <= age < runs.members.size and runs.members[age].run.entries.covers(key)) { return 0 }
  filter.slices_passed(runs.pool.filters[age], key_hash) + 1
}

// The buffer is newer than every run.
spec fn Visit.age(self, run_count: Int) -> Int {
  if @source is :block(age, _) { age } else { run_count }
}

spec fn reads_from(visits: [Visit], age: Int, index: Int) -> Bool {
  any visit in visits {
    visit.index == index and visit.source is :block(of, _) and of == age
  }
}

// The visits are in order of lookup and then newest first, and a lookup visits a run just if it
// gets past all of its loaded slices.
spec fn is_plan(visits: [Visit], depths: Depths, filters: [List<filter.Slice>]) -> Bool {
  are_in_range(visits, depths.key_count, 0, filters.size)
    and visits.sorted((a, b) => a.index < b.index)
    and are_newest_first(visits, filters.size)
    and every age, loaded in filters {
      every index in 0..depths.key_count {
        reads_from(visits, age, index) == (depths.at(age, index) > loaded.size)
      }
    }
}

// Returns the places that aren't ruled out.
fn plan_visits(
  batch: Batch,
  hashes: [u64],
  buffer: WriteBuffer,
  runs: RunSet,
  edit depths: Depths,
) -> List<Visit> {
  proved require has_keys(batch) and hashes.size == batch.keys.size == depths.key_count
  proved require depths.depths.size == hashes.size * runs.members.size
    and every depth in depths.depths { depth == 0 }
  claim depths.key_count == hashes.size and is_plan(result, depths, runs.pool.filters)
  claim every age in 0..runs.members.size {
    every index, key_hash in hashes {
      depths.at(age, index) == depth_in(runs, age, key_at(batch, index), key_hash)
    }
  }

  spec run_count = runs.members.size
  var visits = List<Visit>(), candidates = List<Size>.filled(hashes.size, 0)
  buffered = buffer.sift(hashes, edit candidates)
  for at, index in candidates[..buffered] {
    invariant are_in_range(visits, hashes.size, run_count, run_count)
      and are_newest_first(visits, run_count)
    invariant every visit in visits { candidates[..at].has(visit.index) }

    write_count = buffer.starts.size - batch.writes_after(index)
    if buffer.find(batch.keys[index].of(batch.text), hashes[index], write_count) is some(write) {
      visits.push(Visit { index, source: :buffered(write) })
    }
  }

  (in_every_run, others) = split_by_range(batch, runs)
  for age, member in reverse runs.members {
    invariant are_in_range(visits, hashes.size, age, run_count)
      and are_newest_first(visits, run_count)
    invariant depths.key_count == hashes.size and depths.depths.size == hashes.size * run_count
    invariant every older in 0..age {
      every index in 0..hashes.size { depths.at(older, index) == 0 }
    }

    invariant every newer in age..run_count {
      every index, key_hash in hashes {
        depths.at(newer, index) == depth_in(runs, newer, key_at(batch, index), key_hash)
          and reads_from(visits, newer, index)
            == (depths.at(newer, index) > runs.pool.filters[newer].size)
      }
    }

    list_covered(batch, member.run, in_every_run, others, edit candidates)
    count = depths.sift(age, runs.slices(age), hashes, edit candidates)
    add_visits(edit visits, batch, runs, age, candidates[..count])
  }

  spec unsorted = visits
  visits.sort_by_int(visit => visit.index)
  proof sorting_keeps_plan(unsorted, visits, run_count)
  visits
}

// Sifts the candidates through a run's slices, and sets their depths in that run.
inline fn Depths.sift(
  edit self,
  age: Size,
  loaded: [filter.Slice],
  hashes: [u64],
  edit candidates: [Size],
) -> Size {
  proved require are_distinct(candidates)
  claim result <= candidates.size and are_distinct(candidates[..result])
  claim every index in candidates[..result] { index < hashes.size }
  claim @key_count == old @key_count == hashes.size and @depths.size == old @depths.size
  claim every index, key_hash in hashes {
    candidates[..result].has(index)
      == ((old candidates).has(index) and filter.slices_passed(loaded, key_hash) == loaded.size)
  }

  claim every index, key_hash in hashes {
    @at(age, index)
      == if (old candidates).has(index) {
        filter.slices_passed(loaded, key_hash) + 1
      } else {
        (old self).at(age, index)
      }
  }

  claim every other: Size {
    every index in 0..@key_count {
      other == age or @at(other, index) == (old self).at(other, index)
    }
  }

  filter.sift(loaded, hashes, edit candidates, edit @of_run(age))
}

// Lists the lookups whose keys are in a run's range.
inline fn list_covered(
  batch: Batch,
  run: Run,
  in_every_run: [Size],
  others: [Size],
  edit covered: List<Size>,
) {
  proved require is_split(in_every_run, others, batch.keys.size)
  proved require every index in in_every_run { run.entries.covers(key_at(batch, index)) }
  claim are_distinct(covered)
  claim every index in 0..batch.keys.size {
    covered.has(index) == run.entries.covers(key_at(batch, index))
  }

  covered.clear()
  covered.extend(in_every_run)
  for at, index in others {
    invariant every listed: Size {
      covered.has(listed)
        == (in_every_run.has(listed)
          or (others[..at].has(listed) and run.entries.covers(key_at(batch, listed))))
    }

    if run.entries.spans(batch.keys[index].of(batch.text)) { covered.push(index) }
  }
}

inline fn add_visits(
  edit visits: List<Visit>,
  batch: Batch,
  runs: RunSet,
  age: Size,
  lookups: [Size],
) {
  proved require age < runs.members.size and are_distinct(lookups)
  proved require are_in_range(visits, batch.keys.size, age + 1, runs.members.size)
  proved require are_newest_first(visits, runs.members.size)
  claim are_in_range(visits, batch.keys.size, age, runs.members.size)
  claim are_newest_first(visits, runs.members.size)
  claim every other in 0..runs.members.size {
    every index in 0..batch.keys.size {
      reads_from(visits, other, index)
        == if other == age { lookups.has(index) } else { reads_from(old visits, other, index) }
    }
  }

  for at, index in lookups {
    invariant visits.size == old visits.size + at and visits[..old visits.size] == old visits
    invariant every done in 0..at {
      visits[old visits.size + done].index == lookups[done] < batch.keys.size
        and visits[old visits.size + done].source is :block(of, _)
        and of == age
    }

    approach = runs.members[age].run.entries.approach(batch.keys[index].of(batch.text))
    visits.push(Visit { index, source: :block(age, approach) })
  }
}

fn head_of(key: [u8]) -> u64 { Span { start: 0, end: key.size }.head(key, 0) }

// Returns the lookups whose keys are in every run's range, and the others. Where keys are
// scattered, nearly all are, and one test can tell that.
fn split_by_range(batch: Batch, runs: RunSet) -> (List<Size>, List<Size>) {
  proved require has_keys(batch)
  claim runs.members.is_empty() or is_split(result.0, result.1, batch.keys.size)
  claim every index in result.0 {
    every member in runs.members { member.run.entries.covers(key_at(batch, index)) }
  }

  var inside = List<Size>(), others = List<Size>()
  low = runs.members.max_by(member => member.run.entries.first_key[..])?.run.entries.first_key[..]
    else return ([], [])
  high = runs.members.min_by(member => member.run.entries.last_key[..])?.run.entries.last_key[..]
    else return ([], [])
  prove every member in runs.members {
    member.run.entries.first_key <= low and high <= member.run.entries.last_key
  }

  inside.reserve(batch.keys.size)
  (low_head, high_head) = (head_of(low), head_of(high))
  for index, span in batch.keys {
    invariant is_split(inside, others, index)

    proof entry.heads_sort(low, key_at(batch, index), 0)
    proof entry.heads_sort(key_at(batch, index), high, 0)
    if low_head < span.head(batch.text, 0) < high_head or low <= span.of(batch.text) <= high {
      inside.push(index)
    } else {
      others.push(index)
    }
  }

  (inside, others)
}

// This is the only read that a lookup makes.
inline fn read_block(
  age: Size,
  index: Size,
  batch: Batch,
  runs: RunSet,
  approach: Approach,
  edit block: List<u8>,
) -> Place? {
  runs.members[age].run.entries.find(batch.keys[index].of(batch.text), approach, edit block)
}

// Finding a deletion isn't a waste, since it ends the lookup.
spec fn was_wasted(age: Int, index: Int) -> Bool {
  any read_block(of, lookup) returned none { of == age and lookup == index }
}

// The lookup found its key in this run or a newer one.
spec fn was_found_from(age: Int, index: Int) -> Bool {
  any read_block(of, lookup) returned some(_) { of >= age and lookup == index }
}

spec fn is_buffered(visits: [Visit], index: Int) -> Bool {
  any visit in visits { visit.index == index and visit.source is :buffered(_) }
}

// A lookup keeps its depth in each run that's newer than where it found its key. It wasted a read
// there just if that depth is past the loaded slices.
spec fn is_settled(
  visits: [Visit],
  planned: Depths,
  depths: Depths,
  filters: [List<filter.Slice>],
  index: Int,
) -> Bool {
  every age, loaded in filters {
    depths.at(age, index)
        == (if is_buffered(visits, index) or was_found_from(age, index) {
          0
        } else {
          planned.at(age, index)
        })
      and was_wasted(age, index) == (depths.at(age, index) > loaded.size)
  }
}

// The lookup has made these of its visits, and hasn't found its key.
spec fn is_open(
  made: [Visit],
  planned: Depths,
  depths: Depths,
  run_count: Int,
  index: Int,
) -> Bool {
  not is_buffered(made, index) and not was_found_from(0, index) and every age in 0..run_count {
    depths.at(age, index) == planned.at(age, index)
      and was_wasted(age, index) == reads_from(made, age, index)
  }
}

fn answer(
  batch: Batch,
  visits: [Visit],
  buffer: WriteBuffer,
  runs: RunSet,
  edit depths: Depths,
  edit outcome: Outcome,
  present: fn(edit List<u8>, [u8]?),
) {
  proved require is_plan(visits, depths, runs.pool.filters) and depths.key_count == batch.keys.size
  proved require outcome.answered == 0
  claim depths.key_count == batch.keys.size and outcome.answered <= batch.keys.size
  claim every index in 0..outcome.answered {
    is_settled(visits, old depths, depths, runs.pool.filters, index)
  }

  claim before read_block(age, index) {
    not was_wasted(age, index) and not was_found_from(0, index)
  }

  claim outcome.failure == old outcome.failure
  claim if succeeds {
    every read_block(_, index) returned _ { index < outcome.answered }
  }

  var block = List<u8>()
  for at, visit in visits {
    invariant depths.key_count == batch.keys.size and outcome.answered <= batch.keys.size
    invariant every made in visits[..at] { made.index <= outcome.answered }
    invariant every read_block(age, index) returned _ {
      age < runs.members.size and reads_from(visits[..at], age, index)
    }

    invariant every index in 0..outcome.answered {
      is_settled(visits, old depths, depths, runs.pool.filters, index)
    }

    invariant every index in outcome.answered..batch.keys.size {
      is_open(visits[..at], old depths, depths, runs.members.size, index)
    }

    if visit.index < outcome.answered { continue }
    for _ in outcome.answered..visit.index { present(edit outcome.output, none) }
    prove every index in outcome.answered..visit.index {
      is_settled(visits, old depths, depths, runs.pool.filters, index)
    }

    outcome.answered = visit.index
    proof has_made_newer(visits, at, runs.members.size)

    match visit.source {
      :buffered(write) => {
        present(edit outcome.output, buffer.place(write).value(buffer.entries))
        depths.clear(visit.index, runs.members.size)
      }
      :block(age, approach) => {
        place = read_block(age, visit.index, batch, runs, approach, edit block) else continue
        present(edit outcome.output, place.value(block))
        depths.clear(visit.index, age + 1)
      }
    }

    prove is_settled(visits, old depths, depths, runs.pool.filters, visit.index)
    outcome.answered += 1
    if outcome.output.size >= max_output { return }
  }

  for _ in outcome.answered..batch.keys.size { present(edit outcome.output, none) }
  outcome.answered = batch.keys.size
}
