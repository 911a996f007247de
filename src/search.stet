// Looks up many keys on one core, and changes nothing, so that all cores can do so at once.
//
// It goes in stages, each for all of the keys, so that their cache misses overlap: it hashes them,
// sifts them through each run's slices, finds their blocks, and only then reads, in their order.
import io
import ./batch { Batch }
import ./block_index { Approach }
import ./checked { Damaged }
import ./entry { Span }
import ./filter { slices_per_filter }
import ./meter { Passed }
import ./run_set { RunSet }
import ./write_buffer { WriteBuffer }

// A search stops early once its answers are this large, since values may be of any size.
const max_output = 256 << 10

pub type Failure = damaged(Damaged) | unreadable(io.Error)

// `output` has the answers to the first `answered` lookups, and `passed` has their misses in each
// run. If there's a failure, the next lookup met it.
pub data Outcome { answered: Size, output: List<u8>, passed: List<Passed>, failure: Failure? }

// For each run and each key, 0 if the lookup doesn't miss there, and otherwise one more than the
// number of slices that it gets past. Until its read is made, a lookup is taken to miss.
type Depths { key_count: Size, depths: List<u8> }

inline fn Depths.of_run(self, age: Size) -> edit [u8] { @depths.chunk(age, @key_count) }

// The lookup has found its key, so it reaches none of the first `run_count` runs.
fn Depths.clear(edit self, index: Size, run_count: Size) {
  for age in 0..run_count { @of_run(age)[index] = 0 }
}

simd fn count_passed(depths: [u8], loaded: Size) -> Passed {
  var passed: Passed = [0; slices_per_filter + 1]
  for count in 0..=loaded { passed[count] = depths.count(depth => depth > u8(count)) }
  passed
}

// A place where a lookup may end.
type Source = buffered(write: Size) | block(age: Size, Approach)
data Visit { index: Size, source: Source }

// `present` adds an answer to the output. The buffer ends with the batch's writes, and is indexed.
pub fn search(
  batch: Batch,
  buffer: WriteBuffer,
  runs: RunSet,
  present: fn(edit List<u8>, [u8]?),
) -> Outcome {
  proved require runs.is_assigned

  hashes = filter.hash_all(batch.text, batch.keys)
  var depths = Depths {
    key_count: hashes.size,
    depths: List.filled(hashes.size * runs.members.size, u8(0)),
  }

  visits = plan_visits(batch, hashes, buffer, runs, edit depths)
  var outcome = Outcome { answered: 0, output: [], passed: [], failure: none }
  outcome.output.reserve(16 * hashes.size)
  answer(batch, visits, buffer, runs, edit depths, edit outcome, present) catch failure {
    outcome.failure = match failure {
      Damaged(damaged) => :damaged(damaged)
      io.Error(e) => :unreadable(e)
    }
  }

  for age in 0..runs.members.size {
    outcome.passed.push(count_passed(depths.of_run(age)[..outcome.answered], runs.slices(age).size))
  }

  outcome
}

// Returns the places that aren't ruled out, in order of lookup and then newest first.
fn plan_visits(
  batch: Batch,
  hashes: [u64],
  buffer: WriteBuffer,
  runs: RunSet,
  edit depths: Depths,
) -> List<Visit> {
  var visits = List<Visit>(), candidates = List<Size>.filled(hashes.size, 0)
  buffered = buffer.sift(hashes, edit candidates)
  for index in candidates[..buffered] {
    write_count = buffer.starts.size - batch.writes_after(index)
    if buffer.find(batch.keys[index].of(batch.text), hashes[index], write_count) is some(write) {
      visits.push(Visit { index, source: :buffered(write) })
    }
  }

  (in_every_run, others) = split_by_range(batch, runs)
  for age, member in reverse runs.members {
    candidates.clear()
    candidates.extend(in_every_run)
    for index in others {
      if member.run.entries.spans(batch.keys[index].of(batch.text)) { candidates.push(index) }
    }

    count = filter.sift(runs.slices(age), hashes, edit candidates, edit depths.of_run(age))
    for index in candidates[..count] {
      approach = member.run.entries.approach(batch.keys[index].of(batch.text))
      visits.push(Visit { index, source: :block(age, approach) })
    }
  }

  visits.sort_by_int(visit => visit.index)
  visits
}

fn head_of(key: [u8]) -> u64 { Span { start: 0, end: key.size }.head(key, 0) }

// Where keys are scattered, nearly all are in every run's range, and one test can tell that.
fn split_by_range(batch: Batch, runs: RunSet) -> (List<Size>, List<Size>) {
  var inside = List<Size>(), others = List<Size>()
  low = runs.members.max_by(member => member.run.entries.first_key())?.run.entries.first_key()
    else return ([], [])
  high = runs.members.min_by(member => member.run.entries.last_key[..])?.run.entries.last_key[..]
    else return ([], [])
  inside.reserve(batch.keys.size)
  (low_head, high_head) = (head_of(low), head_of(high))
  for index, span in batch.keys {
    if low_head < span.head(batch.text, 0) < high_head or low <= span.of(batch.text) <= high {
      inside.push(index)
    } else {
      others.push(index)
    }
  }

  (inside, others)
}

// Finding a deletion isn't a waste, since it ends the lookup.
fn answer(
  batch: Batch,
  visits: [Visit],
  buffer: WriteBuffer,
  runs: RunSet,
  edit depths: Depths,
  edit outcome: Outcome,
  present: fn(edit List<u8>, [u8]?),
) {
  var block = List<u8>()
  for visit in visits {
    if visit.index < outcome.answered { continue }
    for _ in outcome.answered..visit.index { present(edit outcome.output, none) }
    outcome.answered = visit.index

    match visit.source {
      :buffered(write) => {
        present(edit outcome.output, buffer.place(write).value(buffer.entries))
        depths.clear(visit.index, runs.members.size)
      }
      :block(age, approach) => {
        key = batch.keys[visit.index].of(batch.text)
        place = runs.members[age].run.entries.find(key, approach, edit block) else continue
        present(edit outcome.output, place.value(block))
        depths.clear(visit.index, age + 1)
      }
    }

    outcome.answered += 1
    if outcome.output.size >= max_output { return }
  }

  for _ in outcome.answered..batch.keys.size { present(edit outcome.output, none) }
  outcome.answered = batch.keys.size
}
