// Looks up many keys on one core, and changes nothing, so that all cores can do so at once.
//
// It goes in stages, each for all of the keys, so that their cache misses overlap: it hashes them,
// sifts them through their sections' slices, finds their blocks, and only then reads, in order.
part search_plan, search_depths, proofs/search

import io
import ./batch { Batch }
import ./block_index { Approach }
import ./checked { Damaged }
import ./entry { Place, Span }
import ./filter { slices_per_filter }
import ./misses { Misses }
import ./part { huge_size }
import ./run_set { RunSet }
import ./sorted_file { SortedFile, TooLarge }
import ./write_buffer { WriteBuffer }

// A search stops early once its answers add up to a huge one, since values may be of any size.
const max_output = huge_size

// Searches that are made together all hold their answers at once, so they stop short of a huge
// block or value. A search that's made alone then takes up that lookup, which has already missed in
// the newest `missed_runs`.
pub type Turn = together | alone(missed_runs: Size)

fn Turn.max_size(self) -> Size {
  if self is :together { huge_size } else { Size.largest() }
}

fn Turn.has_missed(self, runs: RunSet, age: Size, index: Size) -> Bool {
  self is :alone(missed_runs) and index == 0 and age >= runs.members.size - missed_runs
}

data PutOff { missed_runs: Size }

pub type Failure = damaged(Damaged) | unreadable(io.Error) | put_off(missed_runs: Size)

// `output` has the answers to the first `answered` lookups, and if there's a failure, the next one
// met it. `sections` has each lookup's section in each run, unless the run has only one.
pub data Outcome {
  answered: Size,
  output: List<u8>,
  failure: Failure?,
  depths: Depths,
  sections: List<List<Size>>,
}

// `present` adds an answer to the output. The buffer ends with the batch's writes, and is indexed.
pub fn search(
  batch: Batch,
  buffer: WriteBuffer,
  runs: RunSet,
  turn: Turn,
  present: fn(edit List<u8>, [u8]?),
) -> Outcome {
  proved require runs.is_assigned
  claim never uses files except [read_block, present]
  claim result.failure is not none or min(batch.keys.size, 1) <= result.answered <= batch.keys.size

  // A lookup that's put off has missed wherever it had to in the newest `missed_runs`, and has read
  // no other run. So the search that takes it up neither skips a read nor repeats one.
  claim if result.failure is some(:put_off(missed_runs)) {
    key = key_at(batch, result.answered)
    turn is :together
      and not was_found_from(0, result.answered)
      and every age in 0..runs.members.size {
        was_wasted(age, result.answered)
          == (age >= runs.members.size - missed_runs
            and depth_in(runs, age, key, filter.hash(key)) > slices_for(runs, age, key).size)
      }
  }

  // A lookup wastes a read in each run that it reaches and whose section doesn't rule its key out,
  // and in no other. So it never skips a run that may hold its key.
  claim any plan_visits returned visits {
    every age in 0..runs.members.size {
      every index in 0..result.answered {
        was_wasted(age, index)
          == (miss_depth(visits, batch, runs, age, index) > slice_count(batch, runs, age, index))
      }
    }
  }

  // What the forecasts are made from: how many slices each miss got past, and in which section.
  claim any plan_visits returned visits {
    every age in 0..runs.members.size {
      every index in 0..result.answered {
        result.depths.at(age, index) == miss_depth(visits, batch, runs, age, index)
          and section_at(result.sections, age, index)
            == section_for(runs, age, key_at(batch, index))
      }
    }
  }

  // So every fruitless read is counted against the section that covers its key, and no other read
  // is.
  claim every age in 0..runs.members.size {
    every index in 0..result.answered {
      was_wasted(age, index)
        == (result.depths.at(age, index) > slice_count(batch, runs, age, index))
    }
  }

  claim if result.failure is none {
    every read_block(_, index) returned _ { index < result.answered }
  }

  claim before read_block(age, index) {
    not was_wasted(age, index) and not was_found_from(0, index)
  }

  hashes = filter.hash_all(batch.text, batch.keys)
  var depths = Depths {
    key_count: hashes.size,
    depths: List.filled(hashes.size * runs.members.size, u8(0)),
  }

  var sections = List<List<Size>>.filled(runs.members.size, [])
  visits = plan_visits(batch, hashes, buffer, runs, edit depths, edit sections)
  var outcome = Outcome {
    answered: 0,
    output: [],
    failure: none,
    depths: Depths { key_count: 0, depths: [] },
    sections: [],
  }

  outcome.output.reserve(16 * hashes.size)
  answer(batch, visits, buffer, runs, turn, edit depths, edit outcome, present) catch failure {
    outcome.failure = match failure {
      Damaged(damaged) => :damaged(damaged)
      io.Error(e) => :unreadable(e)
      PutOff(put_off) => :put_off(put_off.missed_runs)
    }
  }

  prove every age in 0..runs.members.size {
    every index in 0..outcome.answered {
      depths.at(age, index) == miss_depth(visits, batch, runs, age, index)
    }
  }

  (outcome.depths, outcome.sections) = (depths, sections)
  outcome
}

// A lookup's depth in a run, which is 0 if it found its key there or in something newer.
spec fn miss_depth(visits: [Visit], batch: Batch, runs: RunSet, age: Int, index: Int) -> Int {
  key = key_at(batch, index)
  if is_buffered(visits, index) or was_found_from(age, index) {
    0
  } else {
    depth_in(runs, age, key, filter.hash(key))
  }
}

spec fn key_at(batch: Batch, index: Int) -> [u8] {
  batch.keys.get(index)?.bytes(batch.text) else []
}

// The depth of a lookup that reaches this run and misses.
spec fn depth_in(runs: RunSet, age: Int, key: [u8], key_hash: u64) -> Int {
  if not (0 <= age < runs.members.size and runs.members[age].run.entries.covers(key)) { return 0 }
  filter.slices_passed(slices_for(runs, age, key), key_hash) + 1
}

spec fn section_for(runs: RunSet, age: Int, key: [u8]) -> Int {
  runs.members.get(age)?.run.section_of(key) else 0
}

// The loaded slices of the section that covers a key.
spec fn slices_for(runs: RunSet, age: Int, key: [u8]) -> [filter.Slice] {
  runs.pool.filters.get(age)?.get(section_for(runs, age, key)) else []
}

// A lookup has to read a run if its depth there is more than this.
spec fn slice_count(batch: Batch, runs: RunSet, age: Int, index: Int) -> Int {
  slices_for(runs, age, key_at(batch, index)).size
}

// This is the only read that a lookup makes. One that it made before it was put off isn't repeated.
inline fn read_block(
  age: Size,
  index: Size,
  batch: Batch,
  runs: RunSet,
  turn: Turn,
  approach: Approach,
  edit block: List<u8>,
) -> Place? {
  claim SortedFile.find.calls.size == if turn.has_missed(runs, age, index) { 0 } else { 1 }
  claim before SortedFile.find(file, key, _, _, _) {
    file.id == runs.members[age].run.id() and key == key_at(batch, index)
  }

  claim if succeeds and not turn.has_missed(runs, age, index) { SortedFile.find returned result }
  claim if turn.has_missed(runs, age, index) { succeeds and result is none }
  claim if fails PutOff { missed_runs } {
    turn is :together and missed_runs == runs.members.size - 1 - age
  }

  if turn.has_missed(runs, age, index) { return none }
  key = batch.keys[index].of(batch.text)
  runs.members[age].run.entries.find(key, approach, edit block, turn.max_size()) catch TooLarge(_) {
    fail PutOff { missed_runs: runs.members.size - 1 - age }
  }
}

// Finding a deletion isn't a waste, since it ends the lookup. The reads of a lookup that was put
// off are counted by the search that takes it up.
spec fn was_wasted(age: Int, index: Int) -> Bool {
  any read_block(of, lookup) returned none { of == age and lookup == index }
}

// The lookup found its key in this run or a newer one.
spec fn was_found_from(age: Int, index: Int) -> Bool {
  any read_block(of, lookup) returned some(_) { of >= age and lookup == index }
}

spec fn is_buffered(visits: [Visit], index: Int) -> Bool {
  any visit in visits { visit.index == index and visit.source is :buffered(_) }
}

fn answer(
  batch: Batch,
  visits: [Visit],
  buffer: WriteBuffer,
  runs: RunSet,
  turn: Turn,
  edit depths: Depths,
  edit outcome: Outcome,
  present: fn(edit List<u8>, [u8]?),
) {
  proved require is_plan(visits, depths, batch, runs) and depths.key_count == batch.keys.size
  proved require outcome.answered == 0
  claim depths.key_count == batch.keys.size and outcome.answered <= batch.keys.size
  claim every index in 0..outcome.answered {
    is_settled(visits, old depths, depths, batch, runs, index)
  }

  claim before read_block(age, index) {
    not was_wasted(age, index) and not was_found_from(0, index)
  }

  claim if fails PutOff { missed_runs } {
    turn is :together
      and outcome.answered < batch.keys.size
      and not was_found_from(0, outcome.answered)
      and every age in 0..runs.members.size {
        was_wasted(age, outcome.answered)
          == (age >= runs.members.size - missed_runs and reads_from(visits, age, outcome.answered))
      }
  }

  claim outcome.failure == old outcome.failure
  claim if succeeds { outcome.answered >= min(batch.keys.size, 1) }
  claim if succeeds {
    every read_block(_, index) returned _ { index < outcome.answered }
  }

  var block = List<u8>()
  for at, visit in visits {
    invariant every made in visits[..at] { made.index <= outcome.answered }
    invariant every read_block(age, index) returned _ {
      age < runs.members.size and reads_from(visits[..at], age, index)
    }

    invariant every index in 0..outcome.answered {
      is_settled(visits, old depths, depths, batch, runs, index)
    }

    invariant every index in outcome.answered..batch.keys.size {
      is_open(visits[..at], old depths, depths, runs.members.size, index)
    }

    if visit.index < outcome.answered { continue }
    for _ in outcome.answered..visit.index { present(edit outcome.output, none) }
    prove every index in outcome.answered..visit.index {
      is_settled(visits, old depths, depths, batch, runs, index)
    }

    outcome.answered = visit.index
    proof has_made_newer(visits, at, runs.members.size)

    match visit.source {
      :buffered(write) => {
        place = buffer.place(write)
        if place.end - place.start > turn.max_size() { fail PutOff { missed_runs: 0 } }
        present(edit outcome.output, place.value(buffer.entries))
        depths.clear(visit.index, runs.members.size)
      }
      :block(age, approach) => {
        place = read_block(age, visit.index, batch, runs, turn, approach, edit block) else continue
        present(edit outcome.output, place.value(block))
        depths.clear(visit.index, age + 1)
      }
    }

    prove is_settled(visits, old depths, depths, batch, runs, visit.index)
    outcome.answered += 1
    if outcome.output.size >= max_output { return }
  }

  for _ in outcome.answered..batch.keys.size { present(edit outcome.output, none) }
  outcome.answered = batch.keys.size
}
