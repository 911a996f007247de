import bytes
import random
import system { FakeDisk, FakeLog }
import ./batch { Write }
import ./checked { Damaged }
import ./counts { Counts }
import ./file_helpers { huge_value_size }
import ./filter
import ./meter { Meter }

with Fs, Disk, FileInfo, FileControl = FakeDisk.new()

fn create_with_buffer(buffer_size: manifest.Positive, allowance: Size = 300) {
  create("db", Settings { buffer_size, allowance, period: 5 })
}

// The pool has the first slices of live runs and nothing else, and has no room for another.
fn Store.check_memory(edit self) {
  @runs.assign_memory()
  var used = 0
  for age, member in @runs.members {
    for section, stored in member.run.filters {
      slices = @runs.slices(age, section)
      for number, slice in slices { expect slice == member.run.read_slice(section, number) }
      used += slices.size * stored.slice_size()
      expect slices.size == filter.slices_per_filter
        or @runs.pool.used + stored.slice_size() > @settings.allowance
    }
  }

  expect used == @runs.pool.used and used <= @settings.allowance
}

type Key = Int where 0 <= it < 6
type Step = put(Key, List<u8>) | put_new(Key, List<u8>) | delete(Key) | flush

// Key 0 is empty, and each key is a prefix of the next.
fn key_bytes(key: Int) -> List<u8> { List.filled(key, u8(0)) }

test "lookups match a map, across flushes, merges and restarts" (
  sessions: List<List<Step>>,
  buffer_size: u8,
  allowance: u8,
  section_size: Key,
) {
  create("db", Settings {
    buffer_size: Int(buffer_size) % 32 + 1,
    allowance: Int(allowance) % 40,
    period: 5,
    section_size: section_size + 1,
  })

  var model = Map<Int, List<u8>>()
  for steps in sessions {
    with_store(
      "db",
      (edit db) => for step in steps {
        match step {
          :put(key, value) => {
            db.put(key_bytes(key), value)
            model[key] = value
          }
          :put_new(key, value) => {
            expect db.put_new(key_bytes(key), value) == not model.has(key)
            if not model.has(key) { model[key] = value }
          }
          :delete(key) => {
            db.delete(key_bytes(key))
            _ = model.swap_remove(key)
          }
          :flush => db.flush()
        }

        for key in 0..7 { expect db.get(key_bytes(key)) == model.get(key) }
        db.check_memory()
      },
    )
  }
}

test "a long history through several tiers matches a map" {
  section_size = each(65_536, 30)
  create("db", Settings { buffer_size: 400, allowance: 300, period: 5, section_size })
  var rng = random.new(1), model = Map<Int, List<u8>>()
  for _ in 0..4 {
    with_store("db", (edit db) => {
      for _ in 0..500 {
        key = rng.below(800)
        if rng.below(4) == 0 {
          db.delete("k{key}")
          _ = model.swap_remove(key)
        } else {
          value = List.filled(rng.below(30), u8(rng.below(256)))
          db.put("k{key}", value)
          model[key] = value
        }
      }

      for key in 0..800 { expect db.get("k{key}") == model.get(key) }
      db.check_memory()
    })
  }

  with_store("db", (edit db) => { expect db.tier_of(db.runs.members[0].run.entries) >= 2 })
}

type LongKey { shared_size: u16, ending: List<u8> }

fn LongKey.bytes(self) -> List<u8> { List.filled(Int(@shared_size) % 6000, u8('k')) + @ending }

test "a file's range has its first and last keys, however long they are" (keys: List<LongKey>) {
  create_with_buffer(3000)
  with_store("db", (edit db) => {
    for key in keys { db.put(key.bytes(), key.ending) }
    db.flush()
  })

  with_store("db", (edit db) => for key in keys { expect db.get(key.bytes()) is not none })
}

test "equal runs merge in fours, and the merged files are removed" {
  create_with_buffer(7)
  with_store("db", (edit db) => {
    for n in 0..16 + 2 * 4 + 3 { db.put("k{n.zero_pad(3)}", "v") }
    expect db.runs.members.map(member => member.run.entries.key_count) == [16, 4, 4, 1, 1, 1]
  })

  expect io.list_names("db").size == 6 + 3  // The others are the log, the manifest and the counts.
}

test "writes that were logged count toward the next flush" {
  create_with_buffer(8)
  with_store("db", (edit db) => db.put("a", "1"))
  with_store("db", (edit db) => {
    expect db.buffer.entries.size == 4
    db.put("a", "2")
    expect db.runs.members.size == 1
  })
}

test "a merge of the oldest runs drops deleted keys for good" {
  create_with_buffer(1)
  with_store("db", (edit db) => {
    for key in ["a", "b"] { db.put(key, "") }
    for key in ["a", "b"] { db.delete(key) }
    expect db.runs.members.is_empty()
  })
}

// Makes a run for each word. For each letter, it has a section of 400 keys with that prefix. A
// slice of such a section takes 73 bytes.
fn create_with_runs(words: [Str], allowance: Size, period: manifest.Positive) {
  create("db", Settings { buffer_size: 1 << 20, allowance, period, section_size: 400 })
  with_store("db", (edit db) => {
    for word in words {
      for prefix in word.chars {
        for n in 0..400 { db.put("{prefix}{n.zero_pad(3)}", "v") }
      }

      db.flush()
    }
  })
}

// Asks for absent keys that only the section with this prefix spans.
fn Store.miss(edit self, prefix: Str, from: Int, to: Int) {
  for n in from..to { expect @get("{prefix}100-{n}") is none }
}

fn Store.meters(self) -> List<Meter> { @runs.members.flat_map(member => member.meters) }

fn Store.slice_counts(edit self) -> List<Int> {
  @runs.assign_memory()
  @runs.pool.filters.flat_map(loaded => loaded.map(slices => slices.size))
}

test "memory moves to the file where reads are wasted, and moves again when that changes" {
  create_with_runs(["a", "b", "c"], allowance: 6 * 73, period: 200)
  with_store("db", (edit db) => {
    db.miss("a", 0, 199)
    expect db.slice_counts() == [2, 2, 2]
    db.miss("a", 199, 200)
    expect db.slice_counts() == [6, 0, 0]
    db.miss("c", 0, 2000)
    expect db.slice_counts() == [0, 0, 6]
  })
}

test "memory moves between the sections of one file, and is there after a restart" {
  create_with_runs(["abc"], allowance: 6 * 73, period: 200)
  with_store("db", (edit db) => {
    expect db.runs.members.size == 1 and db.slice_counts() == [2, 2, 2]
    db.miss("b", 0, 200)
    expect db.slice_counts() == [1, 4, 1]
    db.miss("c", 0, 2000)
  })

  with_store("db", (edit db) => { expect db.slice_counts() == [1, 1, 4] })
}

test "with ample memory, a section that wastes no read for a while keeps its slices" {
  prefixes: [Str] = ["a", "b", "c", "d", "e", "f", "g", "h"]
  create_with_runs([prefixes.join("")], allowance: 8 * 11 * 73, period: 800)
  with_store(
    "db",
    (edit db) => for from in 0..1000 by 100 {
      for prefix in prefixes { db.miss(prefix, from, from + 100) }
      expect db.slice_counts().all(count => 10 <= count <= 12)
    },
  )
}

type Turn { tenant: u8, misses: u8 }

test "wherever the misses have been, no section is over two slices short of an even split" (
  turns: List<Turn>,
  memory: u8,
  period: u8,
) {
  prefixes: [Str] = ["a", "b", "c", "d", "e", "f", "g", "h"]
  even = 3 + Int(memory) % 6
  create_with_runs(
    [prefixes.join("")],
    allowance: prefixes.size * even * 73,
    period: 1 + Int(period),
  )
  var asked = 0
  with_store(
    "db",
    (edit db) => for turn in turns {
      db.miss(prefixes[Int(turn.tenant) % prefixes.size], asked, asked + Int(turn.misses))
      asked += Int(turn.misses)
      expect db.slice_counts().all(count => count >= even - 2)
    },
  )
}

fn Store.check_popular_key(edit self) {
  // Equal numbers of misses would give each filter four slices, and this key passes five.
  slices = List<filter.Slice>.filled_by(5, n => @runs.members[0].run.read_slice(0, n) catch _ {
    panic("the disk works")
  })

  var popular = 0
  while filter.plain_ruled_out_by(slices, filter.hash("a100-{popular}")) is not none {
    popular += 1
  }

  for n in 0..2000 {
    @miss("a", popular, popular + 1)
    @miss("b", n, n + 1)
  }

  expect @meters()[0].observed == 200
}

test "a popular absent key that gets past a section's filter soon stops wasting reads" {
  create_with_runs(["ab"], allowance: 8 * 73, period: 400)
  with_store("db", (edit db) => db.check_popular_key())
}

test "a miss between two sections is the lower one's, and one outside the file is nobody's" {
  create_with_runs(["abc"], allowance: 0, period: 1000)
  with_store("db", (edit db) => {
    reads_before = Disk.read_at.calls.size
    for key in ["a", "a399-", "b", "b000-", "c000-", "c398-", "c399-"] {
      expect db.get(key) is none
    }

    expect Disk.read_at.calls.size - reads_before == 5
    expect db.misses_and_waste() == [2, 2, 1, 1, 2, 2]
  })
}

test "a tie goes to the older file, and then to the lower keys" {
  // A filter of one key has one bit set in each slice, so they're all equally good.
  create("db", Settings { buffer_size: 100, allowance: 0, period: 1000, section_size: 1 })
  with_store("db", (edit db) => {
    for key in ["y", "x", "b", "a"] {
      db.put(key, "")
      if key is "x" | "a" { db.flush() }
    }

    allowance = each(1..=4)
    db.set_allowance(allowance)
    expect db.slice_counts() == List.filled(allowance, 1) + List.filled(4 - allowance, 0)
  })
}

test "lookups that find their keys draw no memory" {
  create_with_runs(["a", "b"], allowance: 4 * 73, period: 500)
  with_store("db", (edit db) => {
    for n in 0..400 { expect db.get("a{n.zero_pad(3)}") is not none }
    db.miss("b", 0, 100)
    expect db.slice_counts() == [0, 4]
  })
}

test "a popular absent key that gets past a filter soon stops wasting reads, for good" {
  create_with_runs(["a", "b"], allowance: 8 * 73, period: 400)
  with_store("db", (edit db) => db.check_popular_key())
}

test "the counts match the reads that the disk saw" {
  create_with_runs(["a", "b"], allowance: 3 * 73, period: 1000)
  with_store("db", (edit db) => {
    db.delete("b005")
    db.flush()
    db.put("buffered", "v")
    _ = db.slice_counts()

    reads_before = Disk.read_at.calls.size
    db.miss("a", 0, 100)
    wasted_in_a = Disk.read_at.calls.size - reads_before
    db.miss("b", 0, 50)
    wasted_in_b = Disk.read_at.calls.size - reads_before - wasted_in_a
    for key in ["a007", "b005", "buffered", "past the end"] { _ = db.get(key) }

    expect wasted_in_a > 0 and wasted_in_b > 0
    expect db.meters().map(meter => meter.observed) == [wasted_in_a, wasted_in_b, 0]
    expect db.meters().map(meter => meter.misses) == [100, 50, 0]
    expect db.ledger.periods.total.observed == wasted_in_a + wasted_in_b
    expect db.ledger.periods.total.lookups == 154
  })
}

test "under a steady load, the prediction is close to what's observed" {
  create_with_runs(["a", "b"], allowance: 5 * 73, period: 2000)
  with_store("db", (edit db) => {
    for n in 0..2000 {
      db.miss("a", 3 * n, 3 * n + 3)
      db.miss("b", n, n + 1)
    }

    last = db.ledger.periods.recent[3]
    expect last.observed > 200
    expect (F64(last.observed) - last.predicted).abs() < 4.0 * last.predicted.sqrt()
  })
}

fn counts_after_sessions_of(lookups: Int) -> Counts {
  io.remove_tree("db")
  create_with_runs(["a", "b", "c"], allowance: 6 * 73, period: 40)
  for from in 0..100 by lookups {
    with_store("db", (edit db) => db.miss("b", from, from + lookups))
  }

  with_store("db", (edit db) => { expect db.slice_counts() == [0, 6, 0] })
  counts.load(io.Folder.open_to_read("db")) else panic("the counts were saved")
}

test "restarts make no difference to the counts or to where the memory goes" {
  unbroken = counts_after_sessions_of(100)
  expect unbroken.periods.ended == 2 and unbroken.periods.current.lookups == 20
  expect bytes.encode(counts_after_sessions_of(each(1, 25))) == bytes.encode(unbroken)
}

test "a new allowance holds at once" {
  create_with_runs(["a", "b"], allowance: 6 * 73, period: 200)
  with_store("db", (edit db) => {
    expect db.slice_counts() == [3, 3]

    // The two runs' slices differ a little in their pass rates, so only the total is certain.
    db.set_allowance(3 * 73)
    expect db.slice_counts().sum() == 3
    db.check_memory()
  })
}

test "a stream of writes to one key is committed after every 32 flushes" {
  create_with_buffer(4)
  write = Write {
    lookups_before: 0,
    key: Span { start: 0, end: 1 },
    value: Span { start: 1, end: 2 },
  }

  var chores = List<Chore>()
  with_store("db", (edit db) => {
    for flushes in 1..=65 {
      stream = Batch { text: "kv", first_lookup: 0, keys: [], writes: [write] }
      db.serve(
        stream,
        (edit _, _) => {},
        (take output) => {
          if take output is :chore(chore) { chores.push(chore) }
        },
      )

      expect chores.count(chore => chore is :commit(_)) == flushes / 32
    }

    db.chores = chores.take()
  })
}

// Leaves a in a run, and b and then c in two batches of the log. All 16 slices will be loaded.
fn create_with_every_file() {
  create_with_buffer(100)
  with_store("db", (edit db) => {
    db.put("a", "1")
    db.flush()
    db.put("b", "2")
  })

  with_store("db", (edit db) => db.put("c", "3"))
}

fn read_every_key() -> Text {
  var values = ""
  with_store(
    "db",
    (edit db) => for key in ["a", "b", "c"] { values.add(db.get(key)?.utf8_lossy() else "-") },
  )
  values
}

test "any bit that changes in a store's files gives an error, and never a wrong answer" {
  create_with_every_file()
  name = each("manifest", "000002.run", "000003.log")
  (path, whole) = ("db/{name}", io.read("db/{name}"))
  for bit in 0..8 * whole.size {
    Fs.files[path][bit / 8] ^= u8(1) << (bit % 8)
    expect read_every_key() fails Damaged { file: path }
    Fs.files[path] = whole
  }

  expect read_every_key() == "123"
}

test "whichever file loses its end or has it zeroed, the answers are right or it's named as damaged"
    with Log = FakeLog.new() {
  create_with_every_file()
  whole = copy Fs.files
  for path, contents in whole {
    for kept in 0..contents.size {
      zeros = List.filled(contents.size - kept, u8(0))
      for changed in [copy contents[..kept], concat([contents[..kept], zeros])] {
        for other, original in whole { Fs.files[other] = original }
        Fs.files[path] = changed
        values = read_every_key() catch Damaged(damaged) {
          expect damaged.file == path and Fs.files[path] == changed
          continue
        }

        expect values == "123"
      }
    }
  }
}

test "any byte that changes in the counts is noticed, and changes no answer"
    with Log = FakeLog.new() {
  create_with_every_file()
  whole = io.read("db/counts")
  for at in 0..whole.size {
    Fs.files["db/counts"] = whole
    Fs.files["db/counts"][at] ^= 0x40
    expect read_every_key() == "123"
    expect Log.line.calls.size == at + 1
  }
}

test "a block that can't be read is an error, and not a miss" {
  create_with_every_file()
  with_store("db", (edit db) => {
    expect db.get("a") is not none
    Disk.read_at.answer_next(:failed(:other))
    expect db.get("a") fails io.Error { reason: :other, .. }
  })
}

// Counts the huge answers that have been made and not yet passed on.
locked port Held = HeldAnswers { change, most }

type HeldAnswers { count: Int = 0, peak: Int = 0 }

fn HeldAnswers.change(edit self, amount: Int) {
  @count += amount
  @peak = max(@peak, @count)
}

fn HeldAnswers.most(self) -> Int { @peak }

// An answer is as long as its value, and ends with a letter that says what it was.
fn present_kind(edit output: List<u8>, found: [u8]?) {
  value = found else return output.push('m')
  if value.size >= huge_value_size { Held.change(1) }
  output.grow_by(value.size, 0)
  output.push(if value.size >= huge_value_size { 'H' } else { 's' })
}

// Looks up keys of one byte in one batch, and returns the answers' letters.
fn Store.look_up_kinds(edit self, keys: [u8]) -> List<u8> {
  spans = List.filled_by(keys.size, at => Span { start: at, end: at + 1 })
  var kinds = List<u8>()
  @serve(
    Batch { text: keys, first_lookup: 0, keys: spans, writes: [] },
    present_kind,
    (take output) => {
      :answers(answers) = output else return
      Held.change(-answers.count(kind => kind == 'H'))
      kinds.extend(answers.filter(kind => kind != 0))
    },
  )

  kinds
}

test "many lookups of a huge value hold only a few answers at once" with Held = HeldAnswers {} {
  create("db", Settings { buffer_size: 1000, allowance: 100, period: 10_000 })
  with_store("db", (edit db) => {
    db.put("a", List.filled(huge_value_size, u8('x')))
    expect db.look_up_kinds("a{"b".repeat(399)}".repeat(10))
      == "H{"m".repeat(399)}".repeat(10).bytes
  })

  expect Held.most() <= 2
}

test "huge answers don't pile up behind a put-new" with Held = HeldAnswers {} {
  create_with_buffer(1 << 20)
  with_store("db", (edit db) => {
    db.put("a", List.filled(huge_value_size, u8('x')))
    db.serve_put_new("b", "", (edit output, _) => output.push('p'), (take _) => {})
    expect db.look_up_kinds("a".repeat(20)) == "p{"H".repeat(20)}".bytes
  })

  expect Held.most() <= 4
}

fn Store.misses_and_waste(self) -> List<Int> {
  @meters().flat_map(meter => [meter.misses, meter.observed])
}

test "wherever huge values are, few are held, and the reads and counts are those of single lookups" (
  seed: u32,
) with Held = HeldAnswers {} {
  var rng = random.new(seed), kinds = [u8('m'); 6]
  (allowance, section_size) = (rng.below(8), 1 + rng.below(5))
  create("db", Settings { buffer_size: 4 << 20, allowance, period: 10_000, section_size })
  with_store("db", (edit db) => {
    // Values may be in the buffer, behind runs that waste a read, or hidden by later writes.
    for _ in 0..12 {
      key = rng.below(5)
      kinds[key] = "Hssm".bytes[rng.below(4)]
      match kinds[key] {
        'H' => db.put([u8(key)], List.filled(huge_value_size, u8('x')))
        's' => db.put([u8(key)], "x")
        else => db.delete([u8(key)])
      }

      if rng.below(3) == 0 { db.flush() }
    }

    var keys = List.filled(4 * lookups_per_search, u8(5))
    for _ in 0..20 { keys[rng.below(keys.size)] = u8(rng.below(5)) }
    _ = db.slice_counts()

    reads_before = Disk.read_at.calls.size
    for key in keys.filter(key => key != 5) { _ = db.get([key]) }
    (reads, counted) = (Disk.read_at.calls.size - reads_before, db.misses_and_waste())

    expect db.look_up_kinds(keys) == keys.map(key => kinds[key])
    expect Disk.read_at.calls.size - reads_before == 2 * reads
    expect db.misses_and_waste() == counted.map(count => 2 * count)
  })

  expect Held.most() <= 2
}
