import io
import random
import system { FakeDisk }
import ./checked { Damaged }
import ./file_helpers { Version, huge_value_size, look_up, part_of }

with Fs, Disk, FileInfo, FileControl = FakeDisk.new()

type Entries = Map<List<u8>, Version>

fn encode(entries: Entries) -> List<u8> {
  var encoded = List<u8>()
  for key in entries.keys().sorted() { entries[key].entry(key).append_to(edit encoded) }
  encoded
}

fn write_run(folder: io.Folder, id: Size, entries: Entries) -> SortedFile {
  var writer = Writer.create(folder, id, section_size: 3)
  writer.add(part_of(encode(entries)))
  writer.finish()
}

// A run's keys may overlap the others', or lie to one side of them.
fn any_entries(edit rng: random.Rng) -> Entries {
  var entries: Entries = Map()
  from = rng.below(200)
  for _ in 0..=rng.below(60) {
    number = from + rng.below(100)
    key = concat([
      List.filled(number / 40 * 14, u8(255)),
      List.filled(number % 4, u8(number % 40 / 4)),
    ])
    size = if rng.below(30) == 0 { 5000 } else { rng.below(200) }
    entries[key] = if rng.below(4) == 0 {
      :deleted
    } else {
      :value(List.filled(size, u8(rng.below(256))))
    }
  }

  entries
}

fn borrowed(runs: [SortedFile]) -> List<read SortedFile> {
  var inputs = List<read SortedFile>()
  for input in runs { inputs.push(input) }
  inputs
}

fn merge_all(
  folder: io.Folder,
  runs: [SortedFile],
  keeps_deletions: Bool,
  part_size: Size,
) -> SortedFile {
  merge(borrowed(runs), keeps_deletions, Writer.create(folder, 9, section_size: 3), part_size)
    .finish()
}

test "a merge in parts has each key's newest entry" (seed: u32, keeps_deletions: Bool) {
  var rng = random.new(seed), runs = List<SortedFile>(), newest: Entries = Map()
  folder = io.Folder.open_or_create("db")
  for id in 0..runs_per_merge {
    entries = any_entries(edit rng)
    runs.push(write_run(folder, id, entries))
    for key, version in entries { newest[key] = version }
  }

  if not keeps_deletions { newest.retain((_, version) => version is not :deleted) }
  merged = merge_all(folder, runs, keeps_deletions, part_size: rng.below(10_000))
  expect io.read("db/000009.run")[..merged.data_size] == encode(newest)[..]
  expect merged.key_count == newest.size
  for key, version in newest { expect look_up(merged, key) == version }

  // Files this small have few fences to cut at, so any keys are tried as cuts too.
  cuts = any_entries(edit rng).keys().first_items(3) + newest.keys().first_items(3)
  ranges = sorted_file.ranges_around(cuts.sorted())
  pieces = ranges.map(range => merge_range(borrowed(runs), range, keeps_deletions).entries)
  expect pieces.flatten() == encode(newest)
}

test "larger files are cut at their fences, and their keys' prefixes come and go" {
  folder = io.Folder.open_or_create("db")
  var rng = random.new(1), newest: Entries = Map()
  runs = List.filled_by(runs_per_merge, id => {
    var entries: Entries = Map()
    for _ in 0..400 {
      key = "{"part:".repeat(rng.below(6))}{rng.below(1 << rng.below(30))}".into_bytes()
      entries[key] = :value(List.filled(150, u8(id)))
      newest[key] = entries[key]
    }

    write_run(folder, id, entries)
  })

  expect ranges_of(borrowed(runs), 1).size > 2
  merged = merge_all(folder, runs, true, part_size: 1)
  expect io.read("db/000009.run")[..merged.data_size] == encode(newest)[..]
}

test "a merge refuses a damaged block" {
  var rng = random.new(1)
  folder = io.Folder.open_or_create("db")
  runs = List.filled_by(runs_per_merge, id => write_run(folder, id, any_entries(edit rng)))
  at = each(0, runs[2].data_size - 1)
  Fs.files["db/000002.run"][at] ^= 1
  expect merge_all(folder, runs, true, 2000) fails Damaged { file: "db/000002.run" }
}

test "a merge reads each huge value once, and a range has those of only one key" (seed: u32) {
  var rng = random.new(seed), newest: Entries = Map(), huge_count = 0
  folder = io.Folder.open_or_create("db")
  runs = List.filled_by(runs_per_merge, id => {
    var entries: Entries = if rng.below(2) == 0 { any_entries(edit rng) } else { Map() }
    keys = entries.keys().first_items(2) + newest.keys().first_items(2) + [[], [u8(rng.below(3))]]
    for _ in 0..=rng.below(2) {
      entries[keys[rng.below(keys.size)]] = :value(List.filled(huge_value_size, u8(id)))
    }

    huge_count += entries.count(
      (_, version) => version is :value(value) and value.size == huge_value_size
    )
    for key, version in entries { newest[key] = version }
    write_run(folder, id, entries)
  })

  var pieces = List<u8>(), huge_reads = 0
  for range in ranges_of(borrowed(runs), part_size: rng.below(10_000)) {
    reads_before = Disk.read_at.calls.size
    piece = merge_range(borrowed(runs), range, true).entries
    expect piece.size < 2 * huge_value_size
    pieces.extend(piece)
    for call in Disk.read_at.calls[reads_before..] {
      if call.result is :ok(size) { huge_reads += size / huge_value_size }
    }
  }

  expect huge_reads == huge_count and pieces == encode(newest)
}
