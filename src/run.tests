import system { FakeDisk }
import ./entry { Entry }
import ./file_helpers { Version, look_up, part_of }
import ./sorted_file { SectionSize, Writer }

with Fs, Disk, FileInfo, FileControl = FakeDisk.new()

const path = "db/000007.run"

fn key_of(n: Int) -> Text { "key{n.zero_pad(5)}" }

// Writes the even keys below `end`. Every tenth key is a deletion.
fn write_even_keys(end: Int, section_size: SectionSize = 65_536) -> (io.Folder, Label) {
  folder = io.Folder.open_or_create("db")
  var writer = Writer.create(folder, 7, section_size), encoded = List<u8>()
  for n in 0..end by 2 {
    value = "value {n}"
    Entry { key: key_of(n), value: if n % 10 == 0 { none } else { value.bytes } }.append_to(
      edit encoded
    )
  }

  writer.add(part_of(encoded))
  label = finish(folder, writer.finish()).run.label()
  (folder, label)
}

fn open_even_keys(end: Int, section_size: SectionSize = 65_536) -> Run {
  (folder, label) = write_even_keys(end, section_size)
  open(folder, label)
}

fn version_of(n: Int) -> Version? {
  if n % 2 == 1 { none } else if n % 10 == 0 { :deleted } else { :value(copy "value {n}".bytes) }
}

test "a run of several blocks finds its own keys and no others" {
  run = open_even_keys(1500)
  expect run.entries.key_count == 750 and run.entries.index.blocks_between([], none).size > 2
  for n in 0..=1498 { expect look_up(run.entries, key_of(n)) == version_of(n) }
  expect run.entries.first_key == key_of(0).bytes and run.entries.last_key == key_of(1498).bytes
}

test "the slices that are read back pass every key, deletions too" {
  run = open_even_keys(300)
  var loaded = List<Slice>()
  for number in 0..slices_per_filter {
    slice = run.read_slice(0, number)
    expect slice.size == run.filters[0].slice_size()
    expect filter.pass_rate(slice) == run.filters[0].pass_rate(number)
    loaded.push(slice)
    for n in 0..300 by 2 {
      expect filter.plain_ruled_out_by(loaded, filter.hash(key_of(n))) is none
    }
  }
}

test "a filter that's built in several batches has every key" {
  size = each(8000, 7000, 2500)
  run = open_even_keys(16_000, size)
  expect run.entries.key_count > 3 * keys_per_range
  cuts = cuts_for_hashing(run.entries)
  for section, hashes in List.filled_by(8000, n => filter.hash(key_of(2 * n))).chunks(size) {
    for number, slice in build_filter(run.entries, section, cuts, ranges_per_batch: 2) {
      expect slice == filter.plain_slice(hashes, number)
    }
  }
}

type Few = Int where 0 <= it < 8

test "however the keys come in parts, each section has the next N, and a filter of just those" (
  part_sizes: List<Few>,
  size: Few,
) {
  folder = io.Folder.open_or_create("db")
  var writer = Writer.create(folder, 7, size + 1), keys = List<Text>()
  for part_size in part_sizes.first_items(8) + [1] {
    var encoded = List<u8>()
    for _ in 0..part_size {
      key = "k".repeat(keys.size)
      Entry { key, value: if keys.size % 3 == 0 { none } else { key.bytes } }.append_to(
        edit encoded
      )
      keys.push(key)
    }

    writer.add(part_of(encoded))
  }

  run = open(folder, finish(folder, writer.finish()).run.label())
  expect run.filters.size == keys.size.ceil_div(size + 1)
  for section, held in keys.chunks(size + 1) {
    expect run.entries.sections[section]
      == Section { first_key: copy held[0].bytes, key_count: held.size }
    hashes = held.map(key => filter.hash(key))
    for number in 0..slices_per_filter {
      expect run.read_slice(section, number) == filter.plain_slice(hashes, number)
    }
  }
}

test "no filter is built from a block that has changed since it was written" {
  run = open_even_keys(6)
  Fs.files[path][3] ^= 1
  expect build_filter(run.entries, 0, []) fails Damaged { file: path }
}

fn read_everything(folder: io.Folder, label: Label) {
  run = open(folder, label)
  for section in 0..run.filters.size {
    for number in 0..slices_per_filter { _ = run.read_slice(section, number) }
  }

  _ = look_up(run.entries, key_of(2))
}

test "a change to any byte is noticed, and so is a cut at any byte" {
  (folder, label) = write_even_keys(6, section_size: each(2, 3))
  whole = io.read(path)
  for at in 0..whole.size {
    var changed = copy whole
    changed[at] ^= 0x10
    for contents in [changed, copy whole[..at]] {
      Fs.files[path] = contents
      expect read_everything(folder, label) fails Damaged { file: path }
    }
  }
}

test "a run under another's name is refused" {
  (folder, label) = write_even_keys(6)
  folder.rename(file_name(7), file_name(8))
  expect open(folder, Label { ..label, id: 8 }) fails Damaged { .. }
}

test "a run with no keys, or with slices of different sizes, is refused" {
  (folder, _) = write_even_keys(6, section_size: 2)
  var footer = read_ending(folder.open(file_name(7)))?.footer else panic("the run is whole")
  match each(0, 1, 2) {
    0 => for edit section in footer.sections { section.key_count = 0 }
    1 => footer.filters[each(0, 1)].slices[15].extent.size += 1
    else => for edit stored in footer.filters[each(0, 1)].slices { stored.extent.size = 0 }
  }

  expect Run.of(folder, folder.open(file_name(7)), footer) fails Damaged { file: path }
}

test "a large value shares its block with no other" {
  large = List.filled(3 * part.large_entry_size, u8(9))
  folder = io.Folder.open_or_create("db")
  var writer = Writer.create(folder, 7, section_size: each(1, 3)), encoded = List<u8>()
  Entry { key: "a", value: "1".bytes }.append_to(edit encoded)
  Entry { key: "b", value: large[..] }.append_to(edit encoded)
  Entry { key: "c", value: "3".bytes }.append_to(edit encoded)
  writer.add(part_of(encoded))
  written = finish(folder, writer.finish())
  run = written.run
  blocks = run.entries.index.blocks_between([], none)
  expect blocks.map(block => block.size) == [4, 4 + large.size, 4]
  expect run.entries.index.blocks_between("a", "az".bytes) == blocks[..1]
  expect run.entries.index.blocks_between("b\u{0}", none) == blocks[2..]
  expect look_up(run.entries, "b") == :value(large)
}

test "a range has the keys that share a huge block of format 0" {
  huge_key = List.filled(300_000, u8('k'))
  var block = List<u8>()
  Entry { key: "a", value: none }.append_to(edit block)
  Entry { key: huge_key, value: none }.append_to(edit block)
  extent = Extent { offset: 0, size: block.size, checksum: checked.checksum(block) }
  slice = StoredSlice {
    pass_rate: 1.0,
    extent: Extent { offset: block.size, size: 1, checksum: 0 },
  }

  footer = checked.seal(bytes.encode(Format0Footer {
    id: 7,
    key_count: 2,
    first_key: ['a'],
    blocks: [Format0Block { last_key: huge_key, extent }],
    slices: List.filled(slices_per_filter, slice),
  }))

  folder = io.Folder.open_or_create("db")
  io.save(path, concat([block, [255], footer, u64(footer.size).le_bytes()]))
  var found = List<u8>()
  run = open(folder, Label { id: 7, stamp: none })
  span = run.entries.read_range(Range { low: ['b'], high: none }, edit found)
  expect span.of(found) == block[3..]
}
