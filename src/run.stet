// A run is a file of entries in order of key, which users know as a sorted file. It never changes
// once it's written. It has nothing to do with the command `run`, whose work is called a session.
//
// It holds blocks of entries, then each section's slices, then a sealed footer, and last a trailer.
// The footer has the place and the checksum of every block and slice, so each can be read by
// itself. The trailer has the footer's size in seven bytes, and its format in one.
part run_old_formats

import bytes { Bytes }
import cores
import io
import ./block_index { BlockIndex, Extent, IndexBuilder }
import ./checked { Damaged }
import ./entry { Span }
import ./filter { Slice, SliceNumber, slices_per_filter }
import ./label { Label, Stamp, new_stamp }
import ./part
import ./section_map { Layout }
import ./sorted_file { Range, Section, SortedFile, file_name, key_after }

const trailer_size = 8
const footer_format = 2

data StoredSlice { pass_rate: F64, extent: Extent }

// Where a section's slices are in the file.
pub type StoredFilter { slices: List<StoredSlice> } where slices.size == slices_per_filter

StoredFilter is Bytes

data Footer is Bytes {
  id: Size,
  last_key: List<u8>,
  groups: List<u8>,  // of the block index
  sections: List<Section>,
  filters: List<StoredFilter>,
  stamp: Stamp? = none,
} where filters.size == sections.size

// `filters` has one for each section.
pub type Run {
  pub readonly entries: SortedFile,
  pub readonly filters: List<StoredFilter>,
  stamp: Stamp?,
}
  claim @entries.key_count > 0
  claim @filters.size == @entries.sections.size > 0
  claim every stored in @filters { stored.is_even() }

pub fn open(folder: io.Folder, label: Label) -> Run {
  // A file is only taken for the run if it has the stamp that's asked for.
  claim if succeeds { result.label() == label }

  file = folder.open(file_name(label.id))
  Ending { footer, isolates_huge } = read_ending(file) else fail Damaged { file: file.name }
  if footer.id != label.id or footer.stamp != label.stamp { fail Damaged { file: file.name } }
  Run.of(folder, file, footer, isolates_huge)
}

fn Run.of(
  folder: io.Folder,
  take file: io.File,
  take footer: Footer,
  isolates_huge: Bool = true,
) -> Run {
  claim if succeeds {
    result.entries.id == (old footer).id and result.stamp == (old footer).stamp
  }

  Footer { id, last_key, groups, sections, filters, stamp } = take footer
  key_count = sections.sum(section => section.key_count)
  if key_count == 0 or not filters.all(stored => stored.is_even()) {
    fail Damaged { file: file.name }
  }

  index = BlockIndex.of(groups)
  data_size = filters[0].slices[0].extent.offset
  first_key = copy index.first_fence()
  var entries = SortedFile {
    id,
    file,
    key_count,
    data_size,
    first_key,
    last_key,
    index,
    sections,
    isolates_huge,
  }

  entries.reopen_for_cores(folder)
  Run { entries, filters, stamp }
}

// What a file's footer and trailer say. `isolates_huge` is for its `SortedFile`.
data Ending { footer: Footer, isolates_huge: Bool = true }

fn read_ending(file: io.File) -> Ending? {
  footer_end = try Size.of(file.size() - trailer_size)
  trailer = try file.read_exact(footer_end, trailer_size)
  footer_size = Size(trailer[..7].load_le64_padded())
  if footer_size > footer_end { return none }
  sealed = try file.read_exact(footer_end - footer_size, footer_size)
  encoded = try checked.unseal(sealed)
  format = trailer[7]
  if format != footer_format { return decode_old_ending(format, encoded) }
  Ending { footer: try bytes.try_decode<Footer>(encoded) }
}

pub fn Run.id(self) -> Size { @entries.id }

pub fn Run.label(self) -> Label { Label { id: @id(), stamp: @stamp } }

// The number of the section that covers a key, if the run does.
pub spec fn Run.section_of(self, key: [u8]) -> Int {
  @entries.sections[1..].count(section => section.first_key <= key)
}

pub spec fn Run.has_layout(self, layout: Layout) -> Bool {
  every key: List<u8> {
    layout.covers(key) == @entries.covers(key) and layout.section_of(key) == @section_of(key)
  }
}

pub fn Run.layout(self) -> Layout {
  claim @has_layout(result)

  cuts = @entries.sections[1..].map(section => section.first_key)
  Layout { first_key: @entries.first_key, cuts, last_key: @entries.last_key }
}

pub fn StoredFilter.slice_size(self) -> Size { @slices[0].extent.size }

pub fn StoredFilter.is_even(self) -> Bool {
  @slice_size() > 0 and @slices.all(stored => stored.extent.size == @slice_size())
}

pub fn StoredFilter.pass_rate(self, number: SliceNumber) -> F64 { @slices[number].pass_rate }

// These are the filter's first slices, going by the sizes and checksums in the footer.
pub spec fn StoredFilter.begins_with(self, loaded: [Slice]) -> Bool {
  loaded.size <= slices_per_filter and every number, slice in loaded { @has_slice(number, slice) }
}

pub spec fn StoredFilter.has_slice(self, number: Int, slice: Slice) -> Bool {
  slice.size == @slice_size() and @slices.get(number)?.extent.checksum == checked.checksum(slice)
}

pub fn Run.read_slice(self, section: Size, number: SliceNumber) -> Slice {
  claim if succeeds { @filters[section].has_slice(number, result) }

  Slice.of(@entries.read(@filters[section].slices[number].extent)) else fail @entries.damaged()
}

fn hashes_in(entries: SortedFile, range: Range) -> List<u64> {
  claim if succeeds {
    any SortedFile.read_range(_, _, encoded) returned span {
      every place in entry.places_in(encoded, span) {
        result.has(filter.hash(place.key.bytes(encoded)))
      }
    }
  }

  var encoded = List<u8>(), keys = List<Span>()
  span = entries.read_range(range, edit encoded)
  var at = span.start
  while at < span.end {
    invariant every place in entry.places_in(encoded, span) {
      keys.has(place.key) or entry.places_in(encoded, Span { start: at, end: span.end }).has(place)
    }

    place = entry.place_at(encoded[..span.end], at) else fail entries.damaged()
    keys.push(place.key)
    at = place.end
  }

  filter.hash_all(encoded, keys)
}

const keys_per_range = 2048

// Returns keys that cut a file into ranges that are worth a core's while.
fn cuts_for_hashing(entries: SortedFile) -> List<List<u8>> {
  entry_size = entries.data_size / max(entries.key_count, 1)
  entries.fences_every(min(keys_per_range * entry_size, part.part_size))
}

// A slice's size depends on the number of keys, which isn't known until they're all written. So
// they're read back a batch at a time, which takes far less memory than keeping their hashes would.
fn build_filter(
  entries: SortedFile,
  section: Size,
  cuts: [List<u8>],
  ranges_per_batch: Size = 48,
) -> List<Slice> {
  claim if succeeds {
    result.size == slices_per_filter and every hashes_of_batch returned groups {
      every hashes in groups {
        every key_hash in hashes { filter.holds(result, key_hash) }
      }
    }
  }

  key_count = entries.sections[section].key_count
  var slices = filter.empty_for(key_count), added = 0
  ranges = entries.range_of(section).cut_at(cuts)
  for batch in sorted_file.in_batches(ranges, range => entries.size_of(range), ranges_per_batch) {
    groups = hashes_of_batch(entries, batch)
    filter.add_keys(edit slices, groups)
    added += groups.sum(hashes => hashes.size)
  }

  // A key that was left out would be ruled out by its own file.
  if added != key_count { panic("a filter has all of its section's keys") }
  slices
}

fn hashes_of_batch(entries: SortedFile, batch: [Range]) -> List<List<u64>> {
  cores.map(batch, range => hashes_in(entries, range))
}

// Builds a section's filter, and writes it at `offset`, which it moves to the filter's end.
fn add_filter(
  entries: SortedFile,
  section: Size,
  cuts: [List<u8>],
  edit offset: Size,
) -> StoredFilter {
  claim if succeeds {
    any build_filter(_, of) returned built { of == section and result.begins_with(built) }
  }

  var slices = List<StoredSlice>()
  built = build_filter(entries, section, cuts)
  for number, bits in built {
    invariant slices.size == number and every done, stored in slices {
      stored.extent.size == built[done].size
        and stored.extent.checksum == checked.checksum(built[done])
    }

    entries.file.write_at(offset, bits)
    extent = Extent { offset, size: bits.size, checksum: checked.checksum(bits) }
    slices.push(StoredSlice { pass_rate: filter.pass_rate(bits), extent })
    offset = extent.end()
  }

  StoredFilter { slices }
}

// The run can be read at once, and is durable once `unsynced` has been synced.
pub data Written { run: Run, unsynced: io.File }

// Makes a run of a file that has just been written, by adding its filters and its footer.
pub fn finish(folder: io.Folder, take entries: SortedFile) -> Written {
  claim if succeeds {
    every section, stored in result.run.filters {
      any add_filter(_, of) returned added { of == section and identical(added, stored) }
    }
  }

  var filters = List<StoredFilter>(), offset = entries.data_size
  cuts = cuts_for_hashing(entries)
  for section in 0..entries.sections.size {
    filters.push(add_filter(entries, section, cuts, edit offset))
  }

  SortedFile { id, file, last_key, index, sections, .. } = take entries
  stamp = new_stamp()
  footer = Footer { id, last_key, groups: index.into_groups(), sections, filters, stamp }
  var ending = checked.seal(bytes.encode(footer))
  ending.put_le64(u64(ending.size) | (u64(footer_format) << 56))
  file.write_at(offset, ending)
  Written { run: Run.of(folder, folder.open(file_name(id)), footer), unsynced: file }
}
