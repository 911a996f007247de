// Blocks of entries in order of key, with their index. That's all that a merge needs. With filters
// and a footer after the blocks, it becomes a run.
//
// So a `SortedFile` is either a draft or the entries of a `Run`. What README.md and the help call a
// sorted file is the whole `Run`.
import cores
import io
import net { ThisCore }
import ./block_index { Approach, BlockIndex, Extent, IndexBuilder }
import ./checked { Damaged }
import ./entry { Place, Span, entry_for, places_in }
import ./part { Part, huge_size }

// How many keys a section has, unless it's its file's last.
pub type SectionSize = Int where it >= 1

// A stretch of a file's keys that has a filter of its own. It ends where the next one begins.
pub data Section { first_key: List<u8>, key_count: Size }

pub data SortedFile {
  id: Size,
  file: io.File,
  key_count: Size,      // Deletions count as keys.
  data_size: Size,      // where the blocks end
  first_key: List<u8>,  // This is the index's first fence too.
  last_key: List<u8>,
  index: BlockIndex,
  sections: List<Section>,
  reopened: List<io.File> = [],  // the same file, for other cores

  // A huge block is one entry, and its fence is that entry's key. Format 0 didn't see to that.
  isolates_huge: Bool = true,
}

pub fn file_name(id: Size) -> Text { "{id.zero_pad(6)}.run" }

pub fn key_after(key: [u8]) -> List<u8> { concat([key, [0]]) }

// The keys from `low` up to `high`, but not `high` itself. None is no upper limit.
pub data Range { low: List<u8>, high: List<u8>? }

// Returns the ranges that these sorted keys cut all keys into.
pub fn ranges_around(cuts: [List<u8>]) -> List<Range> {
  List.filled_by(cuts.size + 1, n => Range { low: cuts.get(n - 1) else [], high: cuts.get(n) })
}

// Returns the ranges that these sorted keys cut this one into. It isn't cut at those outside it.
pub fn Range.cut_at(self, keys: [List<u8>]) -> List<Range> {
  later = keys[keys.partition_point(key => key <= @low)..]
  inside = if @high is some(high) {
    later[..later.partition_point(key => key < high)]
  } else {
    later
  }

  var ranges = ranges_around(inside)
  ranges[0].low = @low
  ranges[inside.size].high = @high
  ranges
}

const max_handles = 4
const least_reopened_size = 1 << 20

// Cores that read through one handle slow each other down, since each read updates its count of
// users. Handles are scarce too, so only a large file gets more.
pub fn SortedFile.reopen_for_cores(edit self, folder: io.Folder) {
  if @data_size < least_reopened_size { return }
  for _ in 1..min(cores.count(), max_handles) { @reopened.push(folder.open(file_name(@id))) }
}

pub fn SortedFile.damaged(self) -> Damaged { Damaged { file: @file.name } }

pub fn SortedFile.read(self, extent: Extent) -> List<u8> {
  claim if succeeds {
    result.size == extent.size and checked.checksum(result) == extent.checksum
  }

  contents = @file.read_exact(extent.offset, extent.size) else fail @damaged()
  @check(extent, contents)
  contents
}

// This blocks, which is quicker than `File.read_at`'s wait when the bytes are in the page cache.
fn SortedFile.read_into(self, offset: Size, edit into: [u8]) {
  file = @reopened.get(ThisCore.me() % max_handles - 1) else @file
  match Disk.read_at(file.handle, offset, edit into) {
    :ok(size) => if size < into.size { fail @damaged() }
    :failed(reason) => fail @file.error(reason)
  }
}

fn SortedFile.check(self, extent: Extent, contents: [u8]) {
  if checked.checksum(contents) != extent.checksum { fail @damaged() }
}

pub spec fn SortedFile.covers(self, key: [u8]) -> Bool { @first_key <= key <= @last_key }

pub fn SortedFile.range_of(self, section: Size) -> Range {
  Range { low: @sections[section].first_key, high: @sections.get(section + 1)?.first_key }
}

// Begins a lookup of a key that the file covers.
pub fn SortedFile.approach(self, key: [u8]) -> Approach { @index.approach(key) }

spec fn entry_in(block: [u8], start: Size, key: [u8]) -> Place? {
  entry_for(block, places_in(block, Span { start, end: min(block.size, 1 << 56) }), key)
}

// A lookup's block is larger than its caller has room for, and wasn't read.
pub data TooLarge {}

// Finishes a lookup, with one read into `scratch`, and returns where the key's entry is in that.
pub fn SortedFile.find(
  self,
  key: [u8],
  approach: Approach,
  edit scratch: List<u8>,
  max_size: Size = Size.largest(),
) -> Place? {
  // The answer is the key's entry in the block that the index names, and that block isn't damaged.
  claim if succeeds {
    any BlockIndex.block_for(index, asked, from) returned extent {
      identical(index, @index)
        and asked == key
        and from == approach
        and extent.size <= scratch.size
        and checked.checksum(scratch[..extent.size]) == extent.checksum
        and result == entry_in(scratch[..extent.size], 0, key)
    }
  }

  // Only a block that's over the limit is refused, and no room is made for it.
  claim if fails TooLarge(_) {
    scratch.size == old scratch.size
      and any BlockIndex.block_for returned extent { extent.size > max_size }
  }

  extent = @index.block_for(key, approach)
  if extent.size > max_size { fail TooLarge {} }
  scratch.grow_to(extent.size, 0)
  edit block = scratch[..extent.size]
  @read_into(extent.offset, edit block)
  @check(extent, block)

  var at: Size = 0
  while at < block.size {
    invariant at <= block.size and entry_in(block, at, key) == entry_in(block, 0, key)

    prove block[..block.size] == block
    place = entry.place_at(block, at) else fail @damaged()
    if place.key.of(block) == key { return place }
    at = place.end
  }

  none
}

// Returns fences that cut the file into stretches of at least `size` bytes.
pub fn SortedFile.fences_every(self, size: Size) -> List<List<u8>> {
  var fences = List<List<u8>>(), due: Int = size
  @index.each_group((fence, offset) => {
    if offset >= due {
      fences.push(copy fence)
      due = offset + size
    }
  })

  fences
}

pub fn SortedFile.huge_fences(self) -> List<List<u8>> { @index.fences_of_blocks_from(huge_size) }

fn is_huge(block: Extent?) -> Bool { block is some(extent) and extent.size >= huge_size }

// A block's keys are all at least its fence. So one whose fence is `high` has no key below that.
fn SortedFile.block_begins_at(self, high: [u8]) -> Bool { @index.fence_for(high) == high }

// This is about a huge block that `low` falls in. Its fence is its only key, and is at most `low`.
// So unless they're equal, that key is below `low`. A key below the first falls in no block.
fn SortedFile.huge_block_ends_before(self, low: [u8]) -> Bool {
  @isolates_huge and low > @first_key[..] and @index.fence_for(low) != low
}

// Returns the blocks that may have keys in a range, in order.
//
// The index also gives the blocks that the range's two ends fall in, which may have none of its
// keys. That's only worth finding out for a huge block, since finding a fence takes another search.
fn SortedFile.blocks_in(self, range: Range) -> List<Extent> {
  low = range.low[..]
  high = if range.high is some(key) { key[..] } else { none }
  if low > @last_key[..] { return [] }
  var blocks = @index.blocks_between(low, high)
  if is_huge(blocks.last()) and high is some(key) and @block_begins_at(key) { _ = blocks.pop() }
  if is_huge(blocks.first()) and @huge_block_ends_before(low) { _ = blocks.remove(0) }

  blocks
}

// Returns how many bytes `read_range` reads.
pub fn SortedFile.size_of(self, range: Range) -> Int { @blocks_in(range).sum(block => block.size) }

// The cores share this much room for the ranges that they're working on, however many cores there
// are.
const max_batch_size = 16 << 20

// Cuts ranges into batches that may be read at once. A range that needs more room is by itself.
pub fn in_batches(
  ranges: [Range],
  size_of: fn(Range) -> Int,
  max_count: Size = Size.largest(),
) -> List<[Range]> {
  var batches = List<[Range]>(), start: Size = 0, size = 0
  for at, range in ranges {
    more = size_of(range)
    if at > start and (size + more > max_batch_size or at - start == max_count) {
      batches.push(ranges[start..at])
      (start, size) = (at, 0)
    }

    size += more
  }

  batches.push(ranges[start..])
  batches
}

// Reads the entries in a range, and returns where they are. It adds their blocks to `entries`.
pub fn SortedFile.read_range(self, range: Range, edit entries: List<u8>) -> Span {
  // Every block that's read has to match its checksum.
  claim if succeeds {
    every SortedFile.blocks_in returned blocks {
      every block in blocks {
        from = old entries.size + block.offset - blocks[0].offset
        entries.slice(from, from + block.size) is some(contents)
          and checked.checksum(contents) == block.checksum
      }
    }
  }

  start = entries.size
  blocks = @blocks_in(range)
  first = blocks.first() else return Span { start, end: start }
  last = blocks[blocks.size - 1]
  entries.grow_by(last.end() - first.offset, 0)
  @read_into(first.offset, edit entries[start..])
  for block in blocks {
    @check(block, entries[start + block.offset - first.offset..][..block.size])
  }

  from = @first_at_least(range.low, entries, start)
  limit = range.high else return Span { start: from, end: entries.size }
  Span { start: from, end: @first_at_least(limit, entries, max(from, entries.size - last.size)) }
}

// Returns where the first entry from `start` on with at least this key is, or else where they end.
fn SortedFile.first_at_least(self, key: [u8], entries: [u8], start: Size) -> Size {
  var at = start
  while at < entries.size {
    place = entry.place_at(entries, at) else fail @damaged()
    if place.key.of(entries) >= key { break }
    at = place.end
  }

  at
}

// Writes a new sorted file.
pub type Writer {
  file: io.File,
  id: Size,
  section_size: SectionSize,
  sections: List<Section> = [],
  size: Size = 0,
  key_count: Size = 0,
  index: IndexBuilder = IndexBuilder.new(),
  last_key: List<u8> = [],
  is_last_large: Bool = false,
  pub readonly merged_size: Size = 0,
}

pub fn Writer.create(folder: io.Folder, id: Size, section_size: SectionSize) -> Writer {
  Writer { file: folder.create_new(file_name(id), replacing: none), id, section_size }
}

// Makes a part of each item, on all cores, and adds the parts in order.
pub fn Writer.add_parts<T: Any, E: Copy>(
  take self,
  items: [T],
  make_part: concurrent fn(T) -> Part fails E,
) -> Writer {
  cores.fold(items, :in_order, self, make_part, (edit writer, take made) => writer.add(made))
}

// Adds a block to the index, under a fence that's above the keys before it and at most its own.
inline fn Writer.list(edit self, extent: Extent, first_key: [u8], is_large: Bool) {
  claim IndexBuilder.add.calls.size == 1
  claim before IndexBuilder.add(_, fence, block) {
    block == extent
      and fence <= first_key
      and (if extent.offset == 0 { fence == first_key } else { old @last_key < fence })
  }

  if extent.offset > 0 and first_key <= @last_key[..] { panic("keys are added in order") }
  proof fences_fit(@last_key, first_key)

  // A large entry's block covers only its key. Other fences are as short as they can be.
  if extent.offset == 0 or is_large {
    @index.add(first_key, extent)
  } else if @is_last_large {
    @index.add(key_after(@last_key), extent)
  } else {
    @index.add(first_key[..first_key.common_prefix(@last_key).size + 1], extent)
  }
}

proof fn fences_fit(last_key: [u8], key: [u8]) {
  spec shared = entry.shared_size(key, last_key)
  claim if last_key < key {
    last_key < last_key + [0] <= key and shared < key.size and last_key < key[..shared + 1] <= key
  }
}

// Counts a part's keys into the sections. Its entries are only read if a section begins among them.
fn Writer.fill_sections(edit self, added: Part) {
  var left = added.key_count, at: Size = 0
  while left > 0 {
    if (@sections.last()?.key_count else @section_size) == @section_size {
      @sections.push(Section {
        first_key: copy added.place_at(at).key.of(added.entries),
        key_count: 0,
      })
    }

    edit section = @sections[@sections.size - 1]
    count = min(left, @section_size - section.key_count)
    section.key_count += count
    left -= count
    if left > 0 {
      for _ in 0..count { at = added.place_at(at).end }
    }
  }
}

// The part's keys have to be above those that were added before.
pub fn Writer.add(edit self, added: Part) {
  @file.write_at(@size, added.entries)
  for block in added.blocks {
    offset = @size + block.entries.start
    extent = Extent { offset, size: block.entries.size(), checksum: block.checksum }
    @list(extent, block.first_key.of(added.entries), block.is_large())
    @last_key.clear()
    @last_key.extend(block.last_key.of(added.entries))
    @is_last_large = block.is_large()
  }

  @fill_sections(added)
  @size += added.entries.size
  @key_count += added.key_count
  @merged_size += added.merged_size
}

pub fn Writer.finish(take self) -> SortedFile {
  Writer { file, id, sections, size, key_count, index, last_key, .. } = take self
  blocks = BlockIndex.of(index.finish())
  first_key = copy blocks.first_fence()
  SortedFile { id, file, key_count, data_size: size, first_key, last_key, index: blocks, sections }
}
