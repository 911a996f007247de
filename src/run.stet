// A run is a file of entries in order of key. It never changes once it's written.
//
// It holds blocks of entries, then the filter's slices, then a sealed footer, and last a trailer.
// The footer has the place and the checksum of every block and slice, so each can be read by
// itself. The trailer has the footer's size in seven bytes, and its format in one.
import bytes { Bytes }
import cores
import io
import ./block_index { Approach, BlockIndex, Extent, IndexBuilder }
import ./checked { Damaged }
import ./entry { Place, Span }
import ./filter { Slice, SliceNumber, slices_per_filter }
import ./part { Part }

const trailer_size = 8
const footer_format = 1

data StoredSlice { pass_rate: F64, extent: Extent }

// The index's first fence is the first key.
data IndexedFooter is Bytes {
  id: Size,
  key_count: Size,
  last_key: List<u8>,
  index: BlockIndex,
  slices: List<StoredSlice>,
} where slices.size == slices_per_filter

data Block { last_key: List<u8>, extent: Extent }

// Format 0, which is still read. Its blocks end at 4,096 bytes.
data Footer is Bytes {
  id: Size,
  key_count: Size,
  first_key: List<u8>,
  blocks: List<Block>,
  slices: List<StoredSlice>,
} where slices.size == slices_per_filter

fn Footer.indexed(self) -> IndexedFooter {
  var index = IndexBuilder.new(), fence = copy @first_key
  for block in @blocks {
    // Only a large value, which has its block to itself, can make a block this large.
    is_one_entry = block.extent.size > block.last_key.size + 3 * 4096
    index.add(if is_one_entry { block.last_key } else { fence }, block.extent)
    fence = key_after(block.last_key)
  }

  last_key = copy @blocks.last()?.last_key else []
  IndexedFooter { id: @id, key_count: @key_count, last_key, index: index.finish(), slices: @slices }
}

fn key_after(key: [u8]) -> List<u8> { concat([key, [0]]) }

pub type Run { file: io.File, footer: IndexedFooter }

pub fn file_name(id: Size) -> Text { "{id.zero_pad(6)}.run" }

pub fn open(folder: io.Folder, id: Size) -> Run {
  file = folder.open(file_name(id))
  footer = read_footer(file) else fail Damaged { file: file.name }
  if footer.id != id { fail Damaged { file: file.name } }
  Run { file, footer }
}

fn read_footer(file: io.File) -> IndexedFooter? {
  footer_end = try Size.of(file.size() - trailer_size)
  trailer = try file.read_exact(footer_end, trailer_size)
  footer_size = Size(trailer[..7].load_le64_padded())
  if footer_size > footer_end { return none }
  sealed = try file.read_exact(footer_end - footer_size, footer_size)
  encoded = try checked.unseal(sealed)
  match trailer[7] {
    0 => (try bytes.try_decode<Footer>(encoded)).indexed()
    run.footer_format => bytes.try_decode<IndexedFooter>(encoded)
    else => none
  }
}

pub fn Run.id(self) -> Size { @footer.id }

// Deletions count as keys.
pub fn Run.key_count(self) -> Size { @footer.key_count }

// Returns the size of the entries, without the filter or the footer.
pub fn Run.data_size(self) -> Size { @footer.slices[0].extent.offset }

pub fn Run.slice_size(self) -> Size { @footer.slices[0].extent.size }

pub fn Run.pass_rate(self, number: SliceNumber) -> F64 { @footer.slices[number].pass_rate }

fn Run.damaged(self) -> Damaged { Damaged { file: @file.name } }

fn Run.read(self, extent: Extent) -> List<u8> {
  contents = @file.read_exact(extent.offset, extent.size) else fail @damaged()
  @check(extent, contents)
  contents
}

// This blocks, which is quicker than `File.read_at`'s wait when the bytes are in the page cache.
fn Run.read_into(self, offset: Size, edit into: [u8]) {
  match Disk.read_at(@file.handle, offset, edit into) {
    :ok(size) => if size < into.size { fail @damaged() }
    :failed(reason) => fail @file.error(reason)
  }
}

fn Run.check(self, extent: Extent, contents: [u8]) {
  if checked.checksum(contents) != extent.checksum { fail @damaged() }
}

pub fn Run.read_slice(self, number: SliceNumber) -> Slice {
  Slice.of(@read(@footer.slices[number].extent)) else fail @damaged()
}

pub fn Run.first_key(self) -> [u8] { @footer.index.first_fence }

pub fn Run.last_key(self) -> [u8] { @footer.last_key }

// Returns true if the key is between the run's first and last, which takes no read to tell.
pub fn Run.spans(self, key: [u8]) -> Bool {
  @footer.key_count > 0 and @first_key() <= key <= @last_key()
}

// Begins a lookup of a key that the run spans.
pub fn Run.approach(self, key: [u8]) -> Approach { @footer.index.approach(key) }

// Finishes a lookup, with one read into `scratch`, and returns where the key's entry is in that.
pub fn Run.find(self, key: [u8], approach: Approach, edit scratch: List<u8>) -> Place? {
  extent = @footer.index.block_for(key, approach)
  scratch.grow_to(extent.size, 0)
  edit block = scratch[..extent.size]
  @read_into(extent.offset, edit block)
  @check(extent, block)

  var at: Size = 0
  while at < block.size {
    place = entry.place_at(block, at) else fail @damaged()
    if place.key.of(block) == key { return place }
    at = place.end
  }

  none
}

// Returns fences that cut the run into stretches of at least `size` bytes.
pub fn Run.fences_every(self, size: Size) -> List<List<u8>> {
  var fences = List<List<u8>>(), due: Int = 0
  @footer.index.each_block((fence, block) => {
    if block.offset >= due {
      fences.push(copy fence)
      due = block.offset + size
    }
  })

  fences
}

// Reads the entries whose keys are at least `low` and below `high`, and returns where they are. It
// adds their blocks to `entries`.
pub fn Run.read_range(self, low: [u8], high: [u8]?, edit entries: List<u8>) -> Span {
  start = entries.size
  if low > @footer.last_key[..] { return Span { start, end: start } }
  blocks = @footer.index.blocks_between(low, high)
  first = blocks.first() else return Span { start, end: start }
  last = blocks[blocks.size - 1]
  entries.grow_by(last.end() - first.offset, 0)
  @read_into(first.offset, edit entries[start..])
  for block in blocks {
    @check(block, entries[start + block.offset - first.offset..][..block.size])
  }

  from = @first_at_least(low, entries, start)
  limit = high else return Span { start: from, end: entries.size }
  Span { start: from, end: @first_at_least(limit, entries, max(from, entries.size - last.size)) }
}

// Returns where the first entry from `start` on with at least this key is, or else where they end.
fn Run.first_at_least(self, key: [u8], entries: [u8], start: Size) -> Size {
  var at = start
  while at < entries.size {
    place = entry.place_at(entries, at) else fail @damaged()
    if place.key.of(entries) >= key { break }
    at = place.end
  }

  at
}

// Writes a new run. The file is complete once `finish` returns.
pub type Writer {
  file: io.File,
  id: Size,
  size: Size = 0,
  index: IndexBuilder = IndexBuilder.new(),
  last_key: List<u8> = [],
  is_last_large: Bool = false,
  hashes: List<u64> = [],
  slices: List<StoredSlice> = [],
}

pub fn Writer.create(folder: io.Folder, id: Size) -> Writer {
  Writer { file: folder.create_new(file_name(id), replacing: none), id }
}

// Makes a part of each item, on all cores, and adds the parts in order.
pub fn Writer.add_parts<T: Any, E: Copy>(
  take self,
  items: [T],
  make_part: concurrent fn(T) -> Part fails E,
) -> Writer {
  cores.fold(items, :in_order, self, make_part, (edit writer, take made) => writer.add(made))
}

// The part's keys have to be above those that were added before.
pub fn Writer.add(edit self, added: Part) {
  start = @write(added.entries)
  for block in added.blocks {
    first_key = block.first_key.of(added.entries)
    offset = start + block.entries.start
    extent = Extent { offset, size: block.entries.size(), checksum: block.checksum }
    if offset > 0 and first_key <= @last_key[..] { panic("keys are added in order") }

    // A large entry's block covers only its key. Other fences are as short as they can be.
    if offset == 0 or block.is_large() {
      @index.add(first_key, extent)
    } else if @is_last_large {
      @index.add(key_after(@last_key), extent)
    } else {
      @index.add(first_key[..first_key.common_prefix(@last_key).size + 1], extent)
    }

    @last_key.clear()
    @last_key.extend(block.last_key.of(added.entries))
    @is_last_large = block.is_large()
  }

  @hashes.extend(added.hashes)
}

// Returns where the bytes start in the file.
fn Writer.write(edit self, piece: [u8]) -> Size {
  @file.write_at(@size, piece)
  @size += piece.size
  @size - piece.size
}

data BuiltSlice { bits: Slice, pass_rate: F64, checksum: u32 }

fn build_slice(hashes: [u64], number: SliceNumber) -> BuiltSlice {
  bits = filter.build_slice(hashes, number)
  BuiltSlice { pass_rate: filter.pass_rate(bits), checksum: checked.checksum(bits), bits }
}

fn Writer.add_slice(edit self, slice: BuiltSlice) {
  extent = Extent { offset: @write(slice.bits), size: slice.bits.size, checksum: slice.checksum }
  @slices.push(StoredSlice { pass_rate: slice.pass_rate, extent })
}

// The run can be read at once, and is durable once its writer's file has been synced.
pub data Written { run: Run, unsynced: io.File }

pub fn Writer.finish(take self, folder: io.Folder) -> Written {
  hashes = @hashes.take()
  var done = cores.fold(
    List<SliceNumber>.filled_by(slices_per_filter, number => number),
    :in_order,
    self,
    number => build_slice(hashes, number),
    (edit writer, take slice) => writer.add_slice(slice),
  )

  footer = IndexedFooter {
    id: done.id,
    key_count: hashes.size,
    last_key: done.last_key,
    index: replace(edit done.index, IndexBuilder.new()).finish(),
    slices: done.slices,
  }

  var ending = checked.seal(bytes.encode(footer))
  ending.put_le64(u64(ending.size) | (u64(footer_format) << 56))
  _ = done.write(ending)
  Written { run: Run { file: folder.open(file_name(done.id)), footer }, unsynced: take done.file }
}
