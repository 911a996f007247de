// A run is a file of entries in order of key. It never changes once it's written.
//
// It holds blocks of entries, then the filter's slices, then a sealed footer, and last a trailer.
// The footer has the place and the checksum of every block and slice, so each can be read by
// itself. The trailer has the footer's size in seven bytes, and its format in one.
import bytes { Bytes }
import io
import ./block_index { BlockIndex, Extent, IndexBuilder }
import ./checked { Damaged }
import ./entry { Entry, Version }
import ./filter { Slice, SliceNumber, slices_per_filter }

// A block ends with the entry that brings it to this size. Smaller blocks are quicker to read, and
// need a larger index.
const block_size = 1024
const trailer_size = 8
const footer_format = 1

data StoredSlice { pass_rate: F64, extent: Extent }

// The index's first fence is the first key.
data IndexedFooter is Bytes {
  id: Size,
  key_count: Size,
  last_key: List<u8>,
  index: BlockIndex,
  slices: List<StoredSlice>,
} where slices.size == slices_per_filter

data Block { last_key: List<u8>, extent: Extent }

// Format 0, which is still read. Its blocks end at 4,096 bytes.
data Footer is Bytes {
  id: Size,
  key_count: Size,
  first_key: List<u8>,
  blocks: List<Block>,
  slices: List<StoredSlice>,
} where slices.size == slices_per_filter

fn Footer.indexed(self) -> IndexedFooter {
  var index = IndexBuilder.new(), fence = copy @first_key
  for block in @blocks {
    // Only a large value, which has its block to itself, can make a block this large.
    is_one_entry = block.extent.size > block.last_key.size + 3 * 4096
    index.add(if is_one_entry { block.last_key } else { fence }, block.extent)
    fence = key_after(block.last_key)
  }

  last_key = copy @blocks.last()?.last_key else []
  IndexedFooter { id: @id, key_count: @key_count, last_key, index: index.finish(), slices: @slices }
}

fn key_after(key: [u8]) -> List<u8> { concat([key, [0]]) }

pub type Run { file: io.File, footer: IndexedFooter }

pub fn file_name(id: Size) -> Text { "{id.zero_pad(6)}.run" }

pub fn open(folder: io.Folder, id: Size) -> Run {
  file = folder.open(file_name(id))
  footer = read_footer(file) else fail Damaged { file: file.name }
  if footer.id != id { fail Damaged { file: file.name } }
  Run { file, footer }
}

fn read_footer(file: io.File) -> IndexedFooter? {
  footer_end = try Size.of(file.size() - trailer_size)
  trailer = try file.read_exact(footer_end, trailer_size)
  footer_size = Size(trailer[..7].load_le64_padded())
  if footer_size > footer_end { return none }
  sealed = try file.read_exact(footer_end - footer_size, footer_size)
  encoded = try checked.unseal(sealed)
  match trailer[7] {
    0 => (try bytes.try_decode<Footer>(encoded)).indexed()
    run.footer_format => bytes.try_decode<IndexedFooter>(encoded)
    else => none
  }
}

pub fn Run.id(self) -> Size { @footer.id }

// Deletions count as keys.
pub fn Run.key_count(self) -> Size { @footer.key_count }

// Returns the size of the entries, without the filter or the footer.
pub fn Run.data_size(self) -> Size { @footer.slices[0].extent.offset }

pub fn Run.slice_size(self) -> Size { @footer.slices[0].extent.size }

pub fn Run.pass_rate(self, number: SliceNumber) -> F64 { @footer.slices[number].pass_rate }

fn Run.damaged(self) -> Damaged { Damaged { file: @file.name } }

fn Run.read(self, extent: Extent) -> List<u8> {
  contents = @file.read_exact(extent.offset, extent.size) else fail @damaged()
  if checked.checksum(contents) != extent.checksum { fail @damaged() }
  contents
}

pub fn Run.read_slice(self, number: SliceNumber) -> Slice {
  Slice.of(@read(@footer.slices[number].extent)) else fail @damaged()
}

// Returns true if the key is between the run's first and last, which takes no read to tell.
pub fn Run.spans(self, key: [u8]) -> Bool {
  @footer.key_count > 0 and @footer.index.first_fence[..] <= key <= @footer.last_key[..]
}

// Looks a key up, with one read.
pub fn Run.find(self, key: [u8]) -> Version? {
  require @spans(key)

  contents = @read(@footer.index.block_for(key, @footer.index.approach(key)))
  var at: Size = 0
  while at < contents.size {
    (found, end) = entry.read_at(contents, at) else fail @damaged()
    if found.key == key { return found.version() }
    at = end
  }

  none
}

// Reads a run's entries in order. The current one is `block[start..end]`.
pub type Scanner {
  run: read Run,
  blocks: List<Extent>,
  next_block: Size,
  block: List<u8>,
  start: Size,
  end: Size,
}

pub fn Scanner.new(run: Run) -> Scanner {
  blocks = run.footer.index.blocks_between([], none)
  var scanner = Scanner { run, blocks, next_block: 0, block: [], start: 0, end: 0 }
  scanner.advance()
  scanner
}

// Returns none after the last entry.
pub fn Scanner.current(self) -> Entry? { (try entry.read_at(@block, @start)).0 }

pub fn Scanner.advance(edit self) {
  @start = @end
  if @start == @block.size {
    next = @blocks.get(@next_block) else return
    @block = @run.read(next)
    @next_block += 1
    @start = 0
  }

  (_, end) = entry.read_at(@block, @start) else fail @run.damaged()
  @end = end
}

// Writes a new run. The file is complete and durable only once `finish` returns.
pub type Writer {
  out: Output,
  id: Size,
  block: List<u8> = [],
  index: IndexBuilder = IndexBuilder.new(),
  fence: List<u8> = [],
  was_large: Bool = false,
  last_key: List<u8> = [],
  hashes: List<u64> = [],
}

pub fn Writer.create(folder: io.Folder, id: Size) -> Writer {
  Writer { out: Output { file: folder.create_new(file_name(id), replacing: none) }, id }
}

pub fn Writer.add(edit self, added: Entry) {
  require @hashes.is_empty() or @last_key[..] < added.key

  // A large value gets a block to itself, so that lookups of other keys needn't read it.
  is_large = added.value is some(value) and value.size >= block_size
  if is_large and not @block.is_empty() { @end_block() }

  // A large value's block covers only its key. Other fences are as short as they can be.
  if @block.is_empty() {
    @fence = if @hashes.is_empty() or is_large {
      copy added.key
    } else if @was_large {
      key_after(@last_key)
    } else {
      copy added.key[..added.key.common_prefix(@last_key).size + 1]
    }
  }

  @was_large = is_large
  @last_key.clear()
  @last_key.extend(added.key)
  @hashes.push(filter.hash(added.key))
  added.append_to(edit @block)
  if @block.size >= block_size { @end_block() }
}

fn Writer.end_block(edit self) {
  @index.add(@fence, @out.add(@block))
  @block.clear()
}

pub fn Writer.finish(take self) -> Run {
  if not @block.is_empty() { @end_block() }

  var slices = List<StoredSlice>()
  for number in 0..slices_per_filter {
    slice = filter.build_slice(@hashes, number)
    slices.push(StoredSlice { pass_rate: filter.pass_rate(slice), extent: @out.add(slice) })
  }

  footer = IndexedFooter {
    id: @id,
    key_count: @hashes.size,
    last_key: @last_key,
    index: (take @index).finish(),
    slices,
  }

  sealed = @out.add(checked.seal(bytes.encode(footer)))
  _ = @out.add((u64(sealed.size) | (u64(footer_format) << 56)).le_bytes())
  @out.write_pending()
  @out.file.sync()
  Run { file: take @out.file, footer }
}

// Gathers small pieces into large writes.
type Output { file: io.File, pending: List<u8> = [], size: Size = 0 }

const write_size = 256 * 1024

fn Output.add(edit self, piece: [u8]) -> Extent {
  extent = Extent { offset: @size, size: piece.size, checksum: checked.checksum(piece) }
  @pending.extend(piece)
  @size += piece.size
  if @pending.size >= write_size { @write_pending() }
  extent
}

fn Output.write_pending(edit self) {
  @file.write_at(@size - @pending.size, @pending)
  @pending.clear()
}
