// A run is a file of entries in order of key. It never changes once it's written.
//
// It holds blocks of entries, then the filter's slices, then a sealed footer, and last the footer's
// size in eight bytes. The footer has the place and the checksum of every block and slice, so each
// can be read by itself.
import bytes { Bytes }
import io
import ./checked { Damaged }
import ./entry { Entry, Version }
import ./filter { Slice, SliceNumber, slices_per_filter }

// A block ends with the entry that brings it to this size.
const block_size = 4096
const trailer_size = 8

data Extent { offset: Size, size: Size, checksum: u32 }
data Block { last_key: List<u8>, extent: Extent }
data StoredSlice { pass_rate: F64, extent: Extent }

data Footer is Bytes {
  id: Size,
  key_count: Size,
  first_key: List<u8>,
  blocks: List<Block>,
  slices: List<StoredSlice>,
} where slices.size == slices_per_filter

pub type Run { file: io.File, footer: Footer }

pub fn file_name(id: Size) -> Text { "{id.zero_pad(6)}.run" }

pub fn open(folder: io.Folder, id: Size) -> Run {
  file = folder.open(file_name(id))
  footer = read_footer(file) else fail Damaged { file: file.name }
  if footer.id != id { fail Damaged { file: file.name } }
  Run { file, footer }
}

fn read_footer(file: io.File) -> Footer? {
  footer_end = try Size.of(file.size() - trailer_size)
  trailer = try file.read_exact(footer_end, trailer_size)
  footer_size = try Size.of(try trailer.le64(0))
  if footer_size > footer_end { return none }
  sealed = try file.read_exact(footer_end - footer_size, footer_size)
  bytes.try_decode<Footer>(try checked.unseal(sealed))
}

pub fn Run.id(self) -> Size { @footer.id }

// Deletions count as keys.
pub fn Run.key_count(self) -> Size { @footer.key_count }

// Returns the size of the entries, without the filter or the footer.
pub fn Run.data_size(self) -> Size { @footer.slices[0].extent.offset }

pub fn Run.slice_size(self) -> Size { @footer.slices[0].extent.size }

pub fn Run.pass_rate(self, number: SliceNumber) -> F64 { @footer.slices[number].pass_rate }

fn Run.damaged(self) -> Damaged { Damaged { file: @file.name } }

fn Run.read(self, extent: Extent) -> List<u8> {
  contents = @file.read_exact(extent.offset, extent.size) else fail @damaged()
  if checked.checksum(contents) != extent.checksum { fail @damaged() }
  contents
}

pub fn Run.read_slice(self, number: SliceNumber) -> Slice {
  Slice.of(@read(@footer.slices[number].extent)) else fail @damaged()
}

// Returns true if the key is between the run's first and last, which takes no read to tell.
pub fn Run.spans(self, key: [u8]) -> Bool {
  @footer.blocks.last() is some(last) and @footer.first_key[..] <= key <= last.last_key[..]
}

// Looks a key up, with one read.
pub fn Run.find(self, key: [u8]) -> Version? {
  require @spans(key)

  index = @footer.blocks.partition_point(block => block.last_key[..] < key)
  contents = @read(@footer.blocks[index].extent)
  var at: Size = 0
  while at < contents.size {
    (found, end) = entry.read_at(contents, at) else fail @damaged()
    if found.key == key { return found.version() }
    at = end
  }

  none
}

// Reads a run's entries in order. The current one is `block[start..end]`.
pub type Scanner { run: read Run, next_block: Size, block: List<u8>, start: Size, end: Size }

pub fn Scanner.new(run: Run) -> Scanner {
  var scanner = Scanner { run, next_block: 0, block: [], start: 0, end: 0 }
  scanner.advance()
  scanner
}

// Returns none after the last entry.
pub fn Scanner.current(self) -> Entry? { (try entry.read_at(@block, @start)).0 }

pub fn Scanner.advance(edit self) {
  @start = @end
  if @start == @block.size {
    next = @run.footer.blocks.get(@next_block) else return
    @block = @run.read(next.extent)
    @next_block += 1
    @start = 0
  }

  (_, end) = entry.read_at(@block, @start) else fail @run.damaged()
  @end = end
}

// Writes a new run. The file is complete and durable only once `finish` returns.
pub type Writer {
  out: Output,
  id: Size,
  block: List<u8> = [],
  blocks: List<Block> = [],
  first_key: List<u8> = [],
  last_key: List<u8> = [],
  hashes: List<u64> = [],
}

pub fn Writer.create(folder: io.Folder, id: Size) -> Writer {
  Writer { out: Output { file: folder.create_new(file_name(id), replacing: none) }, id }
}

pub fn Writer.add(edit self, added: Entry) {
  require @hashes.is_empty() or @last_key[..] < added.key

  // A large value gets a block to itself, so that lookups of the keys before it needn't read it.
  is_large = added.value is some(value) and value.size >= block_size
  if is_large and not @block.is_empty() { @end_block() }

  if @hashes.is_empty() { @first_key = copy added.key }
  @last_key.clear()
  @last_key.extend(added.key)
  @hashes.push(filter.hash(added.key))
  added.append_to(edit @block)
  if @block.size >= block_size { @end_block() }
}

fn Writer.end_block(edit self) {
  @blocks.push(Block { last_key: @last_key, extent: @out.add(@block) })
  @block.clear()
}

pub fn Writer.finish(take self) -> Run {
  if not @block.is_empty() { @end_block() }

  var slices = List<StoredSlice>()
  for number in 0..slices_per_filter {
    slice = filter.build_slice(@hashes, number)
    slices.push(StoredSlice { pass_rate: filter.pass_rate(slice), extent: @out.add(slice) })
  }

  footer = Footer {
    id: @id,
    key_count: @hashes.size,
    first_key: @first_key,
    blocks: take @blocks,
    slices,
  }

  sealed = @out.add(checked.seal(bytes.encode(footer)))
  _ = @out.add(u64(sealed.size).le_bytes())
  @out.write_pending()
  @out.file.sync()
  Run { file: take @out.file, footer }
}

// Gathers small pieces into large writes.
type Output { file: io.File, pending: List<u8> = [], size: Size = 0 }

const write_size = 256 * 1024

fn Output.add(edit self, piece: [u8]) -> Extent {
  extent = Extent { offset: @size, size: piece.size, checksum: checked.checksum(piece) }
  @pending.extend(piece)
  @size += piece.size
  if @pending.size >= write_size { @write_pending() }
  extent
}

fn Output.write_pending(edit self) {
  @file.write_at(@size - @pending.size, @pending)
  @pending.clear()
}
