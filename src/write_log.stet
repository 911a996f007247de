// The log has the writes that aren't in a run yet, so that they survive a crash.
//
// It has an opening, and then a series of batches, each with a header and then its entries. A batch
// is synced before the next is begun, so a crash can only tear the last one. A bad batch is damage
// if there's another after it, or if it was recorded as durable.
import io
import ./checked { Damaged }
import ./label { Label }
import ./log_size
import ./write_buffer { WriteBuffer }

// A header has the log's id, the header's own offset, the entries' size and their checksum, and is
// sealed. The first two keep stale bytes, or a value that holds a log, from passing for a header.
const header_size = 8 + 8 + 8 + 2 * checked.checksum_size

data Header { size: Size, checksum: u32 }

pub type WriteLog { pub readonly id: Size, appender: io.Appender }

pub fn file_name(id: Size) -> Text { "{id.zero_pad(6)}.log" }

// An opening is this and the log's stamp. An earlier release's log has none, and begins with its
// id.
const opening_mark = "tier-log"
const opening_size = opening_mark.size + 8

fn opening_for(label: Label) -> List<u8> {
  if label.stamp is some(stamp) { concat([opening_mark, stamp.le_bytes()]) } else { [] }
}

fn opening_of(contents: [u8]) -> [u8] {
  if contents.starts_with(opening_mark) { contents.first_items(opening_size) } else { [] }
}

fn header_for(id: Size, start: Size, entries: [u8]) -> List<u8> {
  var header = List<u8>()
  for field in [id, start, entries.size] { header.put_le64(u64(field)) }
  header.put_le32(checked.checksum(entries))
  checked.seal(header)
}

fn header_at(contents: [u8], id: Size, start: Size) -> Header? {
  sealed = try contents.slice(start, start + header_size)
  if sealed.le64(0) != u64(id) or sealed.le64(8) != u64(start) { return none }
  fields = try checked.unseal(sealed)
  Header { size: try Size.of(try fields.le64(16)), checksum: try fields.le32(24) }
}

fn entries_at(contents: [u8], id: Size, start: Size) -> [u8]? {
  header = try header_at(contents, id, start)
  entries = try contents.slice(start + header_size, start + header_size + header.size)
  if checked.checksum(entries) == header.checksum { entries } else { none }
}

// Bytes whose sync has failed still read back, but no later sync saves them, and a power cut would
// then take the batches after them too. So this empty file stands while a batch is in doubt. It
// needn't be durable, since after a power cut the log reads as the disk has it.
pub const doubt_mark = "syncing"

pub fn create(folder: io.Folder, label: Label) {
  folder.save(file_name(label.id), opening_for(label))
}

// Returns true if the file is a log, of any store's, that has never had a write.
pub fn is_blank(folder: io.Folder, found: io.Entry) -> Bool {
  if found.stat.size > opening_size { return false }
  contents = folder.read(found.name)
  opening_of(contents) == contents
}

// Returns the logged writes, and cuts off a batch that a crash tore.
pub fn recover(folder: io.Folder, label: Label) -> WriteBuffer {
  (id, opening) = (label.id, opening_for(label))
  var contents = folder.read(file_name(id))
  recorded = log_size.load(folder, id)
  damaged = Damaged { file: folder.name_of(file_name(id)) }

  // A log that has lost even its opening is like any other that has lost its end.
  if recorded == 0 and contents.size < opening.size and opening.starts_with(contents) {
    create(folder, label)
    contents = opening
  }

  if opening_of(contents) != opening { fail damaged }
  if folder.exists(doubt_mark) {
    folder.save(file_name(id), contents)
    folder.remove(doubt_mark, durable: false)
  }

  // The entries move up over the headers, so that the file's bytes can become the buffer.
  var end: Size = opening.size, kept: Size = 0
  while entries_at(contents, id, end)?.size is some(size) {
    contents.copy_items(end + header_size, kept, size)
    kept += size
    end += header_size + size
  }

  if u64(end) < recorded { fail damaged }
  for later in end + 1..contents.size {
    if header_at(contents, id, later) is not none { fail damaged }
  }

  is_empty = contents.size == opening.size
  contents.truncate(kept)
  buffer = WriteBuffer.of(contents) else fail damaged
  var appender = folder.open_appender(file_name(id))
  appender.cut_to(end)

  // An earlier release left no mark if it was killed between its write and its sync.
  if not is_empty { appender.file.sync() }
  if end > opening.size and u64(end) > recorded { log_size.save(folder, id, end) }
  buffer
}

// Opens a log that has been created or recovered, to add to it. That may have been long ago.
pub fn open(folder: io.Folder, label: Label) -> WriteLog {
  appender = folder.open_appender(file_name(label.id))
  start = appender.file.read_exact(0, opening_size) else []
  if opening_of(start) != opening_for(label) { fail Damaged { file: appender.file.name } }
  WriteLog { id: label.id, appender }
}

// A larger batch takes two writes, which saves copying it.
const max_copied = 256 << 10

// Adds encoded entries as one batch, and makes them durable.
pub fn WriteLog.add(edit self, folder: io.Folder, entries: [u8]) {
  claim @id == old @id
  claim if succeeds { @appender.synced_size == @appender.size }
  claim if succeeds {
    @appender.added == old @appender.added + header_for(@id, old @appender.size, entries) + entries
  }

  // The mark stands from before the batch is written until it's durable or cut off.
  claim before io.Appender.add(_, _) {
    any io.Folder.open_to_write(_, name) returned _ { name == doubt_mark }
  }

  claim before io.Folder.remove(_, name) {
    name == doubt_mark and (io.Appender.sync returned _ or io.Appender.cut_to returned _)
  }

  // The new size is recorded, and not before it's durable.
  claim if succeeds { log_size.save(id: @id, size: @appender.size) called }
  claim before log_size.save(_, _, size) {
    any io.Appender.sync(synced) returned _ { synced.synced_size == size }
  }

  start = @appender.size
  _ = folder.open_to_write(doubt_mark, durable: false)
  @write_and_sync(header_for(@id, start, entries), entries) catch failure {
    // Once the batch is cut off, the log needn't be saved again, which a full disk would refuse.
    {
      @appender.cut_to(start)
      folder.remove(doubt_mark, durable: false)
    } catch _ {}

    fail failure
  }

  folder.remove(doubt_mark, durable: false)
  log_size.save(folder, @id, @appender.size)
}

fn WriteLog.write_and_sync(edit self, header: [u8], entries: [u8]) {
  if entries.size <= max_copied {
    @appender.add(concat([header, entries]))
  } else {
    @appender.add(header)
    @appender.add(entries)
  }

  @appender.sync()
}
