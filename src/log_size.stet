// Records how much of the log is durable, which tells a log that has lost writes from one whose
// last batch was torn by a crash.
//
// A size is only recorded once the log has been synced, so it's never too large. That's why the
// record needs no sync of its own: a power cut can leave an older one, or none, and that only means
// that less of the log is checked until it's next opened.
import io
import ./checked

const file_name = "log-size"

// A record has the log's id and its size, and is sealed. Each is written over the last.
const record_size = 8 + 8 + checked.checksum_size

// Returns 0 if nothing is known about this log.
pub fn load(folder: io.Folder, id: Size) -> u64 {
  file = folder.open(file_name) catch io.Error { reason: :missing, .. } { return 0 }
  sealed = file.read_exact(0, record_size) else return 0
  fields = checked.unseal(sealed) else return 0
  if fields.load_le64(0) == u64(id) { fields.load_le64(8) } else { 0 }
}

// The writes are durable either way, so a failure is logged and doesn't stop the store.
pub fn save(folder: io.Folder, id: Size, size: Size) {
  record = checked.seal(concat([u64(id).le_bytes(), u64(size).le_bytes()]))
  folder.open_to_write(file_name, durable: false).write_at(0, record) catch e {
    Log.line("the log's size wasn't saved: {e}")
  }
}
