// Tells the files that a crash has left from the user's own, which may be in the same folder.
//
// A run that was cut short may hold any bytes, so this goes by names. README.md reserves them.
import file_trees
import ./counts
import ./manifest { Manifest }
import ./sorted_file
import ./write_log

// No crash leaves an id this far past the log's. A session's ids get ahead of the manifest on the
// disk, but only by the commits in its backlog, times their flushes, times the ids of a flush.
// leftovers.tests checks that product against this. Raising this would take names from the user.
const max_lead = 10_000

// Returns the id in a run's or a log's name.
fn id_in(name: Str) -> Size? {
  id = try Size.of(try name.cut('.').0.parse_digits(10))
  if name == sorted_file.file_name(id) or name == write_log.file_name(id) { id } else { none }
}

// The user has an id if its file was there before the store came near it.
fn is_users(id: Size, current: Manifest) -> Bool {
  id >= current.log + max_lead or current.skipped.has(id)
}

// Returns the ids in the names of the user's files, which the store mustn't give to its own.
pub fn users_ids(names: [Text], current: Manifest) -> Set<Size> {
  Set.of(names.filter_map(name => id_in(name)).filter(id => is_users(id, current)))
}

// A save of NAME is first written to .NAME.DIGITS.saving~.
fn being_saved_in(name: Str) -> Str? {
  if not file_trees.is_unfinished(name) { return none }
  (try name.strip_prefix(".")?.strip_suffix(".saving~")).cut_last('.').0
}

// Returns true for a file that the store wrote and doesn't need.
pub fn is_leftover(name: Str, current: Manifest) -> Bool {
  if being_saved_in(name) is some(saved) {
    if id_in(saved) is some(id) { return not is_users(id, current) }
    return saved == manifest.file_name or saved == counts.file_name or saved == counts.recent_name
  }

  id = id_in(name) else return false
  if is_users(id, current) { return false }
  if name == write_log.file_name(id) { id != current.log } else { not current.runs.has(id) }
}
