// Tells the files that a crash has left from the user's own, which may be in the same folder.
//
// A run that was cut short may hold any bytes, so this goes by names. README.md reserves them.
import file_trees
import ./counts
import ./manifest { Manifest }
import ./sorted_file
import ./write_log

// A session's ids run ahead of the manifest on the disk, by up to 32 commits in its backlog. Each
// has up to 32 flushes, and those take under three ids each. So no crash leaves an id this far past
// the log's.
const max_lead = 10_000

// Returns the id in a run's or a log's name.
fn id_in(name: Str) -> Size? {
  id = try Size.of(try name.cut('.').0.parse_digits(10))
  if name == sorted_file.file_name(id) or name == write_log.file_name(id) { id } else { none }
}

// The user has an id if its file was there before the store came near it.
fn is_users(id: Size, current: Manifest) -> Bool {
  id >= current.log + max_lead or current.skipped.has(id)
}

// Returns the ids in the names of the user's files, which the store mustn't give to its own.
pub fn users_ids(names: [Text], current: Manifest) -> Set<Size> {
  Set.of(names.filter_map(name => id_in(name)).filter(id => is_users(id, current)))
}

// A save of NAME is first written to .NAME.DIGITS.saving~.
fn being_saved_in(name: Str) -> Str? {
  if not file_trees.is_unfinished(name) { return none }
  (try name.strip_prefix(".")?.strip_suffix(".saving~")).cut_last('.').0
}

// Returns true for a file that the store wrote and doesn't need.
pub fn is_leftover(name: Str, current: Manifest) -> Bool {
  if being_saved_in(name) is some(saved) {
    if id_in(saved) is some(id) { return not is_users(id, current) }
    return saved == manifest.file_name or saved == counts.file_name or saved == counts.recent_name
  }

  id = id_in(name) else return false
  if is_users(id, current) { return false }
  if name == write_log.file_name(id) { id != current.log } else { not current.runs.has(id) }
}

test "only the store's own unnamed files are leftovers" {
  settings = manifest.Settings { buffer_size: 1, allowance: 0, period: 1 }
  current = Manifest { settings, runs: [2], log: 3, next_id: 4, skipped: Set.of([7]) }
  for name in ["000001.log", "000003.run", "000004.run", "000004.log", "010002.run"] {
    expect is_leftover(name, current)
  }

  for name in ["000002.run", "000003.log", "manifest", "4.run", "2027.txt", "000007.run"] {
    expect not is_leftover(name, current)
  }

  expect users_ids(["000004.run", "000007.run", "010003.log"], current) == Set.of([7, 10_003])
}
