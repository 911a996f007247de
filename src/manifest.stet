// The manifest names the files that make up a store. Saving it is what makes a flush or a merge
// count, so a file that it doesn't name is left over from one.
import bytes { Bytes }
import file_trees
import io
import ./checked { Damaged }
import ./sorted_file { SectionSize }
import ./write_log

pub type Positive = Int where 1 <= it <= 1 << 56

pub const default_section_size = 65_536

pub data Settings {
  // The write buffer is flushed to a run once this many bytes of entries have been written.
  buffer_size: Positive,

  // Loaded slices may take this many bytes.
  allowance: Size,

  // Memory is reassigned after this many lookups.
  period: Positive,

  // New runs are cut into sections of this many keys. A store from before sections gets the
  // default.
  section_size: SectionSize = default_section_size,
}

// Runs and logs get their ids from one series. `runs` has the oldest first.
pub data Manifest is Bytes { settings: Settings, runs: List<Size>, log: Size, next_id: Size }

pub const file_name = "manifest"

pub fn load(folder: io.Folder) -> Manifest {
  sealed = folder.read(file_name)
  damaged = Damaged { file: folder.name_of(file_name) }
  contents = checked.unseal(sealed) else fail damaged
  bytes.try_decode<Manifest>(contents) else fail damaged
}

pub fn Manifest.save(self, folder: io.Folder) {
  folder.save(file_name, checked.seal(bytes.encode(self)))
}

// Returns true for a file that a store wrote and that this one doesn't need.
pub fn Manifest.is_leftover(self, name: Str) -> Bool {
  if file_trees.is_unfinished(name) { return true }
  (digits, _) = name.cut('.')
  number = digits.parse_digits(10) else return false
  id = Size.of(number) else return false
  if name == sorted_file.file_name(id) { return not @runs.has(id) }
  name == write_log.file_name(id) and id != @log
}

test "only the store's own unnamed files are leftovers" {
  settings = Settings { buffer_size: 1, allowance: 0, period: 1 }
  manifest = Manifest { settings, runs: [2], log: 3, next_id: 4 }
  expect manifest.is_leftover(each("000001.log", "000003.run", "000004.run", "000004.log"))
  expect not manifest.is_leftover(each("000002.run", "000003.log", "manifest", "4.run", "2027.txt"))
}
