// The manifest names the files that make up a store. Saving it is what makes a flush or a merge
// count, so a run or a log of the store's that it doesn't name is left over from one.
import bytes { Bytes }
import io
import ./checked { Damaged }
import ./label { Label, Stamp }
import ./sorted_file { SectionSize }

pub type Positive = Int where 1 <= it <= 1 << 56

pub const default_section_size = 65_536

pub data Settings {
  // The write buffer is flushed to a run once this many bytes of entries have been written.
  buffer_size: Positive,

  // Loaded slices may take this many bytes.
  allowance: Size,

  // Memory is reassigned after this many lookups.
  period: Positive,

  // New runs are cut into sections of this many keys. A store from before sections gets the
  // default.
  section_size: SectionSize = default_section_size,
}

// Runs and logs get their ids from one series.
pub data Manifest is Bytes {
  settings: Settings,
  runs: List<Size>,  // oldest first
  log: Size,
  next_id: Size,
  skipped: Set<Size> = Set(),        // the ids in the names of the user's files
  stamps: Map<Size, Stamp> = Map(),  // of the runs and the log, by id
}

pub fn Manifest.new(settings: Settings, runs: [Label], log: Label, next_id: Size) -> Manifest {
  var stamps = Map<Size, Stamp>()
  for file in runs + [log] {
    if file.stamp is some(stamp) { stamps[file.id] = stamp }
  }

  Manifest { settings, runs: runs.map(run => run.id), log: log.id, next_id, stamps }
}

pub fn Manifest.label(self, id: Size) -> Label { Label { id, stamp: @stamps.get(id) } }

pub const file_name = "manifest"

pub fn load(folder: io.Folder) -> Manifest {
  sealed = folder.read(file_name)
  damaged = Damaged { file: folder.name_of(file_name) }
  contents = checked.unseal(sealed) else fail damaged
  bytes.try_decode<Manifest>(contents) else fail damaged
}

pub fn Manifest.save(self, folder: io.Folder) {
  folder.save(file_name, checked.seal(bytes.encode(self)))
}
