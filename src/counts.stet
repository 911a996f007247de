// Saves what has been counted, so that periods and forecasts carry on from one command to the next.
//
// The counts only steer memory, and no answer depends on them. So trouble with their files is
// logged, and doesn't stop the store.
import bytes { Bytes }
import io
import ./checked { Damaged }
import ./meter { Meter }
import ./periods { Periods }

// `meters` is by run id, and then by section. After a crash it may lack some runs, or have some
// that are gone.
pub data Counts { meters: Map<Size, List<Meter>>, periods: Periods }

pub Counts is Bytes {
  is_saved = true
  version = 2

  fn upgrade(take old: CountsV1) -> Counts {
    var meters = Map<Size, List<Meter>>()
    for id, meter in old.meters { meters[id] = [meter] }
    Counts { meters, periods: old.periods }
  }
}

// These are the counts from before files had sections.
data CountsV1 { meters: Map<Size, Meter>, periods: Periods }

pub CountsV1 is Bytes

pub fn Counts.section_count(self) -> Int {
  var count = 0
  for _, meters in @meters { count += meters.size }
  count
}

pub const file_name = "counts"

// What a session has counted since then is saved with no sync, so that nothing waits for the disk.
// That has a file of its own, since a power cut may leave it damaged.
pub const recent_name = "recent-counts"

fn read(folder: io.Folder, name: Str) -> Counts? {
  sealed = folder.read(name) catch io.Error { reason: :missing, .. } { return none }
  damaged = Damaged { file: name }
  contents = checked.unseal(sealed) else fail damaged
  bytes.try_decode<Counts>(contents) else fail damaged
}

// Returns none if the counts have to start again.
pub fn load(folder: io.Folder) -> Counts? {
  recent = read(folder, recent_name) catch failure {
    if failure is io.Error(e) { Log.line("the latest counts of wasted reads are lost: {e}") }
    none
  }

  durable = read(folder, file_name) catch failure {
    if recent is not none { return recent }
    match failure {
      io.Error(e) => Log.line("the counts of wasted reads start again: {e}")
      Damaged(_) => Log.line("the counts of wasted reads start again, since their file is damaged")
    }

    return none
  }

  // Each file has all the counts up to some lookup, so the later one stands for both.
  if lookups_in(recent) > lookups_in(durable) { recent } else { durable }
}

fn lookups_in(counts: Counts?) -> Size { counts?.periods.total.lookups else 0 }

fn Counts.sealed(self) -> List<u8> { checked.seal(bytes.encode(self)) }

// A session's counts wait this long to be saved, and any later ones take their place meanwhile.
const save_delay = 500ms

data Unsaved { counts: Counts, due: MonotonicTime }

// Saves a command's counts, and holds those that are waiting to be saved.
pub type Saver { unsaved: Unsaved? = none, is_failing: Bool = false }

pub fn Saver.new() -> Saver { Saver {} }

pub fn Saver.save_durably(edit self, folder: io.Folder, take counts: Counts) {
  {
    folder.save(file_name, counts.sealed())
    folder.remove(recent_name, durable: false)
  } catch e {
    return @try_later(counts, e)
  }

  self = Saver.new()
}

fn Saver.try_later(edit self, take counts: Counts, e: io.Error) {
  if not @is_failing { Log.line("the counts of wasted reads weren't saved: {e}") }
  self = Saver { is_failing: true }
  @note(counts)
}

pub fn Saver.note(edit self, take counts: Counts) {
  @unsaved = Unsaved { counts, due: @unsaved?.due else (Clock.monotonic() + save_delay) }
}

// Saves the counts if they're due, and returns how soon it has to be called again.
pub fn Saver.save_if_due(edit self, folder: io.Folder) -> Duration {
  unsaved = @unsaved else return forever
  now = Clock.monotonic()
  if now < unsaved.due { return unsaved.due - now }

  folder.save(recent_name, unsaved.counts.sealed(), durable: false) catch e {
    @try_later(copy unsaved.counts, e)
    return save_delay
  }

  self = Saver.new()
  forever
}
