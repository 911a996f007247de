// Saves what has been counted, so that periods and forecasts carry on from one command to the next.
//
// The counts only steer memory, and no answer depends on them. So trouble with their file is
// logged, and doesn't stop the store.
import bytes { Bytes }
import io
import ./checked
import ./meter { Meter }
import ./periods { Periods }

// `meters` is by run id. After a crash it may lack some runs, or have some that are gone.
pub data Counts is Bytes { meters: Map<Size, Meter>, periods: Periods }

const file_name = "counts"

// Returns none if the counts have to start again.
pub fn load(folder: io.Folder) -> Counts? {
  sealed = folder.read(file_name) catch e {
    if e.reason is not :missing { Log.line("the counts of wasted reads start again: {e}") }
    return none
  }

  if checked.unseal(sealed) is some(contents)
      and bytes.try_decode<Counts>(contents) is some(saved) {
    return saved
  }

  Log.line("the counts of wasted reads start again, since their file is damaged")
  none
}

pub fn Counts.save(self, folder: io.Folder) {
  folder.save(file_name, checked.seal(bytes.encode(self))) catch e {
    Log.line("the counts of wasted reads weren't saved: {e}")
  }
}
