// Takes the counts of a store's lookups to the meters and the periods, and from there to the disk.
//
// Each step visits every section, so lookups wait and take it together:
// - `count` tells the meters and the periods of the lookups that were added.
// - `note` makes a chore that soon saves the counts with no sync, so that they survive a kill.
// - `save` makes a chore that saves them durably, so that they survive a power cut.
import io
import ./chores { Chore }
import ./counts { Counts }
import ./manifest { Positive }
import ./misses { Misses }
import ./periods { Periods }
import ./run_set { RunSet }
import ./search { Outcome }

pub type Ledger {
  period: Positive,
  pub readonly periods: Periods,

  // What's waiting for `count`, for `note` and for `save`.
  uncounted: Misses? = none,
  unnoted_since: MonotonicTime? = none,  // when the first of those lookups was added
  pub readonly has_unsaved: Bool = false,
}

// Carries on from the counts that were saved, and gives the runs back their meters.
pub fn open(folder: io.Folder, period: Positive, edit runs: RunSet) -> Ledger {
  saved = counts.load(folder) else return Ledger { period, periods: Periods.new() }
  runs.restore_meters(saved.meters)
  Ledger { period, periods: saved.periods }
}

// Adds the lookups that a search of these runs has answered.
pub fn Ledger.add(edit self, outcome: Outcome, runs: RunSet) {
  if @uncounted is none { @uncounted = runs.no_misses() }
  if edit @uncounted is some(uncounted) { outcome.count_into(edit uncounted) }
  if @unnoted_since is none { @unnoted_since = Clock.monotonic() }
}

// This has to be done before the runs or their slices change, or the counts are read.
pub fn Ledger.count(edit self, edit runs: RunSet) {
  uncounted = @uncounted.take() else return
  waste = runs.count_lookups(uncounted)
  @periods.count_lookups(uncounted.lookups, waste.predicted, waste.observed)
  @has_unsaved = true
}

pub fn Ledger.left_in_period(self) -> Int {
  @period - @periods.current.lookups - (@uncounted?.lookups else 0)
}

pub fn Ledger.end_period_if_over(edit self, edit runs: RunSet) {
  if @left_in_period() > 0 { return }
  @count(edit runs)
  @periods.end_period()
  runs.end_period()
}

// Returns true if a lookup has waited this long to be noted.
pub fn Ledger.is_note_due(self, delay: Duration) -> Bool {
  @unnoted_since is some(since) and Clock.monotonic() - since >= delay
}

// Returns none if every lookup has been noted already.
pub fn Ledger.note(edit self, edit runs: RunSet) -> Chore? {
  @count(edit runs)
  if @unnoted_since.take() is none { none } else { :note_counts(@counts(runs)) }
}

pub fn Ledger.save(edit self, runs: RunSet) -> Chore {
  @has_unsaved = false
  :save_counts(@counts(runs))
}

fn Ledger.counts(self, runs: RunSet) -> Counts {
  require @uncounted is none

  Counts { meters: runs.meters(), periods: @periods }
}
