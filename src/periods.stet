// Predicted and observed wasted reads for the whole store. A period is a set number of lookups.
import bytes { Bytes }
import ./repeated

pub data Tally { lookups: Size = 0, predicted: F64 = 0.0, observed: Size = 0 }

const periods_kept = 8

pub type Periods {
  pub readonly ended: Size = 0,
  pub readonly recent: List<Tally> = [],  // the last few that ended, oldest first
  pub readonly current: Tally = Tally {},
  pub readonly total: Tally = Tally {},
}

pub Periods is Bytes

fn Tally.count_lookups(edit self, count: Size, predicted: F64, observed: Size) {
  @lookups += count
  @predicted = repeated.add(@predicted, predicted, count)
  @observed += observed
}

pub fn Periods.new() -> Periods { Periods {} }

// `predicted` is for each of the lookups, and `observed` for them all.
pub fn Periods.count_lookups(edit self, count: Size, predicted: F64, observed: Size) {
  @current.count_lookups(count, predicted, observed)
  @total.count_lookups(count, predicted, observed)
}

pub fn Periods.end_period(edit self) {
  @recent.push(replace(edit @current, Tally {}))
  if @recent.size > periods_kept { _ = @recent.remove(0) }
  @ended += 1
}

test "only the last periods are kept, but the total covers them all" {
  var periods = Periods.new()
  for wasted in 1..=10 {
    periods.count_lookups(1, 0.5, wasted)
    periods.end_period()
  }

  expect periods.recent.map(period => period.observed) == [3, 4, 5, 6, 7, 8, 9, 10]
  expect periods.total == Tally { lookups: 10, predicted: 5.0, observed: 55 }
  expect periods.ended == 10 and periods.current == Tally {}
}
