// Counts the reads that lookups waste in a section, and forecasts them for any number of slices.
//
// A miss is a lookup that reaches the section for a key that it doesn't hold. If slice n rules the
// key out, the miss would have wasted a read with n slices or fewer. So the meter knows the real
// waste for every number of slices up to those loaded, even when a few absent keys are asked for
// again and again. Beyond those, it goes by the pass rates of the slices.
import bytes { Bytes }
import ./budget { Saving }
import ./filter { SliceCount, slices_per_filter }
import ./repeated

// A number for each count of loaded slices, from none to all.
type ByCount = [F64; slices_per_filter + 1]

pub type Meter {
  pass_rates: [F64; slices_per_filter],
  share: F64 = 1.0,  // of its file's keys

  // These fade as periods end. `lookups` has all of the store's, whether or not they came here.
  lookups: F64 = 0.0,
  would_waste: ByCount = [0.0; slices_per_filter + 1],

  // Wasted reads for each lookup, as of the last call of `revise_forecast`.
  forecast: ByCount = [0.0; slices_per_filter + 1],

  // These cover the file's whole life.
  pub readonly misses: Size = 0,
  pub readonly predicted: F64 = 0.0,
  pub readonly observed: Size = 0,
}

pub Meter is Bytes

pub fn Meter.new(pass_rates: [F64; slices_per_filter], share: F64) -> Meter {
  var meter = Meter { pass_rates, share }
  meter.revise_forecast(:as_counted)
  meter
}

// Counts lookups anywhere in the store, and returns the reads that each is predicted to waste here.
pub fn Meter.count_lookups(edit self, count: Size, loaded: SliceCount) -> F64 {
  claim @is_forecast_like(old self)
  claim @observed == old @observed and @misses == old @misses

  @lookups = repeated.add(@lookups, 1.0, count)
  @predicted = repeated.add(@predicted, @forecast[loaded], count)
  @forecast[loaded]
}

// For each count of slices up to those that are loaded, the misses that got past that many. So the
// first is all the misses, and the last is those that wasted a read.
pub type Passed = [Size; slices_per_filter + 1]

pub fn Meter.count_misses(edit self, passed: Passed, loaded: SliceCount) {
  claim @is_forecast_like(old self)
  claim @observed == old @observed + passed[loaded] and @misses == old @misses + passed[0]

  @misses += passed[0]
  @observed += passed[loaded]
  for count in 0..=loaded {
    @would_waste[count] = repeated.add(@would_waste[count], 1.0, passed[count])
  }

  var chance = 1.0
  for number in loaded..slices_per_filter {
    chance *= @pass_rates[number]
    @would_waste[number + 1] = repeated.add(@would_waste[number + 1], chance, passed[loaded])
  }
}

// `as_counted` suits whole files, and is kept for a store that has nothing else. A section gets
// only a part of its file's misses, so whether any got past its last slices is mostly down to
// chance.
pub type Forecasting = as_counted | smoothed

// A slice's bits count for as much as this many misses that reach it.
const bits_weight = 16.0

// A file's sections share one imagined miss, which is added to the real counts. It gives a new file
// the benefit of the doubt, and ranks the slices for which the counts are all 0.
pub fn Meter.revise_forecast(edit self, forecasting: Forecasting) {
  var imagined = @share
  @forecast[0] = (@would_waste[0] + imagined) / (@lookups + 1.0)
  for number, pass_rate in @pass_rates {
    (reached, passed) = (@would_waste[number], @would_waste[number + 1])
    imagined *= pass_rate
    @forecast[number + 1] = match forecasting {
      :as_counted => (passed + imagined) / (@lookups + 1.0)
      :smoothed =>
        @forecast[number] * ((passed + bits_weight * pass_rate) / (reached + bits_weight))
    }
  }
}

// Halves the weight of what has been counted, so that the forecast follows a change in the load.
pub fn Meter.fade(edit self) {
  @lookups /= 2.0
  for edit reads in @would_waste { reads /= 2.0 }
}

// What a file's sections are forecast to miss in a lookup, all together.
pub fn forecast_misses(file: [Meter]) -> F64 {
  claim identical(result, misses_in_all(file))

  file.sum(meter => meter.forecast[0])
}

// The forecast that memory is handed out by. The misses may come here next, so a quiet section's is
// scaled up to half of its fair share of its file's misses. Predictions don't go by this.
fn Meter.expectation(self, file_misses: F64) -> ByCount {
  claim not (result[0] < @fair_share(file_misses) / 2.0) and not (result[0] < @forecast[0])
  claim every count in 0..=slices_per_filter {
    identical(result[count], @expected_waste(file_misses, count))
  }

  least = file_misses * @share / 2.0
  if not (@forecast[0] < least) { return @forecast }

  var raised: ByCount = [least; slices_per_filter + 1]
  for count in 1..=slices_per_filter { raised[count] *= @forecast[count] / @forecast[0] }
  raised
}

const savings_per_read = F64(1 << 56)

// Returns what each slice is expected to save in a lookup: the reads that would be wasted without
// it, times the share of absent keys that it rules out.
//
// This isn't the drop from one forecast to the next. By that measure, a slice that happens to pass
// a popular absent key would look useless, and would hide the later slice that stops the key.
pub fn Meter.savings(self, file_misses: F64) -> List<Saving> {
  claim result == @expected_savings(file_misses)

  wasted = @expectation(file_misses)
  List<Saving>.filled_by(slices_per_filter, number => {
    reads = wasted[number] * (1.0 - @pass_rates[number])
    (reads * savings_per_read).to_int(0, 1 << 60) else panic("a slice saves at most one read")
  })
}

// All that the handing out of memory goes by is the same in both.
pub spec fn Meter.is_forecast_like(self, other: Meter) -> Bool {
  identical((@forecast, @pass_rates, @share), (other.forecast, other.pass_rates, other.share))
}

pub spec fn misses_in_all(file: [Meter]) -> F64 { file.sum(meter => meter.forecast[0]) }

pub proof fn same_misses(file: [Meter], other: [Meter]) {
  require file.size == other.size
  require every section, meter in file { meter.is_forecast_like(other[section]) }
  claim identical(misses_in_all(file), misses_in_all(other))

  if file.size > 0 { same_misses(file[..file.size - 1], other[..file.size - 1]) }
}

spec fn Meter.fair_share(self, file_misses: F64) -> F64 { file_misses * @share }

// The reads that a lookup is expected to waste here with `count` slices, when memory is handed out.
// With none, that's the misses.
spec fn Meter.expected_waste(self, file_misses: F64, count: SliceCount) -> F64 {
  half = @fair_share(file_misses) / 2.0
  if not (@forecast[0] < half) { return @forecast[count] }
  if count == 0 { half } else { half * (@forecast[count] / @forecast[0]) }
}

pub spec fn Meter.expected_savings(self, file_misses: F64) -> [Saving] {
  claim result.size == slices_per_filter

  range_list(0, slices_per_filter)
    .map(number => saving_of(@expected_waste(file_misses, number), @pass_rates[number]))
}

spec fn saving_of(wasted: F64, pass_rate: F64) -> Saving {
  (wasted * (1.0 - pass_rate) * savings_per_read).to_int(0, 1 << 60) else 0
}
