import ./filter { SliceNumber }

fn half_full() -> Meter { Meter.new([0.5; slices_per_filter], share: 1.0) }

fn Meter.count_lookup(edit self, loaded: SliceCount) -> F64 { @count_lookups(1, loaded) }

fn Meter.savings_alone(self) -> List<Saving> { @savings(forecast_misses([self])) }

fn one_miss(slices_passed: SliceCount) -> Passed {
  var passed: Passed = [0; slices_per_filter + 1]
  passed[..slices_passed + 1].fill(1)
  passed
}

fn Meter.count_ruled_out(edit self, slice: SliceNumber) {
  @count_misses(one_miss(slice), slice + 1)
}

fn Meter.count_wasted_read(edit self, loaded: SliceCount) {
  @count_misses(one_miss(loaded), loaded)
}

test "a new file is expected to miss in every lookup" {
  var meter = half_full()
  expect meter.count_lookup(0) == 1.0 and meter.count_lookup(3) == 0.125
  expect meter.predicted == 1.125
  expect meter.savings_alone()[..3] == [1 << 55, 1 << 54, 1 << 53]
}

test "a new section is expected to have its share of the misses" {
  var meter = Meter.new([0.5; slices_per_filter], share: 0.25)
  expect meter.count_lookup(0) == 0.25 and meter.count_lookup(2) == 0.0625
}

test "the forecast is measured for the loaded slices, and worked out for the rest" {
  var meter = half_full()
  for _ in 0..15 { _ = meter.count_lookup(2) }
  for _ in 0..3 { meter.count_ruled_out(0) }
  meter.count_ruled_out(1)
  for _ in 0..4 { meter.count_wasted_read(2) }
  expect meter.misses == 8 and meter.observed == 4

  expect meter.forecast[0] == 1.0
  meter.revise_forecast(:as_counted)
  expect meter.forecast[..5].map(rate => rate * 16.0) == [9.0, 5.5, 4.25, 2.125, 1.0625]
}

test "old counts weigh half as much after each period" {
  var meter = half_full()
  for _ in 0..6 {
    _ = meter.count_lookup(0)
    meter.count_wasted_read(0)
  }

  meter.fade()
  for _ in 0..4 { _ = meter.count_lookup(0) }
  meter.revise_forecast(:as_counted)
  expect meter.forecast[0] == (3.0 + 1.0) / (3.0 + 4.0 + 1.0)
}

test "a smoothed forecast goes by the bits of slices that few misses reach" {
  // Of 255 misses, each slice stops its half, and by chance the eighth stops the last one.
  var meter = half_full()
  _ = meter.count_lookups(255, 12)
  meter.count_misses([255, 128, 64, 32, 16, 8, 4, 2, 0, 0, 0, 0, 0, 0, 0, 0, 0], 12)
  meter.revise_forecast(:smoothed)
  expect 0.85 < meter.forecast[12] * 4096.0 < 1.0
}

test "a smoothed forecast goes by the counts of slices that many misses reach" {
  var meter = half_full()
  for _ in 0..999 {
    _ = meter.count_lookup(6)
    meter.count_ruled_out(4)
  }

  meter.revise_forecast(:smoothed)
  expect meter.forecast[4] > 0.95 and meter.forecast[5] < 0.01
}

test "a quiet section's savings rise to those of half its fair share, and its prediction doesn't" {
  var quiet = Meter.new([0.5; slices_per_filter], share: 0.25)
  _ = quiet.count_lookups(63, 0)
  quiet.revise_forecast(:smoothed)
  own = quiet.savings(0.0)
  expect own[0] == 1 << 47

  // It's forecast to miss 1 lookup in 256, which is half of its share if the file misses 1 in 32.
  expect quiet.savings(each(1.0 / 64.0, 1.0 / 32.0)) == own
  expect quiet.savings(1.0) == own.map(saving => 32 * saving)
  expect quiet.count_lookup(1) == 1.0 / 512.0
}

test "sections that are raised to the same half tie exactly" (misses: u8, lookups: u16) {
  var meters = List.filled(2, Meter.new([0.125; slices_per_filter], share: 0.3))
  for _ in 0..misses { meters[0].count_ruled_out(0) }
  for edit meter in meters {
    _ = meter.count_lookups(3000 + Int(lookups), 1)
    meter.revise_forecast(:smoothed)
  }

  expect meters[0].savings(0.9)[0] == meters[1].savings(0.9)[0]
}

type Event = elsewhere | ruled_out(SliceNumber) | wasted(SliceCount) | period_end

test "whatever is counted, a later slice is never expected to save more" (events: List<Event>) {
  var meter = half_full()
  for event in events {
    _ = meter.count_lookup(0)
    match event {
      :elsewhere => {}
      :ruled_out(slice) => meter.count_ruled_out(slice)
      :wasted(loaded) => meter.count_wasted_read(loaded)
      :period_end => meter.fade()
    }
  }

  meter.revise_forecast(each(Forecasting.all))
  expect meter.savings_alone().reversed().is_sorted() and meter.savings_alone()[0] <= 1 << 55
}

test "a batch is counted exactly as its lookups would be" (misses: List<u8>, loaded: SliceCount) {
  var single = Meter.new([0.47; slices_per_filter], share: 1.0)
  var batched = Meter.new([0.47; slices_per_filter], share: 1.0)
  for _ in 0..3 {
    var passed: Passed = [0; slices_per_filter + 1]
    for miss in misses {
      slices_passed = Int(miss) % (loaded + 1)
      _ = single.count_lookup(loaded)
      single.count_misses(one_miss(slices_passed), loaded)
      for count in 0..=slices_passed { passed[count] += 1 }
    }

    _ = batched.count_lookups(misses.size, loaded)
    batched.count_misses(passed, loaded)
    expect bytes.encode(batched) == bytes.encode(single)
    single.fade()
    batched.fade()
  }
}
