fn plain_add(total: F64, step: F64, times: Size) -> F64 {
  var sum = total
  for _ in 0..times { sum += step }
  sum
}

test "it rounds as a plain loop does" (total: u64, step: u64, scales: [u8; 2], times: u16) {
  start = F64(total) / 2.0.powi(Int(scales[0]) % 80)
  each_step = F64(step) / 2.0.powi(Int(scales[1]) % 120)
  expect add(start, each_step, Int(times) % 5000) == plain_add(start, each_step, Int(times) % 5000)
}

test "ties, steps that are too small to count, and the smallest floats" {
  unit = each(1.0, F64.from_bits(1))
  total = (F64(1 << each(52, 53)) - F64(each(0, 7, 300))) * unit
  step = each(0.0, 0.25, 0.5, 1.0, 1.5, 2.5, 3.0) * unit
  for times in [0, 1, 2, 3, 4, 5, 1000] {
    expect add(total, step, times) == plain_add(total, step, times)
  }
}
