// Adds a float many times over, so that counting lookups in batches rounds exactly as counting them
// one at a time does. The forecasts then don't depend on how the input happened to arrive.

const fraction_bits = 52

// Returns what `total += step` leaves after it's done `times` times. Neither can be negative.
//
// Between one power of two and the next, floats are evenly spaced. So there, once a first addition
// has settled which way a tie rounds, each of the others adds the same amount to the float's bits.
pub fn add(total: F64, step: F64, times: Size) -> F64 {
  var sum = total, left: Int = times
  while left >= 3 {
    first = sum + step
    second = first + step
    exponent = sum.bits() >> fraction_bits
    sum = second
    left -= 2
    if second.bits() >> fraction_bits != exponent { continue }
    if second.bits() == first.bits() { return sum }

    stride = second.bits() - first.bits()
    room = ((exponent + 1) << fraction_bits) - 1 - second.bits()
    strides = min(u64(left), room / stride)
    sum = F64.from_bits(second.bits() + strides * stride)
    left -= Int(strides)
  }

  for _ in 0..left { sum += step }
  sum
}
