fn offer(slice_size: Size, take savings: List<Saving>) -> Offer { Offer { slice_size, savings } }

test "slices go by reads saved per byte, and not by reads saved" {
  offers = [offer(100, [800, 400, 200]), offer(10, [120, 60, 30])]
  expect assign(offers, 1000).picks == [1, 0, 1, 0, 1, 0]
  expect assign(offers, 125).picks == [1, 0, 1]
}

test "a slice that doesn't fit is passed over" {
  expect assign([offer(100, [9000]), offer(10, [2, 1])], 99).picks == [1, 1]
}

test "ties, no sections and no memory" {
  expect assign([offer(8, [0]), offer(8, [0])], 8).picks == [0]
  expect assign([], 8).picks.is_empty()
  expect assign([offer(1, [5])], 0).picks.is_empty()
}

test "the largest numbers don't overflow" {
  offers = [offer(1 << 55, [(1 << 60) - 1]), offer(1 << 55, [1 << 60])]
  expect assign(offers, 1 << 56).picks == [1, 0]
}

test "with slices of one size, no other division saves more" (demands: [u16; 3], room: u8) {
  offers = demands.map(demand => offer(5, List<Saving>.filled_by(4, n => Int(demand) >> n)))
  allowance = Int(room) % 64
  assigned = assign(offers, allowance).counts
  for division in 0..5 * 5 * 5 {
    counts: [Size; 3] = [division % 5, division / 5 % 5, division / 25]
    if counts.sum() * 5 <= allowance { expect saved(offers, counts) <= saved(offers, assigned) }
  }
}

fn saved(offers: [Offer], counts: [Size]) -> Int {
  [0, 1, 2].sum(section => offers[section].savings[..counts[section]].sum())
}

test "many offers are divided evenly, and the earliest get what's left" {
  offers = List.filled(5000, offer(2, [8, 4, 2, 1]))
  expect assign(offers, 2 * 12_000 + 1).counts
    == List<Size>.filled(2000, 3) + List<Size>.filled(3000, 2)
}
