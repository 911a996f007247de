// Divides the memory allowance among the files' filters, one slice at a time.

// Reads that are expected to be saved, in any unit that all the offers share. It's a whole number
// so that savings per byte compare exactly.
pub type Saving = Int where 0 <= it <= 1 << 60

// What one file's slices cost, and what each would save once those before it are loaded.
pub data Offer { slice_size: Size, savings: List<Saving> } where slice_size > 0

// In these terms, `picks` has a file's index for each slice that has been handed out.
spec fn slices_of(picks: [Size], file: Int) -> Int { picks.count(pick => pick == file) }

spec fn bytes_of(offers: [Offer], picks: [Size]) -> Int {
  picks.sum(pick => if offers.get(pick) is some(offer) { offer.slice_size } else { 0 })
}

spec fn can_have_another(offers: [Offer], allowance: Int, picks: [Size], file: Int) -> Bool {
  0 <= file < offers.size
    and slices_of(picks, file) < offers[file].savings.size
    and bytes_of(offers, picks) + offers[file].slice_size <= allowance
}

spec fn is_best_next(offers: [Offer], allowance: Int, picks: [Size], file: Int) -> Bool {
  can_have_another(offers, allowance, picks, file) and every other in 0..offers.size {
    if can_have_another(offers, allowance, picks, other) {
      offers[other].savings[slices_of(picks, other)] * offers[file].slice_size
        <= offers[file].savings[slices_of(picks, file)] * offers[other].slice_size
    }
  }
}

// Returns the file that gets each slice, in the order that they're handed out.
pub fn assign(offers: [Offer], allowance: Size) -> List<Size> {
  claim bytes_of(offers, result) <= allowance

  // Each slice saves at least as many reads per byte as any other that could have come next.
  claim every turn in 0..result.size {
    is_best_next(offers, allowance, result[..turn], result[turn])
  }

  // No memory is left idle that some file could use.
  claim every file in 0..offers.size { not can_have_another(offers, allowance, result, file) }

  var picks = List<Size>(), counts = List<Size>.filled(offers.size, 0), room = allowance
  while best_next(offers, counts, room) is some(file) {
    invariant counts.size == offers.size and room == allowance - bytes_of(offers, picks)
    invariant every other in 0..offers.size { counts[other] == slices_of(picks, other) }

    picks.push(file)
    counts[file] += 1
    room -= offers[file].slice_size
  }

  picks
}

spec fn fits(offers: [Offer], counts: [Size], room: Int, file: Int) -> Bool {
  0 <= file < min(offers.size, counts.size)
    and counts[file] < offers[file].savings.size
    and offers[file].slice_size <= room
}

// Among the files before `end` whose next slice fits, `best` saves the most per byte.
spec fn leads(offers: [Offer], counts: [Size], room: Int, best: Size?, end: Int) -> Bool {
  leader = best else return every file in 0..end { not fits(offers, counts, room, file) }
  fits(offers, counts, room, leader) and every file in 0..end {
    if fits(offers, counts, room, file) {
      offers[file].savings[counts[file]] * offers[leader].slice_size
        <= offers[leader].savings[counts[leader]] * offers[file].slice_size
    }
  }
}

// A tie goes to the earlier file.
fn best_next(offers: [Offer], counts: [Size], room: Size) -> Size? {
  require counts.size == offers.size
  claim leads(offers, counts, room, result, offers.size)

  var best: Size? = none
  for file, offer in offers {
    if counts[file] >= offer.savings.size or offer.slice_size > room { continue }
    if best is some(leader) {
      saving = i128(offer.savings[counts[file]])
      leader_saving = i128(offers[leader].savings[counts[leader]])
      if saving * offers[leader].slice_size <= leader_saving * offer.slice_size { continue }
    }

    best = file
  }

  best
}
