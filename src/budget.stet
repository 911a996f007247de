// Divides the memory allowance among the files' filters, one slice at a time.
part proofs/budget

// Reads that are expected to be saved, in any unit that all the offers share. It's a whole number
// so that savings per byte compare exactly.
pub type Saving = Int where 0 <= it <= 1 << 60

// What one file's slices cost, and what each would save once those before it are loaded.
pub data Offer { slice_size: Size, savings: List<Saving> } where slice_size > 0

// In these terms, `picks` has a file's index for each slice that has been handed out.
pub spec fn slices_of(picks: [Size], file: Int) -> Int { picks.count(pick => pick == file) }

spec fn bytes_of(offers: [Offer], picks: [Size]) -> Int {
  picks.sum(pick => if offers.get(pick) is some(offer) { offer.slice_size } else { 0 })
}

spec fn can_have_another(offers: [Offer], allowance: Int, picks: [Size], file: Int) -> Bool {
  0 <= file < offers.size
    and slices_of(picks, file) < offers[file].savings.size
    and bytes_of(offers, picks) + offers[file].slice_size <= allowance
}

// One slice goes before another if it saves more per byte, or as much and its file is earlier.
spec fn goes_first(offers: [Offer], file: Int, number: Int, other: Int, other_number: Int) -> Bool {
  require 0 <= file < offers.size and 0 <= number < offers[file].savings.size
  require 0 <= other < offers.size and 0 <= other_number < offers[other].savings.size

  ours = offers[file].savings[number] * offers[other].slice_size
  theirs = offers[other].savings[other_number] * offers[file].slice_size
  ours > theirs or (ours == theirs and file <= other)
}

spec fn is_best_next(offers: [Offer], allowance: Int, picks: [Size], file: Int) -> Bool {
  can_have_another(offers, allowance, picks, file) and every other in 0..offers.size {
    if can_have_another(offers, allowance, picks, other) {
      goes_first(offers, file, slices_of(picks, file), other, slices_of(picks, other))
    }
  }
}

// Each slice goes before any other that could have come next, and no memory is left idle that some
// file could use.
pub spec fn is_division(offers: [Offer], allowance: Int, picks: [Size]) -> Bool {
  (every turn in 0..picks.size { is_best_next(offers, allowance, picks[..turn], picks[turn]) })
    and every file in 0..offers.size { not can_have_another(offers, allowance, picks, file) }
}

pub spec fn share_of(offers: [Offer], picks: [Size], file: Int) -> Int {
  if offers.get(file) is some(offer) { slices_of(picks, file) * offer.slice_size } else { 0 }
}

// The bytes that the files' shares add up to.
pub spec fn bytes_by_file(offers: [Offer], picks: [Size]) -> Int {
  range_list(0, offers.size).sum(file => share_of(offers, picks, file))
}

// Returns the file that gets each slice, in the order that they're handed out.
pub fn assign(offers: [Offer], allowance: Size) -> List<Size> {
  claim is_division(offers, allowance, result)
  claim bytes_of(offers, result) <= allowance
  claim bytes_by_file(offers, result) <= allowance by { shares_add_up(offers, result) }

  var picks = List<Size>(), counts = List<Size>.filled(offers.size, 0), room = allowance
  while best_next(offers, counts, room) is some(file) {
    invariant counts.size == offers.size and room == allowance - bytes_of(offers, picks)
    invariant every other in 0..offers.size { counts[other] == slices_of(picks, other) }

    picks.push(file)
    counts[file] += 1
    room -= offers[file].slice_size
  }

  picks
}

spec fn fits(offers: [Offer], counts: [Size], room: Int, file: Int) -> Bool {
  0 <= file < min(offers.size, counts.size)
    and counts[file] < offers[file].savings.size
    and offers[file].slice_size <= room
}

// Among the files before `end` whose next slice fits, `best` goes first.
spec fn leads(offers: [Offer], counts: [Size], room: Int, best: Size?, end: Int) -> Bool {
  leader = best else return every file in 0..end { not fits(offers, counts, room, file) }
  fits(offers, counts, room, leader) and every file in 0..end {
    if fits(offers, counts, room, file) {
      goes_first(offers, leader, counts[leader], file, counts[file])
    }
  }
}

fn best_next(offers: [Offer], counts: [Size], room: Size) -> Size? {
  require counts.size == offers.size
  claim leads(offers, counts, room, result, offers.size)

  var best: Size? = none
  for file, offer in offers {
    if counts[file] >= offer.savings.size or offer.slice_size > room { continue }
    if best is some(leader) {
      saving = i128(offer.savings[counts[file]])
      leader_saving = i128(offers[leader].savings[counts[leader]])
      if saving * offers[leader].slice_size <= leader_saving * offer.slice_size { continue }
    }

    best = file
  }

  best
}
