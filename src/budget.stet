// Divides the memory allowance among the files' filters, one slice at a time.
part proofs/budget

// Reads that are expected to be saved, in any unit that all the offers share. It's a whole number
// so that savings per byte compare exactly.
pub type Saving = Int where 0 <= it <= 1 << 60

// What one file's slices cost, and what each would save once those before it are loaded.
pub data Offer { slice_size: Size, savings: List<Saving> } where slice_size > 0

// In these terms, `picks` has a file's index for each slice that has been handed out.
pub spec fn slices_of(picks: [Size], file: Int) -> Int { picks.count(pick => pick == file) }

spec fn bytes_of(offers: [Offer], picks: [Size]) -> Int {
  picks.sum(pick => if offers.get(pick) is some(offer) { offer.slice_size } else { 0 })
}

spec fn can_have_another(offers: [Offer], allowance: Int, picks: [Size], file: Int) -> Bool {
  0 <= file < offers.size
    and slices_of(picks, file) < offers[file].savings.size
    and bytes_of(offers, picks) + offers[file].slice_size <= allowance
}

// One slice goes before another if it saves more per byte, or as much and its file is earlier.
spec fn goes_first(offers: [Offer], file: Int, number: Int, other: Int, other_number: Int) -> Bool {
  require 0 <= file < offers.size and 0 <= number < offers[file].savings.size
  require 0 <= other < offers.size and 0 <= other_number < offers[other].savings.size

  ours = offers[file].savings[number] * offers[other].slice_size
  theirs = offers[other].savings[other_number] * offers[file].slice_size
  ours > theirs or (ours == theirs and file <= other)
}

spec fn is_best_next(offers: [Offer], allowance: Int, picks: [Size], file: Int) -> Bool {
  can_have_another(offers, allowance, picks, file) and every other in 0..offers.size {
    if can_have_another(offers, allowance, picks, other) {
      goes_first(offers, file, slices_of(picks, file), other, slices_of(picks, other))
    }
  }
}

// Each slice goes before any other that could have come next, and no memory is left idle that some
// file could use.
pub spec fn is_division(offers: [Offer], allowance: Int, picks: [Size]) -> Bool {
  (every turn in 0..picks.size { is_best_next(offers, allowance, picks[..turn], picks[turn]) })
    and every file in 0..offers.size { not can_have_another(offers, allowance, picks, file) }
}

pub spec fn share_of(offers: [Offer], picks: [Size], file: Int) -> Int {
  if offers.get(file) is some(offer) { slices_of(picks, file) * offer.slice_size } else { 0 }
}

// The bytes that the files' shares add up to.
pub spec fn bytes_by_file(offers: [Offer], picks: [Size]) -> Int {
  range_list(0, offers.size).sum(file => share_of(offers, picks, file))
}

// A file's next slice.
data Bid { file: Size, saving: Saving, slice_size: Size } where slice_size > 0

inline fn outbids(ours: Bid, theirs: Bid) -> Bool {
  our_worth = i128(ours.saving) * theirs.slice_size
  their_worth = i128(theirs.saving) * ours.slice_size
  our_worth > their_worth or (our_worth == their_worth and ours.file < theirs.file)
}

inline fn add_bid(edit bids: Heap<Bid>, offers: [Offer], file: Size, number: Size) {
  saving = offers[file].savings.get(number) else return
  bids.push(Bid { file, saving, slice_size: offers[file].slice_size }, outbids)
}

// `picks` has the file that gets each slice, in the order that they're handed out, and `counts` has
// how many each file gets.
pub data Division { picks: List<Size>, counts: List<Size> }

pub fn assign(offers: [Offer], allowance: Size) -> Division {
  claim is_division(offers, allowance, result.picks)
  claim result.counts.size == offers.size
    and every file, count in result.counts { count == slices_of(result.picks, file) }
  claim bytes_of(offers, result.picks) <= allowance
  claim bytes_by_file(offers, result.picks) <= allowance by { shares_add_up(offers, result.picks) }

  var bids = Heap<Bid>()
  for file in 0..offers.size { add_bid(edit bids, offers, file, 0) }

  var picks = List<Size>(), counts = List<Size>.filled(offers.size, 0), room = allowance
  while bids.pop(outbids) is some(best) {
    // The room only shrinks, so a slice that doesn't fit now never will.
    if best.slice_size > room { continue }
    picks.push(best.file)
    counts[best.file] += 1
    room -= best.slice_size
    add_bid(edit bids, offers, best.file, counts[best.file])
  }

  Division { picks, counts }
}
