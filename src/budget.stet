// Divides the memory allowance among the sections' filters, one slice at a time. The offers
// come oldest file first and then in order of key, and a tie goes to the earliest.
part proofs/budget

// Reads that are expected to be saved, in any unit that all the offers share. It's a whole number
// so that savings per byte compare exactly.
pub type Saving = Int where 0 <= it <= 1 << 60

// What one section's slices cost, and what each would save once those before it are loaded.
pub data Offer { slice_size: Size, savings: List<Saving> } where slice_size > 0

// In these terms, `picks` has a section's index for each slice that has been handed out.
pub spec fn slices_of(picks: [Size], section: Int) -> Int { picks.count(pick => pick == section) }

spec fn bytes_of(offers: [Offer], picks: [Size]) -> Int {
  picks.sum(pick => if offers.get(pick) is some(offer) { offer.slice_size } else { 0 })
}

spec fn can_have_another(offers: [Offer], allowance: Int, picks: [Size], section: Int) -> Bool {
  0 <= section < offers.size
    and slices_of(picks, section) < offers[section].savings.size
    and bytes_of(offers, picks) + offers[section].slice_size <= allowance
}

// One slice goes before another if it saves more per byte, or as much and its offer is earlier.
spec fn goes_first(
  offers: [Offer],
  section: Int,
  number: Int,
  other: Int,
  other_number: Int,
) -> Bool {
  require 0 <= section < offers.size and 0 <= number < offers[section].savings.size
  require 0 <= other < offers.size and 0 <= other_number < offers[other].savings.size

  ours = offers[section].savings[number] * offers[other].slice_size
  theirs = offers[other].savings[other_number] * offers[section].slice_size
  ours > theirs or (ours == theirs and section <= other)
}

spec fn is_best_next(offers: [Offer], allowance: Int, picks: [Size], section: Int) -> Bool {
  can_have_another(offers, allowance, picks, section) and every other in 0..offers.size {
    if can_have_another(offers, allowance, picks, other) {
      goes_first(offers, section, slices_of(picks, section), other, slices_of(picks, other))
    }
  }
}

// Each slice goes before any other that could have come next, and no memory is left idle that some
// section could use.
pub spec fn is_division(offers: [Offer], allowance: Int, picks: [Size]) -> Bool {
  (every turn in 0..picks.size { is_best_next(offers, allowance, picks[..turn], picks[turn]) })
    and every section in 0..offers.size { not can_have_another(offers, allowance, picks, section) }
}

pub spec fn share_of(offers: [Offer], picks: [Size], section: Int) -> Int {
  if offers.get(section) is some(offer) { slices_of(picks, section) * offer.slice_size } else { 0 }
}

// The bytes that the sections' shares add up to.
pub spec fn bytes_by_section(offers: [Offer], picks: [Size]) -> Int {
  range_list(0, offers.size).sum(section => share_of(offers, picks, section))
}

// A section's next slice.
data Bid { section: Size, saving: Saving, slice_size: Size } where slice_size > 0

inline fn outbids(ours: Bid, theirs: Bid) -> Bool {
  our_worth = i128(ours.saving) * theirs.slice_size
  their_worth = i128(theirs.saving) * ours.slice_size
  our_worth > their_worth or (our_worth == their_worth and ours.section < theirs.section)
}

inline fn add_bid(edit bids: Heap<Bid>, offers: [Offer], section: Size, number: Size) {
  proved require is_heap(bids.items(), outbids)
  claim is_heap(bids.items(), outbids)
  claim every bid in bids.items() {
    (old bids).items().has(bid) or (bid.section == section and is_bid_for(offers, bid, number))
  }

  claim every other in 0..offers.size {
    bids_from(bids.items(), other)
      == bids_from((old bids).items(), other)
        + Int(other == section and number < offers[section].savings.size)
  }

  saving = offers[section].savings.get(number) else return
  bid = Bid { section, saving, slice_size: offers[section].slice_size }
  bids.push(bid, outbids)
}

// `picks` has the section that gets each slice, in the order that they're handed out, and `counts`
// has how many each section gets.
pub data Division { picks: List<Size>, counts: List<Size> }

pub fn assign(offers: [Offer], allowance: Size) -> Division {
  claim is_division(offers, allowance, result.picks)
  claim result.counts.size == offers.size
    and every section, count in result.counts { count == slices_of(result.picks, section) }
  claim bytes_of(offers, result.picks) <= allowance
  claim bytes_by_section(offers, result.picks) <= allowance by {
    shares_add_up(offers, result.picks)
  }

  var bids = Heap<Bid>()
  for section in 0..offers.size {
    invariant every bid in bids.items() { is_bid_for(offers, bid, 0) }
    invariant every other in 0..offers.size {
      bids_from(bids.items(), other) == Int(other < section and offers[other].savings.size > 0)
    }

    add_bid(edit bids, offers, section, 0)
  }

  var picks = List<Size>(), counts = List<Size>.filled(offers.size, 0), room = allowance
  loop {
    invariant counts.size == offers.size and 0 <= room == allowance - bytes_of(offers, picks)
    invariant every turn in 0..picks.size {
      is_best_next(offers, allowance, picks[..turn], picks[turn])
    }

    invariant is_heap(bids.items(), outbids) and are_bids(offers, counts, room, bids.items())

    spec before = bids.items()
    proof bids_are_ordered(before)
    best = bids.pop(outbids) else break
    proof popping_leaves_others(before, best, bids.items())

    // The room only shrinks, so a slice that doesn't fit now never will.
    if best.slice_size > room { continue }
    proof best_bid_is_best_next(offers, allowance, picks, counts, before, best)
    picks.push(best.section)
    counts[best.section] += 1
    room -= best.slice_size
    add_bid(edit bids, offers, best.section, counts[best.section])
  }

  Division { picks, counts }
}
