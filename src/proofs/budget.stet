// Why the picks take the same bytes, whether they're added up in turn or by section, and why
// the best bid in the heap is the best next slice.
part of budget

proof fn shares_add_up(offers: [Offer], picks: [Size]) {
  claim bytes_by_section(offers, picks) == bytes_of(offers, picks)

  if picks.last() is some(last) {
    earlier = picks[..picks.size - 1]
    shares_add_up(offers, earlier)
    prove every section in 0..offers.size {
      slices_of(picks, section) == slices_of(earlier, section) + Int(section == last)
    }

    sections = range_list(0, offers.size)
    if last < offers.size {
      sum_differs_at(
        sections,
        last,
        section => share_of(offers, picks, section),
        section => share_of(offers, earlier, section),
      )
    }
  }
}

spec fn is_bid_for(offers: [Offer], bid: Bid, number: Int) -> Bool {
  bid.section < offers.size
    and 0 <= number < offers[bid.section].savings.size
    and bid.saving == offers[bid.section].savings[number]
    and bid.slice_size == offers[bid.section].slice_size
}

spec fn bids_from(bids: [Bid], section: Int) -> Int { bids.count(bid => bid.section == section) }

// Each bid is for its section's next slice. No section has two, and each whose next slice fits has
// one.
spec fn are_bids(offers: [Offer], counts: [Size], room: Int, bids: [Bid]) -> Bool {
  counts.size == offers.size
    and (every bid in bids {
      bid.section < counts.size and is_bid_for(offers, bid, counts[bid.section])
    })
    and every section, offer in offers {
      Int(counts[section] < offer.savings.size and offer.slice_size <= room)
        <= bids_from(bids, section)
        <= 1
    }
}

proof fn bids_are_ordered(bids: [Bid]) { claim is_strict_weak_order(bids, outbids) }

proof fn popping_leaves_others(before: [Bid], best: Bid, after: [Bid]) {
  require is_permutation(after + [best], before)
  claim before.has(best) and every bid in after { before.has(bid) }
  claim every section: Int {
    bids_from(after, section) == bids_from(before, section) - Int(section == best.section)
  }

  claim if bids_from(before, best.section) <= 1 {
    every bid in after { bid.section != best.section }
  }
}

proof fn best_bid_is_best_next(
  offers: [Offer],
  allowance: Int,
  picks: [Size],
  counts: [Size],
  bids: [Bid],
  best: Bid,
) {
  require are_bids(offers, counts, allowance - bytes_of(offers, picks), bids)
  require every other in 0..offers.size { counts[other] == slices_of(picks, other) }
  require bids.has(best), is_minimum(best, bids, outbids)
  require bytes_of(offers, picks) + best.slice_size <= allowance
  claim is_best_next(offers, allowance, picks, best.section)
}
