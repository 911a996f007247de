// Why the picks take the same bytes, whether they're added up in turn or by section.
part of budget

proof fn shares_add_up(offers: [Offer], picks: [Size]) {
  claim bytes_by_section(offers, picks) == bytes_of(offers, picks)

  if picks.last() is some(last) {
    earlier = picks[..picks.size - 1]
    shares_add_up(offers, earlier)
    prove every section in 0..offers.size {
      slices_of(picks, section) == slices_of(earlier, section) + Int(section == last)
    }

    sections = range_list(0, offers.size)
    if last < offers.size {
      sum_differs_at(
        sections,
        last,
        section => share_of(offers, picks, section),
        section => share_of(offers, earlier, section),
      )
    }
  }
}
