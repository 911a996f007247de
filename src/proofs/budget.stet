// Why the picks take the same bytes, whether they're added up in turn or by file.
part of budget

proof fn shares_add_up(offers: [Offer], picks: [Size]) {
  claim bytes_by_file(offers, picks) == bytes_of(offers, picks)

  if picks.last() is some(last) {
    earlier = picks[..picks.size - 1]
    shares_add_up(offers, earlier)
    prove every file in 0..offers.size {
      slices_of(picks, file) == slices_of(earlier, file) + Int(file == last)
    }

    files = range_list(0, offers.size)
    if last < offers.size {
      sum_differs_at(
        files,
        last,
        file => share_of(offers, picks, file),
        file => share_of(offers, earlier, file),
      )
    }
  }
}
