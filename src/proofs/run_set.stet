// Why each slice that's picked has room in the pool.
part of run_set

// No run has more slices than were picked for it, and the first `count` have them all.
spec fn is_loaded_up_to(filters: [List<Slice>], picks: [Size], count: Int) -> Bool {
  every age, slices in filters {
    slices.size <= slices_of(picks, age) and (age >= count or slices.size == slices_of(picks, age))
  }
}

proof fn has_room(members: [Member], filters: [List<Slice>], picks: [Size], age: Int) {
  require are_own(members, filters), is_loaded_up_to(filters, picks, age)
  require 0 <= age < filters.size, filters[age].size < slices_of(picks, age)
  claim filters.sum(slices => pool.bytes_in(slices)) + members[age].run.filters[0].slice_size()
    <= budget.bytes_by_file(offers_of(members), picks)

  offers = offers_of(members)
  prove every file, slices in filters {
    pool.bytes_in(slices) + (if file == age { offers[file].slice_size } else { 0 })
      <= budget.share_of(offers, picks, file)
  } by {
    same_sizes(slices, offers[file].slice_size)
  }

  within_shares(filters, offers, picks, age, filters.size)
}

proof fn same_sizes(slices: [Slice], size: Int) {
  require every slice in slices { slice.size == size }
  claim pool.bytes_in(slices) == slices.size * size
}

proof fn within_shares(
  filters: [List<Slice>],
  offers: [Offer],
  picks: [Size],
  age: Int,
  count: Int,
) {
  require 0 <= count <= filters.size == offers.size, 0 <= age < filters.size
  require every file, slices in filters {
    pool.bytes_in(slices) + (if file == age { offers[file].slice_size } else { 0 })
      <= budget.share_of(offers, picks, file)
  }

  claim filters[..count].sum(slices => pool.bytes_in(slices))
      + (if age < count { offers[age].slice_size } else { 0 })
    <= range_list(0, count).sum(file => budget.share_of(offers, picks, file))

  if count > 0 { within_shares(filters, offers, picks, age, count - 1) }
}
