// Where each section's offer is, and why each slice that's picked has room in the pool.
part of run_set

spec fn are_metered(members: [Member]) -> Bool {
  every member in members { member.meters.size == member.run.filters.size }
}

// `wanted` has a number of slices for each section of each run.
spec fn is_for(members: [Member], wanted: [List<Size>]) -> Bool {
  wanted.size == members.size
    and every age, member in members { wanted[age].size == member.run.filters.size }
}

spec fn has_at_most(loaded: [List<Slice>], counts: [Size]) -> Bool {
  loaded.size == counts.size and every section, count in counts { loaded[section].size <= count }
}

// The sections before `end` have just the slices that are wanted.
spec fn has_just(loaded: [List<Slice>], counts: [Size], end: Int) -> Bool {
  end <= min(loaded.size, counts.size)
    and every section in 0..end { loaded[section].size == counts[section] }
}

spec fn is_within(members: [Member], filters: [Loaded], wanted: [List<Size>]) -> Bool {
  are_own(members, filters)
    and is_for(members, wanted)
    and every age, counts in wanted { has_at_most(filters[age], counts) }
}

// The bytes that are wanted for a run's sections before `end`.
spec fn run_bytes(stored: [run.StoredFilter], counts: [Size], end: Int) -> Int {
  decreases max(end, 0)

  if not (0 < end <= min(stored.size, counts.size)) { return 0 }
  run_bytes(stored, counts, end - 1) + counts[end - 1] * stored[end - 1].slice_size()
}

// The bytes that are wanted for the runs before `end`.
spec fn bytes_wanted(members: [Member], wanted: [List<Size>], end: Int) -> Int {
  decreases max(end, 0)

  if not (0 < end <= min(members.size, wanted.size)) { return 0 }
  counts = wanted[end - 1]
  bytes_wanted(members, wanted, end - 1)
    + run_bytes(members[end - 1].run.filters, counts, counts.size)
}

proof fn offers_follow(members: [Member], age: Int) {
  require are_metered(members), 0 <= age < members.size
  claim first_offer(members, age + 1)
    == first_offer(members, age) + members[age].meters.size
    <= offers_of(members).size
  claim every section, stored in members[age].run.filters {
    offers_of(members)[first_offer(members, age) + section].slice_size == stored.slice_size()
  }

  prove offers_of(members[..age + 1]) == offers_of(members[..age]) + offers_from(members[age])
  prove offers_of(members) == offers_of(members[..age + 1]) + offers_of(members[age + 1..])
}

proof fn same_offers(members: [Member], others: [Member]) {
  require members.size == others.size
  require every age, member in members { offers_from(member) == offers_from(others[age]) }
  claim offers_of(members) == offers_of(others)
  claim every age in 0..members.size { first_offer(members, age) == first_offer(others, age) }

  if members.size > 0 {
    last = members.size - 1
    same_offers(members[..last], others[..last])
  }
}

spec fn shares_before(offers: [Offer], picks: [Size], end: Int) -> Int {
  range_list(0, end).sum(section => budget.share_of(offers, picks, section))
}

// The bytes that are wanted are those of the offers that were picked.
proof fn wanted_is_shared(members: [Member], wanted: [List<Size>], picks: [Size], end: Int) {
  require are_metered(members), is_for(members, wanted), 0 <= end <= members.size
  require every age, counts in wanted {
    every section, count in counts {
      count == slices_of(picks, first_offer(members, age) + section)
    }
  }

  claim bytes_wanted(members, wanted, end)
    == shares_before(offers_of(members), picks, first_offer(members, end))

  if end > 0 {
    age = end - 1
    wanted_is_shared(members, wanted, picks, age)
    offers_follow(members, age)
    run_is_shared(
      members[age].run.filters,
      wanted[age],
      offers_of(members),
      picks,
      first_offer(members, age),
      wanted[age].size,
    )
  }
}

proof fn run_is_shared(
  stored: [run.StoredFilter],
  counts: [Size],
  offers: [Offer],
  picks: [Size],
  first: Int,
  end: Int,
) {
  require 0 <= end <= counts.size == stored.size, 0 <= first, first + counts.size <= offers.size
  require every section, count in counts {
    count == slices_of(picks, first + section)
      and offers[first + section].slice_size == stored[section].slice_size()
  }

  claim shares_before(offers, picks, first) + run_bytes(stored, counts, end)
    == shares_before(offers, picks, first + end)

  if end > 0 { run_is_shared(stored, counts, offers, picks, first, end - 1) }
}

// A section that has fewer slices than are wanted leaves room for its next.
proof fn has_room(
  members: [Member],
  filters: [Loaded],
  wanted: [List<Size>],
  age: Int,
  section: Int,
  end: Int,
) {
  require is_within(members, filters, wanted), 0 <= end <= members.size
  require 0 <= age < members.size,
    0 <= section < wanted[age].size,
    filters[age][section].size < wanted[age][section]
  claim filters[..end].sum(loaded => pool.bytes_in_run(loaded))
      + (if age < end { members[age].run.filters[section].slice_size() } else { 0 })
    <= bytes_wanted(members, wanted, end)

  if end > 0 {
    last = end - 1
    has_room(members, filters, wanted, age, section, last)
    run_has_room(
      members[last],
      filters[last],
      wanted[last],
      if last == age { section } else { -1 },
      wanted[last].size,
    )
  }
}

proof fn run_has_room(
  member: Member,
  loaded: [List<Slice>],
  counts: [Size],
  section: Int,
  end: Int,
) {
  require is_own(member, loaded), has_at_most(loaded, counts), 0 <= end <= counts.size
  require section < 0 or (section < counts.size and loaded[section].size < counts[section])
  claim pool.bytes_in_run(loaded[..end])
      + (if 0 <= section < end { member.run.filters[section].slice_size() } else { 0 })
    <= run_bytes(member.run.filters, counts, end)

  if end > 0 { run_has_room(member, loaded, counts, section, end - 1) }
}
