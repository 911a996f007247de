// A store's runs, and the filter memory that they share.
part proofs/run_set

import ./budget { Offer, slices_of }
import ./filter { Slice, slices_per_filter }
import ./meter { Forecasting, Meter }
import ./misses { ByDepth, Misses, passed_in }
import ./pool { Loaded, Pool }
import ./run { Run }
import ./section_map { SectionMap }

// `meters` has one for each section.
pub data Member { run: Run, meters: List<Meter> }

fn Member.new(take run: Run) -> Member {
  meters = List.filled_by(run.filters.size, section => {
    var pass_rates = [0.0; slices_per_filter]
    for number in 0..slices_per_filter {
      pass_rates[number] = run.filters[section].pass_rate(number)
    }

    Meter.new(pass_rates, F64(run.entries.sections[section].key_count) / F64(run.entries.key_count))
  })

  Member { run, meters }
}

// Every section makes an offer, oldest run first and then in order of key.
spec fn offers_of(members: [Member]) -> [Offer] { members.flat_map(member => offers_from(member)) }

spec fn offers_from(member: Member) -> [Offer] {
  range_list(0, min(member.run.filters.size, member.meters.size)).map(section => Offer {
    slice_size: member.run.filters[section].slice_size(),
    savings: member.meters[section].expected_savings(meter.misses_in_all(member.meters)),
  })
}

// The place of a run's first section among the offers.
spec fn first_offer(members: [Member], age: Int) -> Int {
  offers_of(members.first_items(max(age, 0))).size
}

spec fn is_own(member: Member, loaded: [List<Slice>]) -> Bool {
  loaded.size == member.run.filters.size == member.meters.size
    and every section, stored in member.run.filters { stored.begins_with(loaded[section]) }
}

spec fn are_own(members: [Member], filters: [Loaded]) -> Bool {
  filters.size == members.size and every age, member in members { is_own(member, filters[age]) }
}

pub type RunSet {
  pub readonly members: List<Member> = [],  // oldest first
  pub readonly pool: Pool,

  // Once the runs have changed, this is made again when memory is next assigned.
  pub readonly map: SectionMap = SectionMap.of([]),
  is_mapped: Bool = false,

  // Slices aren't loaded until a lookup needs them, so a load of writes doesn't read any.
  pub readonly is_assigned: Bool = false,
  picks: ProofOnly<List<Size>> = proof_only([]),
}
  // Each section has its own first slices, and no others are in memory.
  claim are_own(@members, @pool.filters)

  claim if @is_mapped or @is_assigned {
    @map.layouts.size == @members.size
      and every age, member in @members { member.run.has_layout(@map.layouts[age]) }
  }

  // Once memory is assigned, what's loaded is just what the current forecasts call for.
  claim if @is_assigned {
    budget.is_division(offers_of(@members), @pool.allowance, @picks)
      and every age, loaded in @pool.filters {
        every section, slices in loaded {
          slices.size == slices_of(@picks, first_offer(@members, age) + section)
        }
      }
  }

pub fn RunSet.new(allowance: Size) -> RunSet { RunSet { pool: Pool.new(allowance) } }

pub fn RunSet.insert(edit self, at: Size, take run: Run) {
  @pool.insert(at, run.filters.size)
  @members.insert(at, Member.new(run))
  @is_mapped = false
  @is_assigned = false
}

pub fn RunSet.remove(edit self, age: Size) {
  _ = @members.remove(age)
  @pool.remove(age)
  @is_mapped = false
  @is_assigned = false
}

pub fn RunSet.set_allowance(edit self, allowance: Size) {
  claim @pool.allowance == allowance

  @pool = Pool.new(allowance)
  for age, member in @members { @pool.insert(age, member.run.filters.size) }
  @is_assigned = false
}

pub fn RunSet.meters(self) -> Map<Size, List<Meter>> {
  Map.of(@members, member => (member.run.id(), member.meters))
}

pub fn RunSet.restore_meters(edit self, saved: Map<Size, List<Meter>>) {
  for edit member in @members {
    if saved.get(member.run.id()) is some(meters) and meters.size == member.meters.size {
      member.meters = meters
    }
  }

  @is_assigned = false
}

// Has the next assignment go by all that has been counted so far.
pub fn RunSet.revise_forecasts(edit self) {
  is_cut = @members.any(member => member.meters.size > 1)
  forecasting: Forecasting = if is_cut { :smoothed } else { :as_counted }
  for edit member in @members {
    for edit meter in member.meters { meter.revise_forecast(forecasting) }
  }

  @is_assigned = false
}

pub fn RunSet.end_period(edit self) {
  @revise_forecasts()
  for edit member in @members {
    for edit meter in member.meters { meter.fade() }
  }
}

fn Member.offers(self) -> List<Offer> {
  proved require @meters.size == @run.filters.size
  claim result == offers_from(self)

  file_misses = meter.forecast_misses(@meters)
  List.filled_by(@meters.size, section => Offer {
    slice_size: @run.filters[section].slice_size(),
    savings: @meters[section].savings(file_misses),
  })
}

// Brings the loaded slices into line with the forecasts.
pub fn RunSet.assign_memory(edit self) {
  claim if succeeds { @is_assigned }
  claim @pool.allowance == old @pool.allowance

  if @is_assigned { return }
  if not @is_mapped {
    @map = SectionMap.of(@members.map(member => member.run.layout()))
    @is_mapped = true
  }

  var offers = List<Offer>()
  for age, member in @members {
    invariant offers == offers_of(@members[..age])

    offers.append(member.offers())
  }

  division = budget.assign(offers, @pool.allowance)
  wanted = by_run(@members, division.counts)
  proof wanted_is_shared(@members, wanted, division.picks, @members.size)

  // All the freeing comes first, so that the allowance holds in between too.
  free_surplus(edit @pool, @members, wanted)
  load_wanted(edit @pool, @members, wanted)
  @picks = proof_only(division.picks)
  @is_assigned = true
}

// Takes a number for each offer, and returns those of each run.
fn by_run(members: [Member], counts: [Size]) -> List<List<Size>> {
  proved require are_metered(members) and counts.size == offers_of(members).size
  claim is_for(members, result) and every age, wanted in result {
    every section, count in wanted {
      first_offer(members, age) + section < counts.size
        and count == counts[first_offer(members, age) + section]
    }
  }

  var runs = List<List<Size>>(), first: Size = 0
  for age, member in members {
    invariant runs.size == age and first == first_offer(members, age)

    proof offers_follow(members, age)
    runs.push(copy counts[first..first + member.meters.size])
    first += member.meters.size
  }

  runs
}

// Frees each section's slices beyond the number that's wanted.
fn free_surplus(edit pool: Pool, members: [Member], wanted: [List<Size>]) {
  proved require are_own(members, pool.filters) and is_for(members, wanted)
  claim are_own(members, pool.filters) and pool.allowance == old pool.allowance
  claim every age, counts in wanted { has_at_most(pool.filters[age], counts) }

  for age, counts in wanted {
    for section, count in counts {
      invariant are_own(members, pool.filters)
      invariant every done in 0..age { has_at_most(pool.filters[done], wanted[done]) }
      invariant every done in 0..section { pool.filters[age][done].size <= counts[done] }

      pool.keep_first(age, section, count)
    }
  }
}

// Loads each section's slices up to the number that's wanted.
fn load_wanted(edit pool: Pool, members: [Member], wanted: [List<Size>]) {
  proved require is_within(members, pool.filters, wanted)
  proved require bytes_wanted(members, wanted, members.size) <= pool.allowance
  claim are_own(members, pool.filters) and pool.allowance == old pool.allowance
  claim if succeeds {
    every age, counts in wanted { has_just(pool.filters[age], counts, counts.size) }
  }

  for age, counts in wanted {
    invariant is_within(members, pool.filters, wanted)
    invariant every done in 0..age {
      has_just(pool.filters[done], wanted[done], wanted[done].size)
    }

    for section, count in counts {
      invariant is_within(members, pool.filters, wanted)
        and has_just(pool.filters[age], counts, section)
      invariant every done in 0..age {
        has_just(pool.filters[done], wanted[done], wanted[done].size)
      }

      for number in pool.filters[age][section].size..count {
        invariant is_within(members, pool.filters, wanted)
          and has_just(pool.filters[age], counts, section)
        invariant every done in 0..age {
          has_just(pool.filters[done], wanted[done], wanted[done].size)
        }

        invariant pool.filters[age][section].size == number

        proof has_room(members, pool.filters, wanted, age, section, members.size)
        pool.load(age, section, members[age].run.read_slice(section, number))
      }
    }
  }
}

// Returns the loaded slices of a section of `members[age]`.
pub fn RunSet.slices(self, age: Size, section: Size) -> [Slice] { @pool.filters[age][section] }

// Returns no lookups and no misses, with a place for each section.
pub fn RunSet.no_misses(self) -> Misses {
  zeros: ByDepth = [0; slices_per_filter + 2]
  Misses { lookups: 0, by_depth: @members.map(member => List.filled(member.meters.size, zeros)) }
}

spec fn wasted_in(loaded: [List<Slice>], by_depth: [ByDepth], section: Int) -> Int {
  counts = by_depth.get(section) else return 0
  passed_in(counts, loaded.get(section)?.size else 0)
}

spec fn wasted_in_run(loaded: [List<Slice>], by_depth: [ByDepth]) -> Int {
  range_list(0, loaded.size).sum(section => wasted_in(loaded, by_depth, section))
}

// A section is charged with its own misses and wasted reads, and its forecast doesn't change.
spec fn is_charged(before: Meter, after: Meter, loaded: Int, by_depth: ByDepth) -> Bool {
  after.misses == before.misses + passed_in(by_depth, 0)
    and after.observed == before.observed + passed_in(by_depth, loaded)
    and after.is_forecast_like(before)
}

spec fn are_charged(
  before: [Meter],
  after: [Meter],
  loaded: [List<Slice>],
  by_depth: [ByDepth],
) -> Bool {
  after.size == before.size
    and before.size == loaded.size <= by_depth.size
    and every section, meter in before {
      is_charged(meter, after[section], loaded[section].size, by_depth[section])
    }
}

// The reads that each of some lookups was predicted to waste, and those that they wasted in all.
pub data Waste { predicted: F64, observed: Size }

// Counts lookups that were made with the slices that are loaded.
pub fn RunSet.count_lookups(edit self, counted: Misses) -> Waste {
  claim @is_assigned == old @is_assigned

  // Each section is charged with its own misses and wasted reads, and the total has them all.
  claim @members.size == old @members.size and every age, member in old @members {
    are_charged(
      member.meters,
      @members[age].meters,
      @pool.filters[age],
      counted.by_depth.get(age) else [],
    )
  }

  claim result.observed == range_list(0, @members.size)
    .sum(age => wasted_in_run(@pool.filters.get(age) else [], counted.by_depth.get(age) else []))

  var waste = Waste { predicted: 0.0, observed: 0 }
  for age in 0..@members.size {
    invariant @members.size == old @members.size and every other, member in old @members {
      identical(@members[other].run, member.run)
        and if other < age {
          are_charged(
            member.meters,
            @members[other].meters,
            @pool.filters[other],
            counted.by_depth.get(other) else [],
          )
        } else {
          identical(@members[other].meters, member.meters)
        }
    }

    invariant waste.observed == range_list(0, age).sum(
      done => wasted_in_run(@pool.filters.get(done) else [], counted.by_depth.get(done) else [])
    )

    charge(
      edit @members[age].meters,
      @pool.filters[age],
      counted.lookups,
      counted.by_depth[age],
      edit waste,
    )
  }

  prove every age, member in @members {
    offers_from(member) == offers_from((old @members)[age])
  } by {
    meter.same_misses(@members[age].meters, (old @members)[age].meters)
  }

  proof same_offers(@members, old @members)
  waste
}

fn charge(
  edit meters: [Meter],
  loaded: [List<Slice>],
  lookups: Size,
  by_depth: [ByDepth],
  edit waste: Waste,
) {
  proved require meters.size == loaded.size
  claim are_charged(old meters, meters, loaded, by_depth)
  claim waste.observed == old waste.observed + wasted_in_run(loaded, by_depth)

  for section in 0..meters.size {
    invariant section <= by_depth.size and every other, meter in old meters {
      if other < section {
        is_charged(meter, meters[other], loaded[other].size, by_depth[other])
      } else {
        identical(meters[other], meter)
      }
    }

    invariant waste.observed
      == old waste.observed + range_list(0, section).sum(done => wasted_in(loaded, by_depth, done))

    passed = misses.passed(by_depth[section])
    count = loaded[section].size
    waste.predicted += meters[section].count_lookups(lookups, count)
    if passed[0] > 0 { meters[section].count_misses(passed, count) }
    waste.observed += passed[count]
  }
}
