// A store's runs, and the filter memory that they share.
part proofs/run_set

import ./budget { Offer, slices_of }
import ./filter { Slice, slices_per_filter }
import ./meter { Forecasting, Meter }
import ./misses { ByDepth, Misses, passed_in }
import ./pool { Loaded, Pool }
import ./run { Run }
import ./section_map { SectionMap }

// `meters` has one for each section.
pub data Member { run: Run, meters: List<Meter> }

fn Member.new(take run: Run) -> Member {
  meters = List.filled_by(run.filters.size, section => {
    var pass_rates = [0.0; slices_per_filter]
    for number in 0..slices_per_filter {
      pass_rates[number] = run.filters[section].pass_rate(number)
    }

    Meter.new(pass_rates, F64(run.entries.sections[section].key_count) / F64(run.entries.key_count))
  })

  Member { run, meters }
}

// Every section makes an offer, oldest run first and then in order of key.
spec fn offers_of(members: [Member]) -> [Offer] { members.flat_map(member => offers_from(member)) }

spec fn offers_from(member: Member) -> [Offer] {
  range_list(0, min(member.run.filters.size, member.meters.size)).map(section => Offer {
    slice_size: member.run.filters[section].slice_size(),
    savings: member.meters[section].expected_savings(),
  })
}

// The place of a run's first section among the offers.
spec fn first_offer(members: [Member], age: Int) -> Int {
  offers_of(members.first_items(max(age, 0))).size
}

spec fn is_own(member: Member, loaded: [List<Slice>]) -> Bool {
  loaded.size == member.run.filters.size == member.meters.size
    and every section, stored in member.run.filters { stored.begins_with(loaded[section]) }
}

spec fn are_own(members: [Member], filters: [Loaded]) -> Bool {
  filters.size == members.size and every age, member in members { is_own(member, filters[age]) }
}

pub type RunSet {
  pub readonly members: List<Member> = [],  // oldest first
  pub readonly pool: Pool,

  // Once the runs have changed, this is made again when memory is next assigned.
  pub readonly map: SectionMap = SectionMap.of([]),
  is_mapped: Bool = false,

  // Slices aren't loaded until a lookup needs them, so a load of writes doesn't read any.
  pub readonly is_assigned: Bool = false,
  picks: ProofOnly<List<Size>> = proof_only([]),
}
  // Each section has its own first slices, and no others are in memory.
  claim are_own(@members, @pool.filters)

  // Once memory is assigned, what's loaded is just what the current forecasts call for.
  claim if @is_assigned {
    budget.is_division(offers_of(@members), @pool.allowance, @picks)
      and every age, loaded in @pool.filters {
        every section, slices in loaded {
          slices.size == slices_of(@picks, first_offer(@members, age) + section)
        }
      }
  }

pub fn RunSet.new(allowance: Size) -> RunSet { RunSet { pool: Pool.new(allowance) } }

pub fn RunSet.insert(edit self, at: Size, take run: Run) {
  @pool.insert(at, run.filters.size)
  @members.insert(at, Member.new(run))
  @is_mapped = false
  @is_assigned = false
}

pub fn RunSet.remove(edit self, age: Size) {
  _ = @members.remove(age)
  @pool.remove(age)
  @is_mapped = false
  @is_assigned = false
}

pub fn RunSet.set_allowance(edit self, allowance: Size) {
  claim @pool.allowance == allowance

  @pool = Pool.new(allowance)
  for age, member in @members { @pool.insert(age, member.run.filters.size) }
  @is_assigned = false
}

pub fn RunSet.meters(self) -> Map<Size, List<Meter>> {
  Map.of(@members, member => (member.run.id(), member.meters))
}

pub fn RunSet.restore_meters(edit self, saved: Map<Size, List<Meter>>) {
  for edit member in @members {
    if saved.get(member.run.id()) is some(meters) and meters.size == member.meters.size {
      member.meters = meters
    }
  }

  @is_assigned = false
}

// Has the next assignment go by all that has been counted so far.
pub fn RunSet.revise_forecasts(edit self) {
  is_cut = @members.any(member => member.meters.size > 1)
  forecasting: Forecasting = if is_cut { :smoothed } else { :as_counted }
  for edit member in @members {
    for edit meter in member.meters { meter.revise_forecast(forecasting) }
  }

  @is_assigned = false
}

pub fn RunSet.end_period(edit self) {
  @revise_forecasts()
  for edit member in @members {
    for edit meter in member.meters { meter.fade() }
  }
}

fn Member.offers(self) -> List<Offer> {
  List.filled_by(@meters.size, section => {
    Offer { slice_size: @run.filters[section].slice_size(), savings: @meters[section].savings() }
  })
}

// Brings the loaded slices into line with the forecasts.
pub fn RunSet.assign_memory(edit self) {
  claim if succeeds { @is_assigned }
  claim @pool.allowance == old @pool.allowance

  if @is_assigned { return }
  if not @is_mapped {
    @map = SectionMap.of(@members.map(member => member.run.layout()))
    @is_mapped = true
  }

  offers = @members.flat_map(member => member.offers())
  budget.Division { picks, counts } = budget.assign(offers, @pool.allowance)

  // All the freeing comes first, so that the allowance holds in between too.
  var first: Size = 0
  for age, member in @members {
    for section in 0..member.meters.size { @pool.keep_first(age, section, counts[first + section]) }
    first += member.meters.size
  }

  first = 0
  for age, member in @members {
    for section in 0..member.meters.size {
      for number in @pool.filters[age][section].size..counts[first + section] {
        @pool.load(age, section, member.run.read_slice(section, number))
      }
    }

    first += member.meters.size
  }

  @picks = proof_only(picks)
  @is_assigned = true
}

// Returns the loaded slices of a section of `members[age]`.
pub fn RunSet.slices(self, age: Size, section: Size) -> [Slice] { @pool.filters[age][section] }

// Returns no lookups and no misses, with a place for each section.
pub fn RunSet.no_misses(self) -> Misses {
  zeros: ByDepth = [0; slices_per_filter + 2]
  Misses { lookups: 0, by_depth: @members.map(member => List.filled(member.meters.size, zeros)) }
}

spec fn wasted_in(filters: [Loaded], counted: Misses, age: Int, section: Int) -> Int {
  by_depth = counted.by_depth.get(age)?.get(section) else return 0
  passed_in(by_depth, filters.get(age)?.get(section)?.size else 0)
}

spec fn wasted_in_run(filters: [Loaded], counted: Misses, age: Int) -> Int {
  range_list(0, filters.get(age)?.size else 0)
    .sum(section => wasted_in(filters, counted, age, section))
}

// The reads that each of some lookups was predicted to waste, and those that they wasted in all.
pub data Waste { predicted: F64, observed: Size }

// Counts lookups that were made with the slices that are loaded.
pub fn RunSet.count_lookups(edit self, counted: Misses) -> Waste {
  claim @is_assigned == old @is_assigned

  // Each section is charged with its own misses and wasted reads, and the total has them all.
  claim @members.size == old @members.size and every age, member in old @members {
    every section, meter in member.meters {
      @members[age].meters[section].misses
          == meter.misses + passed_in(counted.by_depth[age][section], 0)
        and @members[age].meters[section].observed
          == meter.observed + wasted_in(@pool.filters, counted, age, section)
    }
  }

  claim result.observed
    == range_list(0, @members.size).sum(age => wasted_in_run(@pool.filters, counted, age))

  var waste = Waste { predicted: 0.0, observed: 0 }
  for age, edit member in @members {
    for section, edit meter in member.meters {
      loaded = @pool.filters[age][section].size
      passed = misses.passed(counted.by_depth[age][section])
      waste.predicted += meter.count_lookups(counted.lookups, loaded)
      if passed[0] > 0 { meter.count_misses(passed, loaded) }
      waste.observed += passed[loaded]
    }
  }

  waste
}
