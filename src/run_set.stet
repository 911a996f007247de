// A store's runs, and the filter memory that they share.
part proofs/run_set

import ./budget { Offer, slices_of }
import ./filter { Slice, slices_per_filter }
import ./meter { Meter, Passed }
import ./pool { Pool }
import ./run { Run }

pub data Member { run: Run, meter: Meter }

spec fn offers_of(members: [Member]) -> [Offer] {
  members.map(member => {
    Offer {
      slice_size: member.run.filters[0].slice_size(),
      savings: member.meter.expected_savings(),
    }
  })
}

spec fn are_own(members: [Member], filters: [List<Slice>]) -> Bool {
  filters.size == members.size
    and every age, member in members { member.run.filters[0].begins_with(filters[age]) }
}

pub type RunSet {
  pub readonly members: List<Member> = [],  // oldest first
  pub readonly pool: Pool,

  // Slices aren't loaded until a lookup needs them, so a load of writes doesn't read any.
  pub readonly is_assigned: Bool = false,
  picks: ProofOnly<List<Size>> = proof_only([]),
}
  // Each run has its own first slices, and no others are in memory.
  claim are_own(@members, @pool.filters)

  // Once memory is assigned, what's loaded is just what the current forecasts call for.
  claim if @is_assigned {
    budget.is_division(offers_of(@members), @pool.allowance, @picks)
      and every age, slices in @pool.filters { slices.size == slices_of(@picks, age) }
  }

pub fn RunSet.new(allowance: Size) -> RunSet { RunSet { pool: Pool.new(allowance, 0) } }

pub fn RunSet.insert(edit self, at: Size, take run: Run) {
  var pass_rates = [0.0; slices_per_filter]
  for number in 0..slices_per_filter { pass_rates[number] = run.filters[0].pass_rate(number) }
  @members.insert(at, Member { run, meter: Meter.new(pass_rates) })
  @pool.insert(at)
  @is_assigned = false
}

pub fn RunSet.remove(edit self, age: Size) {
  _ = @members.remove(age)
  @pool.remove(age)
  @is_assigned = false
}

pub fn RunSet.set_allowance(edit self, allowance: Size) {
  claim @pool.allowance == allowance

  @pool = Pool.new(allowance, @members.size)
  @is_assigned = false
}

pub fn RunSet.meters(self) -> Map<Size, Meter> {
  Map.of(@members, member => (member.run.id(), member.meter))
}

pub fn RunSet.restore_meters(edit self, saved: Map<Size, Meter>) {
  for edit member in @members {
    if saved.get(member.run.id()) is some(meter) { member.meter = meter }
  }

  @is_assigned = false
}

// Has the next assignment go by all that has been counted so far.
pub fn RunSet.revise_forecasts(edit self) {
  for edit member in @members { member.meter.revise_forecast() }
  @is_assigned = false
}

pub fn RunSet.end_period(edit self) {
  @revise_forecasts()
  for edit member in @members { member.meter.fade() }
}

// Brings the loaded slices into line with the forecasts.
pub fn RunSet.assign_memory(edit self) {
  claim if succeeds { @is_assigned }
  claim @pool.allowance == old @pool.allowance

  if @is_assigned { return }

  offers = @members.map(member => {
    Offer { slice_size: member.run.filters[0].slice_size(), savings: member.meter.savings() }
  })

  prove offers == offers_of(@members)
  budget.Division { picks, counts } = budget.assign(offers, @pool.allowance)

  // All the freeing comes first, so that the allowance holds in between too.
  for age in 0..@members.size {
    invariant are_own(@members, @pool.filters)
    invariant every done in 0..age { @pool.filters[done].size <= slices_of(picks, done) }

    @pool.keep_first(age, counts[age])
  }

  for age, member in @members {
    for number in @pool.filters[age].size..counts[age] {
      invariant @pool.filters[age].size == number

      proof has_room(@members, @pool.filters, picks, age)
      @pool.load(age, member.run.read_slice(0, number))
    }
  }

  @picks = proof_only(picks)
  @is_assigned = true
}

// Returns the loaded slices of `members[age]`.
pub fn RunSet.slices(self, age: Size) -> [Slice] { @pool.filters[age] }

spec fn wasted_in(filters: [List<Slice>], passed: [Passed], age: Int) -> Int {
  passed.get(age)?.get(filters.get(age)?.size else 0) else 0
}

// The reads that each of some lookups was predicted to waste, and those that they wasted in all.
pub data Waste { predicted: F64, observed: Size }

// Counts lookups that were made with the slices that are loaded, given their misses in each run.
pub fn RunSet.count_lookups(edit self, count: Size, passed: [Passed]) -> Waste {
  claim @is_assigned == old @is_assigned

  // Each run is charged with its own misses and wasted reads, and the total has them all.
  claim @members.size == old @members.size and every age, member in old @members {
    @members[age].meter.misses == member.meter.misses + passed[age][0]
      and @members[age].meter.observed
        == member.meter.observed + passed[age][@pool.filters[age].size]
  }

  claim result.observed
    == range_list(0, @members.size).sum(age => wasted_in(@pool.filters, passed, age))

  var waste = Waste { predicted: 0.0, observed: 0 }
  for age, edit member in @members {
    loaded = @pool.filters[age].size
    waste.predicted += member.meter.count_lookups(count, loaded)
    member.meter.count_misses(passed[age], loaded)
    waste.observed += passed[age][loaded]
  }

  waste
}
