// A store's runs, and the filter memory that they share.
import ./budget { Offer }
import ./filter { Slice, slices_per_filter }
import ./meter { Meter, Passed }
import ./pool { Pool }
import ./run { Run }

pub data Member { run: Run, meter: Meter }

pub type RunSet {
  pub readonly members: List<Member> = [],  // oldest first
  pub readonly pool: Pool,

  // Slices aren't loaded until a lookup needs them, so a load of writes doesn't read any.
  is_assigned: Bool = false,
}

pub fn RunSet.new(allowance: Size) -> RunSet { RunSet { pool: Pool.new(allowance) } }

pub fn RunSet.insert(edit self, at: Size, take run: Run) {
  var pass_rates = [0.0; slices_per_filter]
  for number in 0..slices_per_filter { pass_rates[number] = run.pass_rate(number) }
  @members.insert(at, Member { run, meter: Meter.new(pass_rates) })
  @is_assigned = false
}

pub fn RunSet.remove(edit self, age: Size) {
  @pool.keep_first(@members[age].run.id(), 0)
  _ = @members.remove(age)
  @is_assigned = false
}

pub fn RunSet.set_allowance(edit self, allowance: Size) {
  @pool = Pool.new(allowance)
  @is_assigned = false
}

pub fn RunSet.meters(self) -> Map<Size, Meter> {
  Map.of(@members, member => (member.run.id(), member.meter))
}

pub fn RunSet.restore_meters(edit self, saved: Map<Size, Meter>) {
  for edit member in @members {
    if saved.get(member.run.id()) is some(meter) { member.meter = meter }
  }

  @is_assigned = false
}

// Has the next assignment go by all that has been counted so far.
pub fn RunSet.revise_forecasts(edit self) {
  for edit member in @members { member.meter.revise_forecast() }
  @is_assigned = false
}

pub fn RunSet.end_period(edit self) {
  @revise_forecasts()
  for edit member in @members { member.meter.fade() }
}

// Brings the loaded slices into line with the forecasts.
pub fn RunSet.assign_memory(edit self) {
  if @is_assigned { return }

  offers = @members.map(member => {
    Offer { slice_size: member.run.slice_size(), savings: member.meter.savings() }
  })

  picks = budget.assign(offers, @pool.allowance)

  // All the freeing comes first, so that the allowance holds in between too.
  for index, member in @members {
    @pool.keep_first(member.run.id(), picks.count(pick => pick == index))
  }

  for index, member in @members {
    id = member.run.id()
    for number in @pool.slices(id).size..picks.count(pick => pick == index) {
      @pool.load(id, member.run.read_slice(number))
    }
  }

  @is_assigned = true
}

// Returns the loaded slices of `members[age]`.
pub fn RunSet.slices(self, age: Size) -> [Slice] { @pool.slices(@members[age].run.id()) }

// The reads that each of some lookups was predicted to waste, and those that they wasted in all.
pub data Waste { predicted: F64, observed: Size }

// Counts lookups that were made with the slices that are loaded, given their misses in each run.
pub fn RunSet.count_lookups(edit self, count: Size, passed: [Passed]) -> Waste {
  var waste = Waste { predicted: 0.0, observed: 0 }
  for age, edit member in @members {
    loaded = @pool.slices(member.run.id()).size
    waste.predicted += member.meter.count_lookups(count, loaded)
    member.meter.count_misses(passed[age], loaded)
    waste.observed += passed[age][loaded]
  }

  waste
}
