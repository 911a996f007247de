// Holds every slice that's in memory, and is the only place where one is kept.
import ./filter { Slice, slices_per_filter }

// `filters` has the first few slices of each run's filter, by the run's id.
pub type Pool {
  pub readonly allowance: Size,
  pub readonly used: Size,
  filters: Map<Size, List<Slice>>,
}
  claim @used == @filters.values().sum(slices => slices.sum(slice => slice.size))
  claim @used <= @allowance

pub fn Pool.new(allowance: Size) -> Pool { Pool { allowance, used: 0, filters: Map() } }

pub fn Pool.slices(self, run: Size) -> [Slice] {
  if @filters.get(run) is some(slices) { slices[..] } else { [] }
}

// Adds a run's next slice.
pub fn Pool.load(edit self, run: Size, take slice: Slice) {
  require @used + slice.size <= @allowance
  claim @slices(run) == (old self).slices(run) + [old slice]
  claim every other: Size {
    if other != run { @slices(other) == (old self).slices(other) }
  }

  @used += slice.size
  @filters.get_or_insert(run, []).push(slice)
}

// Frees all but the first `count` of a run's slices.
pub fn Pool.keep_first(edit self, run: Size, count: Size) {
  claim @slices(run) == (old self).slices(run).first_items(count)
  claim every other: Size {
    if other != run { @slices(other) == (old self).slices(other) }
  }

  var slices = @filters.swap_remove(run) else return
  @used -= slices.sum(slice => slice.size)
  slices.truncate(count)
  @used += slices.sum(slice => slice.size)
  if not slices.is_empty() { @filters[run] = slices }
}

test "freeing slices makes room for others" {
  var pool = Pool.new(5)
  pool.load(1, [1, 1])
  pool.load(1, [2, 2])
  pool.keep_first(1, 1)
  pool.load(2, [3, 3, 3])
  expect pool.used == 5 and pool.slices(1).size == 1 and pool.slices(1)[0] == [1, 1]

  pool.keep_first(1, 0)
  expect pool.used == 3 and pool.slices(1).is_empty()
}
