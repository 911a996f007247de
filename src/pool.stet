// Holds every slice that's in memory, and is the only place where one is kept.
import ./filter { Slice }

pub spec fn bytes_in(slices: [Slice]) -> Int { slices.sum(slice => slice.size) }

// `filters` has the first few slices of each run's filter, oldest run first.
pub type Pool {
  pub readonly allowance: Size,
  pub readonly used: Size,
  pub readonly filters: List<List<Slice>>,
}
  claim @used == @filters.sum(slices => bytes_in(slices))
  claim @used <= @allowance

pub fn Pool.new(allowance: Size, run_count: Size) -> Pool {
  Pool { allowance, used: 0, filters: List.filled(run_count, []) }
}

// Makes a place for a new run, which has no slices loaded.
pub fn Pool.insert(edit self, age: Size) { @filters.insert(age, []) }

pub fn Pool.remove(edit self, age: Size) { @used -= @filters.remove(age).sum(slice => slice.size) }

// Adds a run's next slice.
pub fn Pool.load(edit self, age: Size, take slice: Slice) {
  proved require @used + slice.size <= @allowance
  claim @filters == (old @filters).with_item_at(age, (old @filters)[age] + [old slice])

  @used += slice.size
  @filters[age].push(slice)
}

// Frees all but the first `count` of a run's slices.
pub fn Pool.keep_first(edit self, age: Size, count: Size) {
  claim @filters == (old @filters).with_item_at(age, (old @filters)[age].first_items(count))

  @used -= @filters[age].sum(slice => slice.size)
  @filters[age].truncate(count)
  @used += @filters[age].sum(slice => slice.size)
}

test "freeing slices makes room for others" {
  var pool = Pool.new(5, run_count: 2)
  pool.load(0, [1, 1])
  pool.load(0, [2, 2])
  pool.keep_first(0, 1)
  pool.load(1, [3, 3, 3])
  expect pool.used == 5 and pool.filters[0].size == 1 and pool.filters[0][0] == [1, 1]

  pool.keep_first(0, 0)
  expect pool.used == 3 and pool.filters[0].is_empty()
}
