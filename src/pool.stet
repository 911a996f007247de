// Holds every slice that's in memory, and is the only place where one is kept.
import ./filter { Slice }

pub spec fn bytes_in(slices: [Slice]) -> Int { slices.sum(slice => slice.size) }

// The first few slices of each of a run's filters, in order of section.
pub type Loaded = List<List<Slice>>

pub spec fn bytes_in_run(loaded: [List<Slice>]) -> Int { loaded.sum(slices => bytes_in(slices)) }

// `filters` has the oldest run first.
pub type Pool {
  pub readonly allowance: Size,
  pub readonly used: Size = 0,
  pub readonly filters: List<Loaded> = [],
}
  claim @used == @filters.sum(loaded => bytes_in_run(loaded))
  claim @used <= @allowance

pub fn Pool.new(allowance: Size) -> Pool { Pool { allowance } }

// Makes a place for a new run, which has no slices loaded.
pub fn Pool.insert(edit self, age: Size, section_count: Size) {
  @filters.insert(age, List.filled(section_count, []))
}

pub fn Pool.remove(edit self, age: Size) {
  @used -= @filters.remove(age).sum(slices => slices.sum(slice => slice.size))
}

// Adds a section's next slice.
pub fn Pool.load(edit self, age: Size, section: Size, take slice: Slice) {
  proved require @used + slice.size <= @allowance
  spec had = (old @filters)[age]
  claim @filters
    == (old @filters).with_item_at(age, had.with_item_at(section, had[section] + [old slice]))

  @used += slice.size
  @filters[age][section].push(slice)
}

// Frees all but the first `count` of a section's slices.
pub fn Pool.keep_first(edit self, age: Size, section: Size, count: Size) {
  spec had = (old @filters)[age]
  claim @filters
    == (old @filters).with_item_at(age, had.with_item_at(section, had[section].first_items(count)))

  @used -= @filters[age][section].sum(slice => slice.size)
  @filters[age][section].truncate(count)
  @used += @filters[age][section].sum(slice => slice.size)
}

test "freeing slices makes room for others" {
  var pool = Pool.new(5)
  pool.insert(0, section_count: 2)
  pool.load(0, 0, [1, 1])
  pool.load(0, 0, [2, 2])
  pool.keep_first(0, 0, 1)
  pool.load(0, 1, [3, 3, 3])
  expect pool.used == 5 and pool.filters[0][0].size == 1 and pool.filters[0][0][0] == [1, 1]

  pool.keep_first(0, 0, 0)
  expect pool.used == 3 and pool.filters[0][0].is_empty()

  pool.insert(0, section_count: 1)
  pool.load(0, 0, [4])
  pool.remove(1)
  expect pool.used == 1
}
