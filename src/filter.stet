// A Bloom filter that's built in slices.
//
// Each section of a run has one. A slice is a bit array in which each of the section's keys sets
// one bit. Every slice has all of those keys, so each is a whole filter by itself, and any number
// of them can be loaded. About half of a slice's bits are set, so each one halves the share of
// absent keys that get through.
//
// `held_key_is_kept`, in proofs/filter.stet, proves that this filter never rules out a key that was
// added to it. filter_plain.stet is only a model for tests.
part filter_plain, proofs/filter

import splitmix
import xxh
import ./entry { Span }

// With all of its slices loaded, a filter passes about one absent key in 65,000.
pub const slices_per_filter = 16

pub type SliceNumber = Int where 0 <= it < slices_per_filter
pub type SliceCount = Int where 0 <= it <= slices_per_filter
pub type Slice = List<u8> where it.size > 0

// Files on disk depend on this and on `position`, so neither may change.
pub fn hash(key: [u8]) -> u64 { xxh.xxh64(key) }

const size_classes = 64

inline fn size_class(key: Span) -> Int { (key.end - key.start) & (size_classes - 1) }

// Returns the index of every key, with those of one size together.
inline fn by_size(keys: [Span]) -> List<Int> {
  claim every index in 0..keys.size { result.has(index) }

  var next = [0; size_classes + 1]
  for key in keys {
    invariant next[0] == 0

    next[size_class(key) + 1] += 1
  }

  for class in 0..size_classes {
    invariant every done in 0..class + 1 { next[done] == below_class(keys, done) }
    invariant every later in class..size_classes { next[later + 1] == in_class(keys, later) }

    next[class + 1] += next[class]
  }

  var order = List.filled(keys.size, 0)
  spec var places = List<Int>()
  for index, key in keys {
    invariant order.size == keys.size and places.size == index
    invariant every class in 0..size_classes {
      next[class] == below_class(keys, class) + in_class(keys[..index], class)
    }

    invariant every i in 0..index {
      below_class(keys, size_class(keys[i])) <= places[i] < next[size_class(keys[i])]
        and places[i] < order.size
        and order[places[i]] == i
    }

    class = size_class(key)
    prove in_class(keys[..index], class) < in_class(keys, class)
    prove every i in 0..index { places[i] != next[class] } by {
      classes_follow(keys, size_class(keys[i]), class)
      classes_follow(keys, class, size_class(keys[i]))
      prove in_class(keys[..index], size_class(keys[i])) <= in_class(keys, size_class(keys[i]))
    }

    spec places = places + [next[class]]
    order[next[class]] = index
    next[class] += 1
  }

  order
}

// Returns each key's hash. The hash branches on a key's size, so this takes keys of the same size
// together, which lets the processor predict those branches.
pub fn hash_all(text: [u8], keys: [Span]) -> List<u64> {
  claim result.size == keys.size
  claim every key in keys { key.start <= key.end <= text.size }
  claim every index, key in keys { result[index] == hash(key.of(text)) }

  var hashes = List.filled(keys.size, u64(0))
  order = by_size(keys)
  for at, index in order {
    invariant every done in order[..at] {
      0 <= done < keys.size and hashes[done] == hash(keys[done].of(text))
    }

    hashes[index] = hash(keys[index].of(text))
  }

  hashes
}

// A slice does the most for its size when it's half full, which takes 1 / ln 2 bits for each key.
pub fn slice_size(key_count: Size) -> Size {
  claim result > 0

  key_count * 100 / 554 + 1
}

inline fn mixed(key_hash: u64, number: SliceNumber) -> u64 {
  splitmix.mix(key_hash +% u64(number) *% splitmix.increment)
}

fn position(key_hash: u64, number: SliceNumber, size: Size) -> Int {
  require size > 0
  claim 0 <= result < size * 8

  Int(mixed(key_hash, number).mul_high(u64(size * 8)))
}

// This is `mul_high`, which has no vector instruction, from products of 32 bits, which do.
inline fn scaled(fraction: u64, limit: u32) -> u64 {
  claim result == fraction.mul_high(u64(limit))

  ((fraction >> 32) * u64(limit) + (((fraction & 0xffff_ffff) * u64(limit)) >> 32)) >> 32
}

const lanes = 8

simd fn find_positions(hashes: [u64], number: SliceNumber, size: Size, edit positions: [u64]) {
  require size > 0, positions.size == hashes.size
  claim every i in 0..hashes.size { positions[i] == position(hashes[i], number, size) }

  var at: Size = 0
  if u32.of(size * 8) is some(limit) {
    while at + lanes <= hashes.size {
      var row = [u64(0); lanes]
      for k in 0..lanes { row[k] = hashes[at + k] }
      for k in 0..lanes { row[k] = scaled(mixed(row[k], number), limit) }
      prove every k in 0..lanes { row[k] == position(hashes[at + k], number, size) }
      for k in 0..lanes {
        invariant every i in 0..at + k { positions[i] == position(hashes[i], number, size) }

        positions[at + k] = row[k]
      }

      at += lanes
    }
  }

  for i in at..hashes.size { positions[i] = u64(position(hashes[i], number, size)) }
}

fn is_set(bits: [u8], at: Int) -> Bool {
  require 0 <= at < bits.size * 8

  (bits[at / 8] >> (at % 8)) & 1 == 1
}

fn set(edit bits: [u8], at: Int) {
  require 0 <= at < bits.size * 8
  claim every other in 0..bits.size * 8 {
    is_set(bits, other) == (other == at or is_set(old bits, other))
  }

  bits[at / 8] |= u8(1) << (at % 8)
}

fn passes(slice: Slice, number: SliceNumber, key_hash: u64) -> Bool {
  is_set(slice, position(key_hash, number, slice.size))
}

spec fn keeps_bits(before: [u8], after: [u8]) -> Bool {
  after.size == before.size and every at in 0..before.size * 8 {
    if is_set(before, at) { is_set(after, at) }
  }
}

const keys_per_step = 256

// Sets these keys' bits in a slice.
simd fn set_all(edit bits: [u8], number: SliceNumber, hashes: [u64]) {
  require bits.size > 0
  claim keeps_bits(old bits, bits)
  claim every key_hash in hashes { is_set(bits, position(key_hash, number, bits.size)) }

  var positions = [u64(0); keys_per_step], done: Size = 0
  while done < hashes.size {
    count = min(hashes.size - done, keys_per_step)
    find_positions(hashes[done..done + count], number, bits.size, edit positions[..count])
    for k in 0..count {
      invariant every i in 0..done + k { is_set(bits, position(hashes[i], number, bits.size)) }

      set(edit bits, Int(positions[k]))
    }

    done += count
  }
}

fn add_to_slice(edit slice: Slice, number: SliceNumber, groups: [List<u64>]) {
  claim keeps_bits(old slice, slice)
  claim every hashes in groups {
    every key_hash in hashes { passes(slice, number, key_hash) }
  }

  for hashes in groups { set_all(edit slice, number, hashes) }
}

// Returns the slices of a filter that has room for this many keys.
pub fn empty_for(key_count: Size) -> List<Slice> {
  List<Slice>.filled_by(slices_per_filter, _ => List.filled(slice_size(key_count), u8(0)))
}

// No slice of the filter rules this key out.
pub spec fn holds(slices: [Slice], key_hash: u64) -> Bool {
  slices.size == slices_per_filter and every n in 0..slices.size { passes(slices[n], n, key_hash) }
}

// Adds the keys that have these hashes to a filter, on all cores.
pub fn add_keys(edit slices: [Slice], groups: [List<u64>]) {
  require slices.size == slices_per_filter
  claim every n in 0..slices.size {
    every hashes in groups {
      every key_hash in hashes { passes(slices[n], n, key_hash) }
    }
  }

  // The keys that were added before still pass.
  claim every n in 0..slices.size {
    every key_hash: u64 {
      if passes((old slices)[n], n, key_hash) { passes(slices[n], n, key_hash) }
    }
  }

  slices.parallel_each((number, edit slice) => add_to_slice(edit slice, number, groups))
}

// Returns the share of absent keys that a slice lets through, which is the share of set bits.
pub simd fn pass_rate(slice: Slice) -> F64 {
  F64(slice.sum(byte => Int(byte.count_ones()))) / F64(slice.size * 8)
}

// How many of a filter's first slices let a key through before one rules it out.
pub spec fn slices_passed(loaded: [Slice], key_hash: u64) -> Int {
  claim 0 <= result <= min(loaded.size, slices_per_filter)
  claim every n in 0..result { passes(loaded[n], n, key_hash) }
  claim result == min(loaded.size, slices_per_filter)
    or not passes(loaded[result], result, key_hash)

  for n in 0..min(loaded.size, slices_per_filter) {
    if not passes(loaded[n], n, key_hash) { return n }
  }

  min(loaded.size, slices_per_filter)
}

// Tries many keys on the loaded slices, a slice at a time and with no branch on a slice's answer.
//
// `candidates` has indexes of `hashes`. Those that pass every slice move to its front, and their
// count is returned.
pub simd fn sift(
  loaded: [Slice],
  hashes: [u64],
  edit candidates: [Size],
  edit depths: [u8],
) -> Size {
  require loaded.size <= slices_per_filter, depths.size == hashes.size
  claim every index in old candidates { index < hashes.size }

  // It keeps each candidate that passes every loaded slice, and no other.
  claim result <= candidates.size
    and candidates[..result] == survivors(loaded, hashes, old candidates, loaded.size)

  // A candidate's depth is one more than the slices that it passes, and no other depth changes.
  claim every index in 0..hashes.size {
    depths[index]
      == if (old candidates).has(index) {
        slices_passed(loaded, hashes[index]) + 1
      } else {
        (old depths)[index]
      }
  }

  var count: Size = candidates.size
  var left = candidates.map(index => hashes[index]), positions = List.filled(count, u64(0))
  for number, slice in loaded {
    invariant count <= candidates.size
      and left.size == candidates.size
      and positions.size == candidates.size
    invariant candidates[..count] == survivors(loaded, hashes, old candidates, number)
    invariant every i in 0..count {
      candidates[i] < hashes.size and left[i] == hashes[candidates[i]]
    }

    invariant every index in 0..hashes.size {
      if not (old candidates).has(index) {
        depths[index] == (old depths)[index]
      } else {
        slices_passed(loaded, hashes[index]) >= number
          or depths[index] == slices_passed(loaded, hashes[index]) + 1
      }
    }

    if count == 0 { break }
    find_positions(left[..count], number, slice.size, edit positions[..count])
    for at in positions[..count] { slice.prefetch(Int(at / 8)) }

    spec before = candidates
    spec earlier_depths = depths
    var kept: Size = 0
    for at in 0..count {
      invariant kept <= at
      invariant every i in at..count { candidates[i] == before[i] }
      invariant every i in 0..count {
        candidates[i] < hashes.size and left[i] == hashes[candidates[i]]
      }

      invariant candidates[..kept] == survivors(loaded, hashes, before[..at], number + 1)
      invariant every index in 0..hashes.size {
        depths[index] == if before[..at].has(index) { number + 1 } else { earlier_depths[index] }
      }

      index = candidates[at]
      prove slices_passed(loaded, hashes[index]) >= number
      prove is_set(slice, Int(positions[at])) == (slices_passed(loaded, hashes[index]) > number)
      depths[index] = u8(number + 1)
      candidates[kept] = index
      left[kept] = left[at]
      kept += Int(is_set(slice, Int(positions[at])))
    }

    proof sifts_in_turn(loaded, hashes, old candidates, number)
    count = kept
  }

  prove candidates[..count] == survivors(loaded, hashes, old candidates, loaded.size)
  for index in candidates[..count] { depths[index] = u8(loaded.size + 1) }
  count
}

// One more than the number of its own filter's slices that a candidate passes.
pub spec fn depth_of(filters: [List<Slice>], choices: [Size], hashes: [u64], index: Int) -> Int {
  claim 1 <= result <= slices_per_filter + 1

  slices_passed(filters.get(choices.get(index) else -1) else [], hashes.get(index) else 0) + 1
}

data Probe { index: Size, slice: [u8], at: Int }

// Tries each candidate on the loaded slices of its own filter, which `choices` names, and sets its
// depth as `sift` does. It too goes a slice at a time, so that the cache misses overlap.
pub fn sift_apart(
  filters: [List<Slice>],
  choices: [Size],
  hashes: [u64],
  take left: List<Size>,
  edit depths: [u8],
) {
  claim every index in 0..depths.size {
    depths[index]
      == if (old left).has(index) {
        depth_of(filters, choices, hashes, index)
      } else {
        (old depths)[index]
      }
  }

  var probes = List<Probe>()
  probes.reserve(left.size)
  for number in 0..slices_per_filter {
    invariant every index: Size {
      left.has(index)
        == ((old left).has(index) and depth_of(filters, choices, hashes, index) > number)
    }

    invariant every index in 0..depths.size {
      left.has(index)
        or depths[index]
          == if (old left).has(index) {
            depth_of(filters, choices, hashes, index)
          } else {
            (old depths)[index]
          }
    }

    probes.clear()
    spec earlier_depths = depths
    for done, index in left {
      invariant every probe in probes {
        left.has(probe.index)
          and 0 <= probe.at < probe.slice.size * 8
          and is_set(probe.slice, probe.at)
            == (depth_of(filters, choices, hashes, probe.index) > number + 1)
      }

      invariant every tried in left[..done] {
        depth_of(filters, choices, hashes, tried) == number + 1
          or any probe in probes { probe.index == tried }
      }

      invariant every other in 0..depths.size {
        depths[other] == if left[..done].has(other) { number + 1 } else { earlier_depths[other] }
      }

      depths[index] = u8(number + 1)
      slice = filters[choices[index]].get(number) else continue
      at = position(hashes[index], number, slice.size)
      slice.prefetch(at / 8)
      probes.push(Probe { index, slice, at })
    }

    var kept: Size = 0
    for done, probe in probes {
      invariant every index in left[..kept] {
        (old left).has(index) and depth_of(filters, choices, hashes, index) > number + 1
      }

      invariant every tried in probes[..done] {
        depth_of(filters, choices, hashes, tried.index) <= number + 1
          or left[..kept].has(tried.index)
      }

      left[kept] = probe.index
      kept += Int(is_set(probe.slice, probe.at))
    }

    left.truncate(kept)
  }

  spec last_depths = depths
  for done, index in left {
    invariant every other in 0..depths.size {
      depths[other]
        == if left[..done].has(other) { slices_per_filter + 1 } else { last_depths[other] }
    }

    depths[index] = slices_per_filter + 1
  }
}

// The candidates that pass the first `count` slices, in their order.
pub spec fn survivors(loaded: [Slice], hashes: [u64], candidates: [Size], count: Int) -> [Size] {
  candidates.filter(
    index => hashes.get(index) is some(key_hash) and slices_passed(loaded, key_hash) >= count
  )
}
