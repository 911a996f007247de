// Why a key's zone says which runs and sections cover it.
part of section_map

spec fn is_in_zone(starts: [List<u8>], key: [u8], zone: Int) -> Bool {
  0 <= zone <= starts.size and every at, start in starts { (start <= key) == (at < zone) }
}

spec fn is_trie_of(made: Trie, starts: [List<u8>]) -> Bool {
  made.fences == starts
    and made.marks.size == starts.size
    and every at, mark in made.marks { mark == at + 1 }
}

spec fn has_bounds(starts: [List<u8>], layout: Layout) -> Bool {
  starts.has(layout.first_key)
    and (any start in starts { start == layout.last_key + [0] })
    and every cut in layout.cuts { starts.has(cut) }
}

spec fn is_zoned(run: Zoned, layout: Layout, starts: [List<u8>]) -> Bool {
  run.sections.size == starts.size + 1 and every key: List<u8> {
    every zone in 0..=starts.size {
      if is_in_zone(starts, key, zone) {
        (run.covered.start <= zone < run.covered.end) == layout.covers(key)
          and run.sections[zone] == layout.section_of(key)
      }
    }
  }
}

pub spec fn are_rising(indexes: [Size]) -> Bool {
  every later in 0..indexes.size {
    every earlier in 0..later { indexes[earlier] < indexes[later] }
  }
}

proof fn counts_cuts(cuts: [List<u8>], key: [u8], count: Int) {
  require 0 <= count <= cuts.size, every at, cut in cuts { (cut <= key) == (at < count) }
  claim cuts.count(cut => cut <= key) == count
}

proof fn next_key_bounds(last_key: [u8], key: [u8]) {
  claim (last_key < key) == (last_key + [0] <= key)
}

// A key is covered just as the start of its zone is.
proof fn zone_decides(layout: Layout, starts: [List<u8>], key: [u8], zone: Int) {
  require trie.are_ascending(starts), has_bounds(starts, layout), is_in_zone(starts, key, zone)
  claim layout.covers(key) == (zone > 0 and layout.covers(starts[zone - 1]))
  claim layout.section_of(key) == if zone > 0 { layout.section_of(starts[zone - 1]) } else { 0 }

  if zone > 0 { next_key_bounds(layout.last_key, key) }
}
