// Finds which runs cover a key, and its section in each, with one search.
//
// The keys at which any run or section begins or ends divide all keys into zones. The keys of one
// zone are covered by the same runs, and have the same section in each.
part proofs/section_map

import ./entry { Span }
import ./sorted_file { key_after }
import ./trie { Trie }

// A run's range, and the first keys of its sections after the first, in order.
pub data Layout { first_key: List<u8>, cuts: List<List<u8>>, last_key: List<u8> }
  where cuts.is_sorted()

pub spec fn Layout.covers(self, key: [u8]) -> Bool { @first_key <= key <= @last_key }

// The number of the section that covers a key, if the run does.
pub spec fn Layout.section_of(self, key: [u8]) -> Int { @cuts.count(cut => cut <= key) }

// A run covers the zones in `covered`, and `sections` has its section for each zone.
data Zoned { covered: Span, sections: List<Size> }

// Zone 0 is below all the starts, and zone n begins at `starts[n - 1]`.
pub type SectionMap {
  starts: List<List<u8>>,
  trie: Trie,  // of the starts, marked by their zones
  runs: List<Zoned>,
  pub readonly layouts: ProofOnly<List<Layout>>,
}
  claim trie.are_ascending(@starts) and is_trie_of(@trie, @starts)
  claim @runs.size == @layouts.size
    and every age, run in @runs { is_zoned(run, @layouts[age], @starts) }

pub spec fn SectionMap.is_zone(self, key: [u8], zone: Int) -> Bool {
  is_in_zone(@starts, key, zone)
}

pub fn SectionMap.of(layouts: [Layout]) -> SectionMap {
  claim result.layouts == layouts

  var starts =
    layouts.flat_map(layout => layout.cuts + [layout.first_key, key_after(layout.last_key)])
  starts.sort()
  starts.dedup()
  prove every layout in layouts { has_bounds(starts, layout) }

  var runs = List<Zoned>()
  for age, layout in layouts {
    invariant runs.size == age and every done, run in runs { is_zoned(run, layouts[done], starts) }

    runs.push(zoned(layout, starts))
  }

  SectionMap { trie: trie_of(starts), starts, runs, layouts: proof_only(copy layouts) }
}

fn zoned(layout: Layout, starts: [List<u8>]) -> Zoned {
  proved require trie.are_ascending(starts) and has_bounds(starts, layout)
  claim is_zoned(result, layout, starts)

  covered = Span {
    start: starts.partition_point(start => start < layout.first_key) + 1,
    end: starts.partition_point(start => start <= layout.last_key) + 1,
  }

  var sections: List<Size> = [0]
  for at, start in starts {
    invariant sections.size == at + 1 and sections[0] == 0
    invariant every done in 0..at { sections[done + 1] == layout.section_of(starts[done]) }

    section = layout.cuts.partition_point(cut => cut <= start)
    proof counts_cuts(layout.cuts, start, section)
    sections.push(section)
  }

  prove every key: List<u8> {
    every zone in 0..=starts.size {
      if is_in_zone(starts, key, zone) {
        (covered.start <= zone < covered.end) == layout.covers(key)
          and sections[zone] == layout.section_of(key)
      }
    }
  } by {
    if is_in_zone(starts, key, zone) { zone_decides(layout, starts, key, zone) }
  }

  Zoned { covered, sections }
}

fn trie_of(starts: [List<u8>]) -> Trie {
  claim is_trie_of(result, starts)

  var text = List<u8>(), spans = List<Span>()
  for at, start in starts {
    invariant spans.size == at and every done, span in spans {
      span.start <= span.end <= text.size and span.bytes(text) == starts[done]
    }

    spans.push(Span { start: text.size, end: text.size + start.size })
    text.extend(start)
  }

  Trie.of(List<Size>.filled_by(starts.size, at => at + 1), spans, text)
}

pub inline fn SectionMap.zone_of(self, key: [u8]) -> Size {
  claim @is_zone(key, result)

  trie.Position { below, tied } = @trie.position(key)
  if tied is some(zone) and @starts[zone - 1][..] <= key { zone } else { below else 0 }
}

// Lists the indexes of the zones that a run covers. It has no branch on them, which would be hard
// to predict.
pub fn SectionMap.list_covered(self, age: Size, zones: [Size], edit covered: List<Size>) {
  claim are_rising(covered) and every index in covered { index < zones.size }
  claim every index, zone in zones {
    every key: List<u8> {
      if @is_zone(key, zone) { covered.has(index) == @layouts[age].covers(key) }
    }
  }

  Span { start, end } = @runs[age].covered
  covered.grow_to(zones.size, 0)
  var count: Size = 0
  for index, zone in zones {
    invariant every listed in covered[..count] { listed < index and start <= zones[listed] < end }

    covered[count] = index
    count += Int((start <= zone) & (zone < end))
  }

  covered.truncate(count)
}

// Returns a run's section for each of these zones.
pub fn SectionMap.sections(self, age: Size, zones: [Size]) -> List<Size> {
  claim result.size == zones.size and every index, zone in zones {
    every key: List<u8> {
      if @is_zone(key, zone) { result[index] == @layouts[age].section_of(key) }
    }
  }

  by_zone = @runs[age].sections
  zones.map(zone => by_zone[zone])
}
