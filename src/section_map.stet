// Finds which runs cover a key, and its section in each, with one search.
//
// The keys at which any run or section begins or ends divide all keys into zones. The keys of one
// zone are covered by the same runs, and have the same section in each.
import ./entry { Span }
import ./sorted_file { key_after }
import ./trie { Trie }

// A run's range, and the first keys of its sections after the first, in order.
pub data Layout { first_key: List<u8>, cuts: List<List<u8>>, last_key: List<u8> }

pub spec fn Layout.covers(self, key: [u8]) -> Bool { @first_key <= key <= @last_key }

// The number of the section that covers a key, if the run does.
pub spec fn Layout.section_of(self, key: [u8]) -> Int { @cuts.count(cut => cut <= key) }

// A run covers the zones in `covered`, and `sections` has its section for each zone.
data Zoned { covered: Span, sections: List<Size> }

// Zone 0 is below all the starts, and zone n begins at `starts[n - 1]`.
pub type SectionMap {
  starts: List<List<u8>>,
  trie: Trie,  // of the starts, marked by their zones
  runs: List<Zoned>,
}

pub fn SectionMap.of(layouts: [Layout]) -> SectionMap {
  var starts =
    layouts.flat_map(layout => layout.cuts + [layout.first_key, key_after(layout.last_key)])
  starts.sort()
  starts.dedup()
  runs = layouts.map(layout => zoned(layout, starts))
  SectionMap { trie: trie_of(starts), starts, runs }
}

fn zoned(layout: Layout, starts: [List<u8>]) -> Zoned {
  covered = Span {
    start: starts.partition_point(start => start < layout.first_key) + 1,
    end: starts.partition_point(start => start <= layout.last_key) + 1,
  }

  var sections: List<Size> = [0]
  for start in starts {
    sections.push(layout.cuts.partition_point(cut => cut <= start))
  }

  Zoned { covered, sections }
}

fn trie_of(starts: [List<u8>]) -> Trie {
  var text = List<u8>(), spans = List<Span>()
  for start in starts {
    spans.push(Span { start: text.size, end: text.size + start.size })
    text.extend(start)
  }

  Trie.of(List<Size>.filled_by(starts.size, at => at + 1), spans, text)
}

pub inline fn SectionMap.zone_of(self, key: [u8]) -> Size {
  trie.Position { below, tied } = @trie.position(key)
  if tied is some(zone) and @starts[zone - 1][..] <= key { zone } else { below else 0 }
}

// Lists the indexes of the zones that a run covers. It has no branch on them, which would be hard
// to predict.
pub fn SectionMap.list_covered(self, age: Size, zones: [Size], edit covered: List<Size>) {
  Span { start, end } = @runs[age].covered
  covered.grow_to(zones.size, 0)
  var count: Size = 0
  for index, zone in zones {
    covered[count] = index
    count += Int((start <= zone) & (zone < end))
  }

  covered.truncate(count)
}

// Returns a run's section for each of these zones.
pub fn SectionMap.sections(self, age: Size, zones: [Size]) -> List<Size> {
  by_zone = @runs[age].sections
  zones.map(zone => by_zone[zone])
}
