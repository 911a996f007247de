import ./trie { key_for }

data Picks { first_keys: List<u8>, last_key: u8 }

// The last section may have only one key, and so may the whole run.
fn Picks.layout(self) -> Layout {
  var keys = (@first_keys + [@last_key]).map(key_for).sorted()
  keys.dedup()
  cuts = copy keys[1..max(keys.size - Int(@last_key % 2), 1)]
  Layout { first_key: keys[0], cuts, last_key: keys[keys.size - 1] }
}

test "the map finds the runs and sections that comparing keys does" (runs: List<Picks>) {
  layouts = runs.first_items(4).map(picks => picks.layout())
  map = SectionMap.of(layouts)
  keys = List.filled_by(256, pick => key_for(u8(pick)))
  zones = keys.map(key => map.zone_of(key))
  var covered = List<Size>()
  for age, layout in layouts {
    map.list_covered(age, zones, edit covered)
    expect covered.map(index => keys[index])
      == keys.filter(key => layout.first_key <= key <= layout.last_key)
    expect map.sections(age, zones) == keys.map(key => layout.cuts.count(cut => cut <= key))
  }
}
