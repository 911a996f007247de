// Keys of zeros and ones are often prefixes of each other, or differ only past a word's end.
pub fn key_for(pick: u8) -> List<u8> {
  concat([List.filled(Int(pick / 8), u8(0)), List.filled(Int(pick % 8), pick % 2)])
}

test "a trie finds the fence that a list would" (picks: List<u8>) {
  var fences = picks.map(key_for).sorted(), spans = List<Span>(), text = List<u8>()
  fences.dedup()
  for fence in fences {
    spans.push(Span { start: text.size, end: text.size + fence.size })
    text.extend(fence)
  }

  trie = Trie.of(List<Size>.filled_by(fences.size, n => n), spans, text)
  for pick in 0..256 {
    key = key_for(u8(pick))
    Position { below, tied } = trie.position(key)
    floor = if tied is some(mark) and fences[mark] <= key { tied } else { below }
    expect floor == fences.find_last_where(fence => fence <= key)
  }
}
