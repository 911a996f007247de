// The filter's rule, from adding a key to looking it up, and the lemmas that filter.stet uses.
part of filter

// A filter never rules out a key that was added to it, however few of its slices are loaded.
//
// Nothing runs this. It makes the calls that build a filter and then those that a search makes,
// with any other keys added before, beside and after the held ones.
pub fn held_key_is_kept(
  take slices: List<Slice>,
  held_text: [u8],
  held: [Span],
  take beside: List<List<u64>>,
  place: Size,
  later: [List<List<u64>>],
  loaded: SliceCount,
  asked_text: [u8],
  asked: [Span],
  take candidates: List<Size>,
  index: Size,
) -> Bool {
  require slices.size == slices_per_filter, place <= beside.size, index < asked.size
  require candidates.has(index), held.any(key => key.of(held_text) == asked[index].of(asked_text))
  claim result

  hashes = hash_all(asked_text, asked)
  beside.insert(place, hash_all(held_text, held))
  add_keys(edit slices, beside)
  for groups in later { add_keys(edit slices, groups) }

  var depths = List.filled(hashes.size, u8(0))
  kept = sift(slices[..loaded], hashes, edit candidates, edit depths)
  candidates[..kept].has(index)
}

spec fn in_class(keys: [Span], class: Int) -> Int { keys.count(key => size_class(key) == class) }

spec fn below_class(keys: [Span], class: Int) -> Int { keys.count(key => size_class(key) < class) }

proof fn classes_follow(keys: [Span], class: Int, later: Int) {
  claim below_class(keys, class + 1) == below_class(keys, class) + in_class(keys, class)
  claim if class < later {
    below_class(keys, class) + in_class(keys, class) <= below_class(keys, later)
  }
}

proof fn sifts_in_turn(loaded: [Slice], hashes: [u64], candidates: [Size], count: Int) {
  claim survivors(loaded, hashes, survivors(loaded, hashes, candidates, count), count + 1)
    == survivors(loaded, hashes, candidates, count + 1)
}
