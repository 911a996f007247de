fn first_slices(hashes: [u64], count: SliceCount) -> List<Slice> {
  var slices = List<Slice>()
  for number in 0..count { slices.push(plain_slice(hashes, number)) }
  slices
}

test "a key that's held passes any number of slices" (keys: List<List<u8>>, count: SliceCount) {
  hashes = keys.map(key => hash(key))
  slices = first_slices(hashes, count)
  expect hashes.all(key_hash => plain_ruled_out_by(slices, key_hash) is none)
}

test "each slice halves the absent keys that pass, as its pass rate says" {
  count = each(1, 2, 4, 6)
  slices = first_slices(List.filled_by(2000, n => hash("held {n}")), count)
  var passed = 0, expected = 20_000.0
  for n in 0..20_000 {
    passed += Int(plain_ruled_out_by(slices, hash("absent {n}")) is none)
  }

  for slice in slices {
    expect 0.47 < pass_rate(slice) < 0.53
    expected *= pass_rate(slice)
  }

  // Chance alone moves the count by about its square root.
  expect (F64(passed) - expected).abs() < 4.0 * expected.sqrt()
}

test "slices are built as they were for the files that are already on disk" {
  hashes = ["a", "b", "c", "d", "e", "f"].map(key => hash(key))
  expect plain_slice(hashes, 0) == [0x25, 0x26]
  expect plain_slice(hashes, 15) == [0x0b, 0x06]
}

test "keys that are hashed together get their own hashes" (sizes: List<u8>) {
  text = List.filled_by(sizes.size + 255, n => u8.wrap(n * 7))
  keys = List.filled_by(sizes.size, n => Span { start: n, end: n + Int(sizes[n]) })
  expect hash_all(text, keys) == keys.map(key => hash(key.of(text)))
}

test "sifting many keys agrees with trying each" (hashes: List<u64>, count: SliceCount) {
  slices = first_slices(hashes[..hashes.size / 3], count)
  even = List<Size>.filled_by((hashes.size + 1) / 2, n => 2 * n)
  var candidates = copy even, depths = List.filled(hashes.size, u8(0))
  kept = sift(slices, hashes, edit candidates, edit depths)
  expect candidates[..kept]
    == even.filter(index => plain_ruled_out_by(slices, hashes[index]) is none)[..]
  for index, key_hash in hashes {
    expect depths[index]
      == if index % 2 == 1 { 0 } else { (plain_ruled_out_by(slices, key_hash) else count) + 1 }
  }
}

test "sifting keys through their own filters agrees with trying each" (
  hashes: List<u64>,
  counts: [SliceCount; 3],
) {
  filters = List.filled_by(
    3,
    n => first_slices(hashes.filter(key_hash => key_hash % 6 == u64(n)), counts[n]),
  )
  choices = hashes.map(key_hash => Size(key_hash % 3))
  var depths = List.filled(hashes.size, u8(0))
  sift_apart(
    filters,
    choices,
    hashes,
    List<Size>.filled_by((hashes.size + 1) / 2, n => 2 * n),
    edit depths,
  )
  for index, key_hash in hashes {
    loaded = filters[choices[index]]
    expect depths[index]
      == if index % 2 == 1 {
        0
      } else {
        (plain_ruled_out_by(loaded, key_hash) else loaded.size) + 1
      }
  }
}

test "positions are the same in vectors, for a slice of any size" (hashes: [u64; 11], size: u32) {
  for slice_size in [1, Int(size) + 1, (1 << 29) - 1, 1 << 29, 1 << 56] {
    var positions = [u64(0); 11]
    find_positions(hashes, 15, slice_size, edit positions)
    expect positions.map(at => Int(at))
      == hashes.map(key_hash => position(key_hash, 15, slice_size))
  }
}

test "keys that are added in batches give the plain slices" (count: u16, cut: u16) {
  hashes = List.filled_by(Int(count) % 600, n => hash("{n}"))
  at = Int(cut) % (hashes.size + 1)
  var slices = empty_for(hashes.size)
  add_keys(edit slices, [copy hashes[..at / 2], copy hashes[at / 2..at]])
  add_keys(edit slices, [copy hashes[at..]])
  expect slices == first_slices(hashes, slices_per_filter)
}

test "the calls that the proof is about can be made" (others: List<List<u64>>, loaded: SliceCount) {
  (held, asked) = (Span { start: 0, end: 3 }, Span { start: 2, end: 5 })
  expect held_key_is_kept(
    empty_for(50),
    "key",
    [held],
    others,
    0,
    [others],
    loaded,
    "a key",
    [held, asked],
    [0, 1],
    1,
  )
}
