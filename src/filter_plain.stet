// The plain filter, which is a model that only tests call. It takes one key at a time, and tests
// compare the real filter with it, so don't have either call the other.
part of filter

// Given a filter's first few slices, returns the first of them that rules the key out. Returns none
// if the file has to be read.
pub fn plain_ruled_out_by(loaded: [Slice], key_hash: u64) -> SliceNumber? {
  require loaded.size <= slices_per_filter
  claim (result is none) == every n in 0..loaded.size { passes(loaded[n], n, key_hash) }
  claim if result is some(n) { n < loaded.size and not passes(loaded[n], n, key_hash) }
  claim (result else loaded.size) == slices_passed(loaded, key_hash)

  for number, slice in loaded {
    if not passes(slice, number, key_hash) { return number }
  }

  none
}

// Builds one slice of the filter for the keys that have these hashes.
pub fn plain_slice(hashes: [u64], number: SliceNumber) -> Slice {
  claim result.size == slice_size(hashes.size)
  claim every key_hash in hashes { passes(result, number, key_hash) }

  size = slice_size(hashes.size)
  var bits = List.filled(size, u8(0))
  for key_hash in hashes { set(edit bits, position(key_hash, number, size)) }

  bits
}

// The model never rules out a key that it was built from. This says nothing about the real filter,
// whose proof is `held_key_is_kept`.
pub proof fn plain_filter_is_sound(hashes: [u64], loaded: [Slice], key_hash: u64) {
  require loaded.size <= slices_per_filter, hashes.has(key_hash)
  require every n in 0..loaded.size { loaded[n] == plain_slice(hashes, n) }
  claim plain_ruled_out_by(loaded, key_hash) is none
}
