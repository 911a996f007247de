// Why entries read back, and why their keys can be compared by their heads.
part of entry

// An entry reads back as it was written, whatever comes before and after it.
pub proof fn reads_back(before: [u8], key: [u8], value: [u8]?, after: [u8]) {
  spec encoded = before + encoding(key, value) + after

  require (before + encoding(key, value) + after).size <= 1 << 56

  claim entry_at(encoded, before.size) is some(place)
    and place.key.bytes(encoded) == key
    and place.held_value(encoded) == value
    and place.end == encoded.size - after.size

  value_mark = if value is some(bytes) { bytes.size + 1 } else { 0 }
  second = before.size + leb128.encoding(key.size).size
  leb128.reads_back(encoded[before.size..], u64(key.size))
  leb128.reads_back(encoded[second..], u64(value_mark))
}

// Of two keys that begin alike, the one with the lower head after that is the lower.
pub proof fn heads_sort(a: [u8], b: [u8], skipped: Int) {
  require 0 <= skipped <= min(a.size, b.size), a[..skipped] == b[..skipped]
  claim if head_of(a[skipped..]) < head_of(b[skipped..]) { a < b }

  less_past(a, b, skipped)
  first_heads_sort(a[skipped..], b[skipped..])
}

proof fn first_heads_sort(a: [u8], b: [u8]) {
  claim if head_of(a) < head_of(b) { a < b }

  same = shared_size(a, b)
  less_past(a, b, same)
}

// How many bytes two keys begin with alike.
pub spec fn shared_size(a: [u8], b: [u8]) -> Int {
  claim 0 <= result <= min(a.size, b.size) and a[..result] == b[..result]
  claim result == min(a.size, b.size) or a[result] != b[result]

  range_list(0, min(a.size, b.size)).find_where(at => a[at] != b[at]) else min(a.size, b.size)
}
