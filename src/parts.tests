// A helper for tests that write runs.
import ./entry
import ./part { Part, PartBuilder }

// Makes a part of encoded entries that are in order of key.
pub fn part_of(encoded: [u8]) -> Part {
  var builder = PartBuilder.new(encoded.size), at: Size = 0
  while entry.place_at(encoded, at) is some(place) {
    builder.add(encoded, place)
    at = place.end
  }

  builder.finish()
}
