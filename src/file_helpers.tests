// Helpers for the tests that write and read sorted files. It has no tests of its own.
import ./entry { Entry }
import ./part { Part, PartBuilder }
import ./sorted_file { SortedFile }

pub const huge_value_size = 300_000

// What a file has for a key.
pub type Version = value(List<u8>) | deleted

pub fn Version.entry(self, key: [u8]) -> Entry {
  Entry { key, value: if self is :value(value) { value[..] } else { none } }
}

// Makes a part of encoded entries that are in order of key.
pub fn part_of(encoded: [u8]) -> Part {
  var builder = PartBuilder.new(encoded.size), at: Size = 0
  while entry.place_at(encoded, at) is some(place) {
    builder.add(encoded, place)
    at = place.end
  }

  builder.finish()
}

pub fn look_up(file: SortedFile, key: [u8]) -> Version? {
  var block = List<u8>()
  place = try file.find(key, file.approach(key), edit block)
  if place.value(block) is some(value) { :value(copy value) } else { :deleted }
}
