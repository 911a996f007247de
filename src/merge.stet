// Merges runs, holding one block of each in memory.
import ./run { Scanner, Writer }

// Writes each key's newest entry. `scanners` has the oldest run first. Deletions have to be kept
// for as long as an older run may have their keys.
pub fn merge(take scanners: List<Scanner>, keeps_deletions: Bool, edit writer: Writer) {
  var key = List<u8>()
  while newest_with_least_key(scanners) is some(winner) {
    newest = scanners[winner].current() else panic("the winner has an entry")

    // allow(slow-guard): the check of the order compares just two keys.
    if keeps_deletions or newest.value is not none { writer.add(newest) }
    key.clear()
    key.extend(newest.key)

    for edit scanner in scanners {
      if scanner.current() is some(head) and head.key == key[..] { scanner.advance() }
    }
  }
}

fn newest_with_least_key(scanners: [Scanner]) -> Size? {
  var least: (Size, [u8])? = none
  for index, scanner in scanners {
    head = scanner.current() else continue
    if least is some((_, key)) and key < head.key { continue }
    least = (index, head.key)
  }

  (try least).0
}
