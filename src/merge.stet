// Merges runs. Their keys are cut into ranges, and each core merges one range at a time.
import ./entry { Place }
import ./part { Part, PartBuilder }
import ./sorted_file { Range, SortedFile, Writer }
import ./tiers { runs_per_merge }

// Adds each key's newest entry to `writer`. `runs` has the oldest first. Deletions have to be kept
// for as long as an older run may have their keys.
pub fn merge(
  runs: [read SortedFile],
  keeps_deletions: Bool,
  take writer: Writer,
  part_size: Size = part.part_size,
) -> Writer {
  require runs.size == runs_per_merge

  writer.add_parts(ranges_of(runs, part_size), range => merge_range(runs, range, keeps_deletions))
}

// Every run has a say in the cuts, so no range is large, however the runs' keys are spread.
fn ranges_of(runs: [read SortedFile], part_size: Size) -> List<Range> {
  fences = runs.flat_map(input => input.fences_every(part_size / runs.size)).sorted()
  sorted_file.ranges_around(List.filled_by(fences.size / runs.size, n => fences[n * runs.size]))
}

// One run's entries in a range. `head` is the first that's left, unless it starts at `end`.
data Cursor { head: Place, end: Size }

inline fn Cursor.is_done(self) -> Bool { @head.start == @end }

inline fn Cursor.advance(edit self, entries: [u8]) {
  if @head.end == @end {
    @head.start = @end
  } else {
    @head = entry.place_at(entries, @head.end) else panic("the run's blocks hold whole entries")
  }
}

fn merge_range(runs: [read SortedFile], range: Range, keeps_deletions: Bool) -> Part {
  var entries = List<u8>()
  spans = runs.map(input => input.read_range(range, edit entries))
  var cursors = [Cursor { head: Place.empty_at(0), end: 0 }; runs_per_merge]
  for index, span in spans {
    cursors[index] = Cursor { head: Place.empty_at(span.start), end: span.end }
    cursors[index].advance(entries)
  }

  merge_entries(entries, cursors, keeps_deletions)
}

// Returns whichever cursor has the lesser key. A tie goes to `newer`.
inline fn winner(entries: [u8], cursors: [Cursor], older: Size, newer: Size) -> Size {
  if cursors[older].is_done() { return newer }
  if cursors[newer].is_done() { return older }
  is_older_first = cursors[older].head.key.of(entries) < cursors[newer].head.key.of(entries)
  if is_older_first { older } else { newer }
}

// The cursors play a tournament, in which only the winner's pair has to play again.
fn merge_entries(
  entries: [u8],
  take cursors: [Cursor; runs_per_merge],
  keeps_deletions: Bool,
) -> Part {
  var merged = PartBuilder.new(entries.size), last_key: [u8]? = none
  var finalists = [winner(entries, cursors, 0, 1), winner(entries, cursors, 2, 3)]
  loop {
    least = winner(entries, cursors, finalists[0], finalists[1])
    if cursors[least].is_done() { return merged.finish() }
    head = cursors[least].head
    key = head.key.of(entries)
    if last_key != key and (keeps_deletions or not head.is_deletion) { merged.add(entries, head) }
    last_key = key

    cursors[least].advance(entries)
    pair = least / 2
    finalists[pair] = winner(entries, cursors, 2 * pair, 2 * pair + 1)
  }
}
