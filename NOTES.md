# Notes

## Rules that must always hold
1. A filter never rules out a key that its section holds, however few slices are loaded.
2. All sections' loaded slices together never exceed the memory allowance.
3. Each next slice goes where it is expected to save the most reads per byte.
4. A lookup gives the value that I last wrote, or nothing if I deleted it, whatever has been merged,
   whatever the size of a section is, and whichever slices are loaded.
5. If I'm told that a write is stored, as I am when `put`, `put-new` or `delete` exits with 0, then it
   is stored, and it survives a crash or a power cut.
6. A file that's damaged, or swapped for another store's, gives me an error, and never a wrong answer.
   The only exceptions are those that README.md lists under "Damage".
7. Each miss and each fruitless read in a file is counted once, against the section that covers its
   key, and no other read is. However a session ends, no lookup is counted twice, and none that wasn't
   made.
8. No file is rewritten for the sake of newer files in a lower tier.
9. When memory is handed out, no section is expected to miss less than half of its fair share. That's
   what its file's sections are forecast to miss in all, times its part of the file's keys.
10. `put-new` never replaces a value, wherever that value is kept. Of several for a key with no value,
    even at the same time, just one stores its value, unless the key is deleted in between.
11. The store never removes or changes a file of mine, unless it has a name that README.md reserves.
12. `run` never does a line that has no line end.
13. Keys that are picked by someone who can't see the store take about as long as ordinary keys of
    their size, though they may waste more reads.
14. However many values and cores there are, a merge needs room for only a few of its largest values.

## Other rules that a user would notice

### Sections and memory
- Each new file is cut, in order of key, into sections of `--section` keys, and the last has the rest.
  Deletions count as keys. A section covers from its first key up to the next one's, and the last ends
  where the file does.
- The allowance covers only the bytes of loaded slices. The write buffer, each file's block index, a
  session's lines and answers, and the scratch space of a merge or a new filter are outside it.
- Memory is reassigned whenever the files change, as well as after each period.
- Counts weigh half as much after each period, so the memory takes a few periods to follow a change.
  They don't fade with time, so an idle store keeps what it has learned.
- A new file, flushed or merged, is expected to miss in every lookup until the next reassignment.
  That's one imagined miss, which its sections share in proportion to their keys.
- With no slices, a section is forecast to waste (its misses + its share of the imagined miss) / (the
  store's lookups + 1) reads in a lookup. Each slice lets a part of those through:
  - While every file has one section, it's the part that the slice was seen to pass, of the misses and
    the imagined one.
  - Otherwise, 16 more misses are imagined to reach each slice, and to pass at the rate that its set
    bits give. So a slice that few misses reach is judged by its bits, and quiet periods don't starve
    it. One that many reach is judged by its counts, so a popular absent key still draws memory.
- With the default period and up to 5 million keys, lookups take at most half as long again as they
  would if each file were one section. Beyond that, README.md's times are accepted.

### Counts
- A read that finds a deletion isn't wasted, since it ends the lookup.
- `put-new` counts as a `get`, and then a `put` if the key was missing. So it's always one lookup, and
  one that finds a value adds nothing to the write buffer.
- `stats` adds up a file's predictions before it rounds them. Both it and `sections` leave out the
  write buffer, and change no count.
- If the counts can't be saved or read, the command says so on standard error and carries on. A
  session says so once, and keeps trying. If just one of their two files is damaged, the other is used.

### Merges
- Files merge four at a time, and only with their neighbors in age. A file that's older than a larger
  one counts as in that one's tier.
- The size tiers end at 2, 8, 32 and so on times the write buffer. They also end at 1/2, 1/8, 1/32 and
  so on of it, for as long as that's at least 4,096 bytes. A file's size is the `bytes` in `stats`. The
  ends aren't rounded, and a file that's exactly at one is in the higher tier.
- Merges run inside the write or flush that makes them due. One reads up to 16 MB at a time, or else the
  up to four values of one key, and holds a copy of what it keeps. Its filters take about 3 bytes of
  memory for each key of one section.

### Commands and sessions
- For `put-new`, a deleted key has no value, and an empty value is a value.
- A command stays with the store that it first opened, even if that folder is moved or replaced.
- A file of 1 MB or more is opened once for each core, up to four times.
- `run` skips empty lines, and a byte-order mark at the start. A mark with nothing after it is a line
  that has no end. Such a line is reported as that, whatever else is wrong with it.
- A script's file is read to its end, with any lines that are added meanwhile. If it shrinks, or the
  input fails, `run` exits with 3, and the writes since the last `sync` may be lost.
- In `run`, the answers to a `put-new` and to the lookups after it wait for one shared sync. That's
  begun once the lines that have arrived are done, or sooner: after 20 ms, at 1 MB of answers, or at a
  flush, `sync`, `stats` or `sections`.
- While a session gets only writes, its full buffers become durable in groups of up to 32. That
  happens sooner at any other command, or if the input pauses for 0.1 seconds.

### Crashes and repairs
- A crash keeps a session's writes up to some point, which is no earlier than its last `sync` or
  `stored`.
- A file named `syncing` stands while a batch of the log is being made durable. If a kill or a failing
  disk leaves it there, the next command first saves the log again, and needs room for that.
- To give up the writes that a log has lost from its end, remove `log-size`. A copy of a store that was
  taken during a write may need that too. To give up a log that was swapped, also empty the log.
- If `log-size` is missing, old or damaged, the next command makes it again. If it can't be saved, the
  command says so on standard error and carries on.
- A damaged slice stops lookups with exit code 3. After `set-memory 0`, the data can still be read.
