# Notes

## Open questions about the spec
None.

## Rules that must always hold
1. A filter never rules out a key that its section holds, however few slices are loaded.
2. All sections' loaded slices together never exceed the memory allowance.
3. Each next slice goes where it is expected to save the most reads per byte.
4. A lookup gives the value that I last wrote, or nothing if I deleted it, whatever has been merged,
   whatever the size of a section is, and whichever slices are loaded.
5. A write that I was told is stored survives a crash or a power cut.
6. A damaged file gives me an error, and never a wrong answer.
7. Each miss and each fruitless read in a file is counted once, against the section that covers its
   key, and no other read is.
8. However a session ends, no lookup is counted twice, and none that wasn't made.
9. No file is rewritten for the sake of newer files in a lower tier.
10. If `put`, `put-new` or `delete` exits with 0, the write is stored.
11. When memory is handed out, no section is expected to miss less than half of its fair share. That's
    what its file's sections are forecast to miss in all, times its part of the file's keys.
12. `put-new` never replaces a value, wherever that value is kept.
13. Of several `put-new` commands for a key with no value, even at the same time, just one stores its
    value, unless the key is deleted in between.
14. The store never removes or changes a file of mine, unless it has a name that README.md reserves.
15. `run` never does a line that has no line end.
16. A file that was swapped for another store's gives an error, and never a wrong answer, within
    README.md's limits.
17. Keys that are picked by someone who can't see the store take about as long as ordinary keys of
    their size, though they may waste more reads.
18. However many values and cores there are, a merge needs room for only a few of its largest values.

## Other rules that a user would notice
- Each new file is cut, in order of key, into sections of `--section` keys, and the last has the rest.
  Deletions count as keys. A section covers from its first key up to the next one's, and the last ends
  where the file does. Sections change no file's name, `bytes` or merges.
- A slice that doesn't fit is passed over, and the memory that's left goes to the best that does.
- The allowance covers only the bytes of loaded slices. The write buffer, each file's block index,
  each section's first key and counts, a session's lines and answers, and the scratch space of a merge
  or a new filter are outside it.
- A period is a number of lookups, and not a length of time, so an idle store keeps what it has
  learned. Memory is reassigned after each, and whenever the files change.
- A lookup skips a file whose range of keys doesn't cover it. That's neither a miss nor a waste.
- A read that finds a deletion isn't wasted, since it ends the lookup.
- Counts weigh half as much after each period, so the memory takes a few periods to follow a change.
- A new file, flushed or merged, is expected to miss in every lookup until the next reassignment.
  That's one imagined miss, which its sections share in proportion to their keys.
- **Forecasts.** With no slices, a section is expected to waste (its misses + its share of the imagined
  miss) / (the store's lookups + 1) reads in a lookup. Each slice lets a part of those through:
  - While every file has one section, it's the part that the slice was seen to pass, of the misses and
    the imagined one.
  - Otherwise, 16 more misses are imagined to reach each slice, and to pass at the rate that its set
    bits give. So a slice that few misses reach is judged by its bits, and quiet periods don't starve
    it. One that many reach is judged by its counts, so a popular absent key still draws memory.
- **Expectations.** Memory is handed out by the forecasts, saved ones too, except that a section that's
  forecast to miss less than half of its fair share is expected to miss that half. What each of its
  slices is expected to save rises by the same factor. No other section's expectation is lowered, and
  a file of one section is unaffected. Predicted waste goes by a section's own forecast, for the slices
  that it has.
- With the default period and up to 5 million keys, lookups take at most half as long again as they
  would in whole files. Beyond that, README.md's times are accepted.
- A section's slices are loaded in order. Of two sections whose next slices are equally good, the one
  in the older file gets the memory, and then the one with the lower keys.
- A file's row in `stats` has its sections' sums, and predictions are added before they're rounded.
  Like `stats`, `sections` leaves out the write buffer and changes no count.
- Files merge four at a time, and only with their neighbors in age. A file that's older than a larger
  one counts as in that one's tier.
- The size tiers end at 2, 8, 32 and so on times the write buffer. They also end at 1/2, 1/8, 1/32 and
  so on of it, for as long as that's at least 4,096 bytes. A file's size is the `bytes` in `stats`. The
  ends aren't rounded, and a file that's exactly at one is in the higher tier.
- Merges run inside the write or flush that makes them due. One reads up to 16 MB at a time, or else the
  up to four values of one key, and holds a copy of what it keeps. Its filters take about 3 bytes of
  memory for each key of one section.
- After `put`, `put-new`, `get` or `delete`, and before any `--`, `-h` and `--help` are refused with
  exit code 2. Nothing changes, nothing goes to standard output, and standard error says to write `--`
  first. Before the command, they ask for help, so nothing is stored and the exit code is 0.
- For `put-new`, a deleted key has no value, and an empty value is a value. For `stats` and `sections`,
  it's a `get`, and then a `put` if the key was missing. So it's always one lookup, and one that finds
  a value adds nothing to the write buffer.
- A `put-new` that's killed, or exits with 3, may have stored its value without saying so.
- A session holds only a few answers of over 256K at once, however many lookups wait. It reads such
  values one at a time, on one core.
- In `run`, the answers to a `put-new` and to the lookups after it wait for one shared sync. That's
  begun once the lines that have arrived are done, or sooner: after 20 ms, at 1 MB of answers, or at a
  flush, `sync`, `stats` or `sections`.
- One command has a store at a time. Another waits for up to 5 seconds, and then exits with 2.
- `run` skips empty lines, and a byte-order mark at the start. A mark with nothing after it is a line
  that has no end. Such a line is reported as that, whatever else is wrong with it.
- A script's file is read to its end, with any lines that are added meanwhile. If it shrinks, or the
  input fails, `run` exits with 3, and the writes since the last `sync` may be lost.
- A command stays with the store that it first opened, even if that folder is moved or replaced.
- A crash keeps a session's writes up to some point, which is no earlier than its last `sync` or
  `stored`. Like `found`, `exists` may be about a write that isn't durable yet.
- A file named `syncing` stands while a batch of the log is being made durable. If a kill or a failing
  disk leaves it there, the next command first saves the log again, and needs room for that.
- While a session gets only writes, its full buffers become durable in groups of up to 32. That
  happens sooner at any other command, or if the input pauses for 0.1 seconds.
- A store from an earlier release opens with its counts and forecasts. One from before sections gets
  sections of 65,536 keys, and each of its files is one section until it's merged. Once a store has a
  new file or a new allowance, an earlier release can't read it.
- A file of 1 MB or more is opened once for each core, up to four times.
- A log with fewer good bytes than `log-size` says is damaged. To give up the writes that it has lost
  from its end, remove `log-size`. A copy of a store that was taken during a write may need that too.
- A sorted file from a copy of the store is damage even if the copy wrote the same keys and values.
- To give up a log that was swapped, if the right one is lost, empty it and remove `log-size`.
- There's no second disk sync for `log-size`, so a power cut may lose its latest sizes.
- Damage to the end of the log that `log-size` doesn't cover is taken for a crash, and those writes are
  dropped. That, and the swaps that README.md lists, are the only exceptions to rule 6. If `log-size`
  is missing, old or damaged, the next command makes it again. If it can't be saved, the command says
  so on standard error and carries on.
- A damaged slice stops lookups with exit code 3. After `set-memory 0`, the data can still be read.
- The counts are made durable after each flush and when a command ends, unless it exits with 3. In
  between, a session saves them about twice a second, with no sync, in the file `recent-counts`. That
  changes no forecast.
- However a session is stopped, the next command has the counts and forecasts of every lookup that
  was answered two seconds before. A merge, the flush of a very large buffer, or a stalled disk or
  reader may put the saving off. A power cut may lose all that was counted since the last flush.
- If the counts can't be saved or read, the command says so on standard error and carries on. A
  session says so once, and keeps trying. If just one of their two files is damaged, the other is used.
