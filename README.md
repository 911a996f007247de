# Tiered Runs, Budgeted Filters

A key-value store for services that mostly ask about keys that don't exist. It keeps its data in
sorted files, and merges files of similar size. Each file is cut into sections, each section has a
Bloom filter in 16 slices, and each slice that's loaded halves the reads that are wasted on absent
keys. The store counts those reads, and keeps moving a fixed amount of memory to the slices that will
save the most of them per byte.

## Using it

Build it with `stet build -o tiered`. Then:

    ./tiered db init --memory 64K
    ./tiered db put color "deep blue"
    ./tiered db get color
    ./tiered db delete color

| After `tiered DIR` | |
|-|-|
| `init` | Makes a store. `--memory` is the allowance (1M), `--period` the number of lookups between reassignments (10000), `--buffer` how much is written before a new file (4M), and `--section` the most keys in a section (65536). |
| `put KEY VALUE`, `delete KEY` | The write is durable once the command exits with 0. |
| `put-new KEY VALUE` | Does a `put` if the key has no value. Otherwise it leaves the old value alone, and exits with 1. |
| `get KEY` | Prints the value, or exits with 1 if there's none. |
| `flush` | Writes the buffered writes to a file, and makes any merges that are due. |
| `stats` | Shows each file's loaded slices, and predicted and observed wasted reads. |
| `sections` | Lists each section's slices and counts. |
| `set-memory SIZE` | Changes the allowance. A slice takes 0.18 bytes for each key in its section. |
| `run` | Does the commands on standard input, and answers as it goes. |

If a key or a value may begin with `-`, write `--` first, as in `put -- KEY VALUE`. Without that,
`put`, `put-new`, `get` and `delete` refuse what looks like an option, even `-h` and `--help`. They
then change nothing, and say on standard error to write `--` first. A negative number needs no `--`.
Before the command, `-h` asks for help, which stores nothing and exits with 0. So does
`tiered DIR help put`.

`run` takes `put`, `put-new`, `get`, `delete`, `flush`, `stats`, `sections` and `sync`, one on each
line. It answers a `get` with `found VALUE` or `missing`, and a `put-new` with `stored` or `exists`.
Writes are durable once a `sync` has answered `synced`, a `put-new` has answered `stored`, or the run
has exited with 0. In its keys and values, `\s` is a space, `\n` and `\r` are line ends, and `\\` is a
backslash.

Each line needs its line feed. Any bytes after the last one are a bad line, since the script may have
been cut off there. A bad line isn't done, and `run` exits with 2. The lines above it are answered, and
their writes are kept.

So just one of several workers gets a job that they all claim like this:

    ./tiered db put-new job17 "$worker"
    case $? in
      0) do_job 17 ;;
      1) ;;  # The job is taken.
      2) echo "job 17 may still be free, so try again" >&2; exit 2 ;;
      *) echo "job 17 may be ours, so check with get" >&2; exit 3 ;;
    esac

The exit code is 2 if a command is refused, as it is after waiting 5 seconds for a store that's in use.
It's 3 if a file is damaged or can't be read or written.

### The store's names

Other files may be kept in a store's folder. These names belong to the store, which may change or
remove whatever has them, as it does when it clears up after a crash:
- `manifest`, `counts`, `recent-counts`, `log-size` and `syncing`.
- A number that's padded to six digits, and then `.run` or `.log`, if it's under the number of the
  store's log plus 10,000. A new store's log is `000001.log`, so it has the numbers up to `010000`.
- `.NAME.DIGITS.saving~`, where NAME is one of those, and DIGITS are hexadecimal.

A file with a higher number, such as `202701.run` or `20270107.log`, is yours. Once a command has
started with it there, it stays yours for as long as you keep it, since the store skips that number.

### Damage

Each sorted file and log has a random stamp, which the manifest keeps too. So one that was made by
another store, or by a copy of this one, is damage, even if it has the same keys and values. Every
command then names it, changes nothing and exits with 3, until the right file is back. A store can be moved or copied whole.

These swaps can't be noticed:
- **Files from before stamps, for one another.** An earlier release's sorted file has none until it's
  merged, and its log has none until the next flush.
- **A copy's log,** if neither store has flushed since the copy was made. Nor can an earlier state of
  the store's own log, or an empty file, unless `log-size` says that it's too short.
- **`counts` and `recent-counts`,** which change `stats` and `sections`, and no other answer.
- **`log-size`.** If it's too large, the log is named as damaged, and removing `log-size` mends that.

With another store's `manifest`, the error names the first file that doesn't match it.

One other kind of damage can go unnoticed. The file `log-size`, which says how much of the log is durable,
has no disk sync of its own. If a power cut loses its latest sizes, and the end of the log is also
damaged before the next command, the writes there are dropped with no error, and a job that was
claimed there can be claimed again.

### Other limits

REVIEWS.md has the commands that show these.
- **Busy stores refuse workers.** An open session keeps every other command out, even one that's piped
  into it, and with dozens of workers some may wait too long.
- **A job can be claimed with nobody told,** if its `put-new` is killed or exits with 3.
- **Stopping a session loses its unsynced writes,** even by Ctrl-C or SIGTERM, and even if it's idle. So
  a `found` or an `exists` that was about one of them may not last.
- **Deleting keys may free no disk space.** Only a merge does, and no command forces one.
- **`flush` makes no merge if the write buffer is empty,** even one that failed before.
- **A copy that's made with hard links shares its log,** so a write to either changes both.
- **A wasted read just after a large value's key may read that whole value.**
- **Whole files that take turns waste more reads** than the sections of one file would.

## Watching the memory move

This makes three files, and then asks for absent keys, nine in ten of them in the second file's range.

    ./tiered demo init --memory 110K
    for region in a b c; do seq -f "put $region%05g x" 0 49999; echo flush; done | ./tiered demo run
    seq 0 39999 | awk '{ printf "get %s%05d?\n", $1 % 10 ? "b" : "c", $1 }' | ./tiered demo run > /dev/null
    ./tiered demo stats

It prints:

```text
filter memory: 108,312 of 112,640 bytes

file          keys    bytes  slices  memory  misses  predicted waste  observed waste
000002.run  50,000  450,000    0/16       0       0              626               0
000004.run  50,000  450,000    8/16  72,208  36,000              751             680
000006.run  50,000  450,000    4/16  36,104   4,000              769             213

period   lookups  predicted waste  observed waste
1         10,000            1,870             601
2         10,000               94              83
3         10,000               87             112
4         10,000               94              97
current        0                0               0
total     40,000            2,146             893
```

In the first period the store knows nothing, so it splits the memory evenly and expects the worst.
A *miss* is a lookup that reaches a file for a key that's in its range and that it doesn't hold. It's
*wasted* if the loaded slices let it through to a read. The upper table covers each file's whole
life. A prediction is made from earlier lookups, before those that it's compared with.

A session saves its counts as it goes, so stopping it, even with SIGKILL, loses only those of the last
two seconds. A merge, the flush of a very large buffer, or a stalled disk or reader can put that off,
and a power cut may lose all that was counted since the last flush. The counts are made durable after
each flush and when a command ends, unless it exits with 3.

### Within one file

This puts the same keys in one file of three sections, and makes the same lookups.

    ./tiered one init --memory 110K --section 50000
    { for region in a b c; do seq -f "put $region%05g x" 0 49999; done; echo flush; } | ./tiered one run
    ./tiered one sections
    seq 0 39999 | awk '{ printf "get %s%05d?\n", $1 % 10 ? "b" : "c", $1 }' | ./tiered one run > /dev/null
    ./tiered one sections

The memory starts out even, and then some moves to the second section:

```text
000002.run 50000 4 36104 0 0 0 a00000
000002.run 50000 4 36104 0 0 0 b00000
000002.run 50000 4 36104 0 0 0 c00000
end
000002.run 50000 3 27078 0 208 0 a00000
000002.run 50000 6 54156 36000 604 920 b00000
000002.run 50000 3 27078 4000 552 426 c00000
end
```

The fields are `FILE KEYS SLICES MEMORY MISSES PREDICTED OBSERVED FIRST-KEY`, with the key escaped as
`run` reads it. `stats` has one row for the file, with its sections' sums and `12/48` slices.

A store from an earlier release opens with its counts and forecasts. One from before sections gets
sections of 65,536 keys, and each of its files is one section until it's merged. Once a store has a
new file or a new allowance, an earlier release can't read it.

### Quiet sections

The first section above got no misses, and still has slices, since the store can't know where the
misses will go next. A section's *fair share* is what its file's sections are forecast to miss in all,
times its part of the file's keys. When memory is handed out, each is expected to miss at least half
of that.

Take 3 million keys of 20 tenants, written in random order, with 4M. A million misses waste about 6,500
reads if each tenant in turn gets 10,000, and about 6,000 if they come in sorted batches of 250,000.

The rule has limits:
- **A steady, lopsided load wastes more than it did without the rule,** since quiet sections hold
  memory that the busy ones could use. With 1M, and nine in ten of 500,000 misses going to two of those
  tenants, that's about 30,500 reads in place of 24,500.
- **Predictions run low while the misses move,** since they go by each section's own forecast. For the
  6,500 above, about 1,100 are predicted.
- **A whole file that's quiet can still lose its slices,** since shares are only within a file. If those
  keys are written tenant by tenant, the last tenant's last keys get a small file of their own, and the
  turns waste about 13,000 reads, half of them there.

### What small sections cost

Each section takes about 900 bytes on disk and 2K of memory, which is outside the allowance, and
each period ends with some work for every section and every loaded slice. These are a million keys
of 90 bytes an entry, written in order, and 100,000 misses that are spread evenly over them, with the
other defaults.

| `--section` | On disk | The puts | The misses | Peak memory | One `get` | Wasted reads |
|-|-|-|-|-|-|-|
| 65536 | 90 MB | 0.2 s | 0.01 s | 26 MB | under 0.01 s | 1,970 |
| 4096 | 90 MB | 0.2 s | 0.01 s | 26 MB | under 0.01 s | 1,888 |
| 256 | 93 MB | 0.3 s | 0.07 s | 28 MB | 0.02 s | 1,975 |
| 16 | 143 MB | 1.1 s | 1.8 s | 200 MB | 0.4 s | 2,370 |
| 1 | 947 MB | 13 s | 18 s | 2.5 GB | 3.4 s | 11,798 |

Sections that are too small also steer worse, and their predictions are too low. Most of them get no
miss in a period, so the few that happened to get more than their share of the memory. Keep `--period`
at least ten times the number of sections. With hundreds of thousands of sections, saving the counts
can fall behind too.

## What's proved and what's tested

The rules are numbered as in NOTES.md. The proofs are about calls that return, unless they say that
nothing can crash.

Each proof covers one step. Passing its result to the next step, saving it in a file, reading it back
and printing it are only tested. So three promises are proved only in part, and tested as a whole: that
a lookup gives the last value written (rule 4), that a stored write survives a crash (rule 5), and that
`put-new` never replaces a value (rule 10).

**Proved**
- **Filters (rule 1).** A key that's added to a filter gets through it, however few slices are loaded
  and whatever else is added. The slices that are loaded for a section are its own first ones, going by
  their sizes and checksums. That a new section's filter is given all of its keys is only tested,
  though their number is checked.
- **Lookups (rules 1 and 4).** In each file whose range covers its key, a lookup goes by the last
  section that begins at or before the key. It reads the file just if that section's loaded slices
  pass the key and nothing newer has it, and reads no file twice. Only tested: that the answer is the
  value or deletion that was found, finding a key in the write buffer, recording where files and
  sections begin and end, and resuming a lookup that was put off because its value is large.
- **Memory (rules 2 and 3).** Loaded slices never take more than the allowance, even while they're
  being changed. At every lookup, they're just those that the current forecasts call for. Each next
  slice is the one that's expected to save the most per byte, of those that fit, until no more fit. A
  tie goes to the older file, and then to the earlier section. Making and revising the forecasts, and
  measuring how much a slice rules out, are only tested.
- **Quiet sections (rule 9).** When memory is handed out, a section that's forecast to miss less than
  half of its fair share is expected to miss that half, and its slices' savings rise in proportion. The
  others go by their forecasts. Working out a section's part of its file's keys is only tested.
- **Counts (rule 7).** A batch of lookups counts each miss and each fruitless read once, against the
  section that covers its key, and counts no other read. It also counts exactly how many slices each
  miss got past. That each batch is added to the totals just once, and the predicted waste, are only
  tested.
- **`put-new` (rule 10).** By itself or in `run`, it asks the store once whether its key has a value,
  and writes its own just if the answer is no. That this answer is right, and that the exit code or
  `stored` or `exists` matches what was done, are only tested.
- **Flushes (rule 4).** Sorting the write buffer gives each key's last write, in order of key, and
  nothing else. Filling the buffer is only tested.
- **Merges (rule 4).** Merging four sorted stretches of entries gives each key's newest entry, in order
  of key, and nothing else. It drops deletions only if it's told to. Cutting the files into stretches,
  telling which is newest, and deciding when deletions may go, are only tested.
- **Finding a key in a file (rule 4).** A file is cut into blocks, and its index has a dividing key
  for each. The index leads a key to the last block whose dividing key is at most that key, and if the
  block has the key, it's found. A new block's dividing key is above the keys before it, and at most
  its own first. Cutting the blocks, and reading the first release's index, are only tested.
- **Choosing merges (rule 8).** A size is put in the tier whose ends it lies between, and no file in a
  merge is in a higher tier than the newest one. So a file of 16K or more is merged only if the newest
  file in that merge is over a quarter of its size. A large new file can still be rewritten along with
  three tiny older ones. That due merges are made, and keep the number of files down, is only tested.
- **The order of saving (rule 5).** The manifest, which lists the store's files, is saved after the new
  files are synced and the new log is made, and before the files that they replace are removed. A batch
  of the log is written whole and synced, and is marked as in doubt until then. Only after that is the
  log's new size recorded. Only tested: that these are the right files, that the manifest and the new
  log reach the disk, that `synced`, `stored` and exit code 0 wait for all this, and recovery.
- **Moved stores (rule 5).** A command other than `init` opens a folder for editing only once. That it
  leaves alone a store that has taken the place of its own is only tested.
- **Damage (rule 6).** The blocks that a lookup or a merge reads, and the slices that are loaded,
  match their checksums. A saved sorted file only opens if it has the stamp that's asked for.
  That this is the manifest's stamp, and the check of the log's, are only tested.
- **Parsing.** No bytes can crash or hang the parser of `run`'s lines, or crash the decoder of stored
  entries. An entry decodes to the key and value that were encoded. If the last line has no line feed,
  the parser reports a bad line (rule 12). That `run` then does just the lines above it, and that a
  line is understood correctly, escapes included, are only tested.

**Checked as it runs**
- Every footer, manifest, log batch and file of counts has a checksum too. A file is refused as damaged
  if one section's slices differ in size.
- A filter has to get as many keys as its section has, a merge has to read as many bytes as its files
  have, and blocks have to be added in order. If not, the program stops before it commits that file.
- Lookups stop the program if a file's sections are out of order.

**Only tested**
- Lookups match a plain map across flushes, merges and restarts, with sections of many sizes, and on
  a million keys.
- Sessions print what a plain model does, which takes one request at a time, down to `stats` and
  `sections`. So do stores that two earlier releases wrote.
- A kill, a power cut or a disk error at a command's file operations loses no durable write and gives
  no wrong answer, and two commands at once act as if they took turns.
- Changing any one bit of a small store's manifest, run or log gives an error. Cutting any one of its
  files short, or zeroing its end, gives an error or changes no answer.
- No command touches a file whose name isn't reserved, and the next command clears up whatever a kill or
  a disk error has left (rule 11).
- A sorted file or a log that another store made, even a copy, gives an error and no change (rule 6).
- Ids with close hashes, with one hash, or that tie in a sort, don't stall a command (rule 13).
- A session that merges large values takes under 80 MB plus ten times the size of one, on 1 or 32
  cores, and 64 values of 50 MB take under 600 MB (rule 14). The gate tries 16, and
  slow/merge_64_values.sh all 64.
- A session that's killed, idle or busy, leaves the plain model's counts and forecasts up to some
  lookup, and lacks none that it answered two seconds before (rule 7).
- Whatever its arguments, a `put`, `put-new`, `get` or `delete` is done, or else refused with no change
  (rule 5).
- Of `put-new` commands that race for a key, just one stores its value. A key that was answered as
  `stored` can't be taken again after a kill, a power cut or a disk error (rules 5 and 10).
- A million `put-new` lines leave the same `stats` and `sections` as the gets and puts that they mean.
- A batch of lookups holds at most two large answers at once, wherever their values are kept. Behind
  a `put-new` that's waiting for its sync, up to 1 MB of answers are held as well.
- A script is read whole, however its bytes are timed, and even if its file grows.
- Wasted reads match the reads that the disk saw, each slice halves them, the predictions come close
  under a steady load, and the memory follows a load that shifts, between files and within one.
- With 3 million keys of 20 tenants in one file, 500,000 misses waste under 50,000 reads if nine in ten
  go to two tenants (about 30,000). Spread evenly, with 6M, they waste under 300 (about 170), and the
  prediction is within a quarter of that. With 4M, and the keys written in random order, a million
  misses waste under 10,000 if the tenants take turns, or if they come in sorted batches.
- Wherever misses for different keys have gone in a file of eight equal sections, none has over two
  slices fewer than an even split would give it.

## Speed

bench/load.py times three sessions of `run`, with one byte of filter memory for each key. These are
its times and peaks of memory on four cores, with the store in the page cache.

| Session | First release | Now |
|-|-|-|
| 5 million puts | 8.3 s, 50 MB | 1.3 s, 33 MB |
| 10 million lookups, nine in ten for absent keys | 11.3 s, 23 MB | 1.5 s, 30 MB |
| 5 million lookups and half a million writes, with 550 syncs | 7.7 s, 30 MB | 1.2 s, 42 MB |

The speed comes from taking lookups in batches, which end with each period. So a `--period` of only a
few lookups, or a caller that waits for each answer, can take about twice as long as it did in the
first release. `STET_CORES` limits the cores that are used.

With 3 to 5 million keys, sections of the default size make lookups take 1.2 to 1.45 times as long as
whole files do, and writes no longer. The work at the end of each period adds to that if the period is
short for the size of the store. It's 1.6 times with 30 million keys and 60M of slices, and 15 times
with 3 million keys and `--period 1`. A caller that waits for each answer takes 1.3 times as long with
3 million keys, and twice as long with 30 million.

`put-new` lines are looked up one at a time, on one core, and those that are piped in share their disk
syncs. A million take 0.6 s in an empty store, 1.5 s among 5 million keys, and 3 s if those are in
sections of 1,024. Each full buffer is made durable at once, so with `--buffer 4K` they take 15 s. A
caller that waits for each answer waits for one disk sync with each `stored`.

Nobody who can't see the store can pick keys that stall it, since the write buffer's table goes by a
hash with a secret. Keys that are picked to get past a filter can still waste reads. Long keys that are
nearly alike take a flush or a merge up to 7 times the processor time of random ones.

Values of over 256K are read one at a time. 50,000 lookups, of which every hundredth finds a 10 MB
value, take 28 MB. A merge holds about 32 MB of entries, or up to five of its largest values, on any
number of cores. Putting 64 values of 50 MB peaks at about 260 MB, or 350 MB if they share four keys.

## Where things are

The engine is src/store.stet, and src/main.stet is the command. NOTES.md has the rules, and the
choices that the spec left open.

| For | Read |
|-|-|
| The filters | filter.stet (slices), meter.stet (counts, forecasts and fair shares), budget.stet (who gets the next slice) and run_set.stet (loading) |
| A lookup | search.stet and its parts, section_map.stet, sorted_file.stet, block_index.stet and trie.stet |
| A write | write_buffer.stet, flush.stet, merge.stet, sorted_file.stet (cutting sections), run.stet (adding the filters) and chores.stet (making it durable) |
| The log | write_log.stet, and log_size.stet (how much of it is durable) |
| The counts | misses.stet (adding them up), counts.stet (saving them) and periods.stet |
| Which files are the store's | manifest.stet, label.stet (stamps) and leftovers.stet (clearing up after a crash) |
| `run` | session.stet, input.stet and chunk.stet |
| The plain model | plain.tests |
| The longer proofs | src/proofs/, which the code can be read without |
