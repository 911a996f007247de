# Tiered Runs, Budgeted Filters

This is a key-value store for services that mostly ask about keys that don't exist. It keeps its data
in sorted files, and merges files of similar size. A lookup of an absent key could cost a read in every
file, so the files have Bloom filters, which are bit patterns that can rule a key out with no read.

Filters take memory, and you choose how much. Each file is cut into *sections* of keys, and each section
has a filter in 16 *slices*. Every slice that's loaded halves the reads that the section wastes. The
store counts those reads, and keeps moving its memory to the slices that will save the most per byte.

## A first example

Build the program with `stet build -o tiered`. These commands make a store in the folder `demo`, with
110K for its filters, and fill three files with keys that begin with a, b and c.

```sh
./tiered demo init --memory 110K
for region in a b c; do seq -f "put $region%05g x" 0 49999; echo flush; done | ./tiered demo run
./tiered demo stats | head -n 6
```

The store knows nothing yet, so it gives each file four slices.

```text
filter memory: 108,312 of 112,640 bytes

file          keys    bytes  slices  memory  misses  predicted waste  observed waste
000002.run  50,000  450,000    4/16  36,104       0                0               0
000004.run  50,000  450,000    4/16  36,104       0                0               0
000006.run  50,000  450,000    4/16  36,104       0                0               0
```

Now ask for 40,000 absent keys, nine in ten of them in the second file's range.

```sh
seq 0 39999 | awk '{ printf "get %s%05d?\n", $1 % 10 ? "b" : "c", $1 }' | ./tiered demo run > /dev/null
./tiered demo stats
```

The first file's memory has moved to the second, and the wasted reads have fallen from 601 in a period
to about 100.

```text
filter memory: 108,312 of 112,640 bytes

file          keys    bytes  slices  memory  misses  predicted waste  observed waste
000002.run  50,000  450,000    0/16       0       0              626               0
000004.run  50,000  450,000    8/16  72,208  36,000              751             680
000006.run  50,000  450,000    4/16  36,104   4,000              769             213

period   lookups  predicted waste  observed waste
1         10,000            1,870             601
2         10,000               94              83
3         10,000               87             112
4         10,000               94              97
current        0                0               0
total     40,000            2,146             893
```

A *miss* is a lookup that reaches a file for a key that's in its range and that it doesn't hold. It's
*wasted* if the loaded slices let it through to a read. The upper table covers each file's whole life.
A *period* is a number of lookups, after which the memory is handed out again. Each prediction is made
before the lookups that it's compared with, so the first one expects the worst.

You can also work with one key at a time.

```sh
./tiered demo put color "deep blue"
./tiered demo get color
./tiered demo delete color
```

```text
deep blue
```

## What's proved and what's only tested

The compiler proves some steps right for every input, provided that they return. Passing a result to
the next step, saving it, reading it back and printing it are only tested. So three promises are proved
only in part, and tested as a whole: a lookup gives the last value written, a stored write survives a
crash, and `put-new` never replaces a value. The rules are numbered as in NOTES.md.

### Proved
- **A filter passes every key that was added to it** (rule 1), however few slices are loaded. A
  section's loaded slices are its own first ones, going by their sizes and checksums. That a new filter
  is given all of its section's keys is only tested.
- **Loaded slices never exceed the allowance** (rules 2 and 3). At every lookup, they're just those that
  the forecasts call for. Each next slice is the one that's expected to save the most per byte, of those
  that fit, until no more fit. A tie goes to the older file, and then to the earlier section. Making the
  forecasts, and measuring how much a slice rules out, are only tested.
- **No section is expected to miss less than half of its [fair share](#quiet-sections)** (rule 9). One
  that's forecast below that is raised to it, and its slices' savings rise in proportion. The others go
  by their forecasts. Working out a section's part of its file's keys is only tested.
- **A lookup reads just the files that aren't ruled out** (rules 1 and 4), and none twice. It reads a
  file if the section that covers its key passes that key, and nothing newer has it. Finding a key in the
  write buffer, recording where files and sections begin and end, resuming a lookup that was put off for
  its value's size, and answering with what was found are only tested.
- **A file's index leads a key to the right block** (rule 4), and if the block has the key, it's found.
  Cutting a file into blocks, and reading the first release's index, are only tested.
- **Sorting the write buffer, or merging stretches of files, gives each key's newest entry** (rule 4), in
  order of key, and nothing else. A merge drops deletions only if it's told to. Filling the buffer,
  cutting the files into stretches, telling which is newest, and deciding when deletions may go are only
  tested.
- **No file in a merge is in a higher size tier than the newest one** (rule 8). So a file of 16K or more
  is merged only if the newest is over a quarter of its size. That due merges are made is only tested.
- **A batch of lookups counts each miss and each wasted read once** (rule 7), against the section that
  covers its key, along with how many slices each miss got past. Adding each batch to the totals just
  once, and the predicted waste, are only tested.
- **`put-new` asks once whether its key has a value, and writes just if it hasn't** (rule 10). That this
  answer is right, and that the exit code or reply matches it, are only tested.
- **Files are saved in a safe order** (rule 5). The manifest, which lists the store's files, is saved
  after the new files are synced and the new log is made, and before the old ones are removed. A batch
  of the log is marked as in doubt until it's synced, and only then is the log's size recorded. That
  these are the right files, that the manifest and the new log reach the disk, that the answers wait for
  all this, and recovery are only tested.
- **A command other than `init` opens its folder for editing only once** (rule 5). That it leaves alone
  a store that has taken the place of its own is only tested.
- **The blocks and slices that are read match their checksums** (rule 6), and a sorted file only opens
  if it has the stamp that's asked for. That this is the manifest's stamp, and the check of the log's,
  are only tested.
- **No bytes can crash or hang the parser of `run`,** or crash the decoder of entries, and an entry
  decodes to what was encoded. A last line with no line feed is reported as bad (rule 12). That `run`
  does just the lines above it, and understands them correctly, is only tested.

### Checked as it runs
Every footer, manifest, log batch and file of counts has a checksum, and a section's slices have to be
of one size. The program stops before it commits a file if a filter got the wrong number of keys, a merge
read the wrong number of bytes, or the blocks are out of order. Lookups stop it if a file's
sections are out of order.

### Only tested
- Lookups match a plain map across flushes, merges and restarts, and on a million keys. Sessions print
  what a plain model does, down to `stats` and `sections`, even in stores from two earlier releases.
- A kill, a power cut or a disk error loses no durable write and gives no wrong answer (rule 5). A
  killed session keeps the counts of what it answered two seconds before (rule 7).
- Two commands at once act as if they took turns, and just one `put-new` wins a race (rule 10).
- Whatever its arguments, a command on a key is done, or else refused with no change (rule 5).
- A changed bit, a lost end or another store's file gives an error, or changes no answer (rule 6).
- No command touches a file whose name isn't reserved (rule 11), and a crash's leftovers are cleared up.
- Keys that were chosen to be slow don't stall a command (rule 13).
- A session that merges large values takes under 80 MB plus ten times the size of one, and 64 values of
  50 MB take under 600 MB (rule 14). slow/merge_64_values.sh tries all 64, and the other tests 16.
- A batch of lookups holds at most two answers of over 256K at once, and 1 MB more behind a `put-new`.
- A script is read whole, however its bytes are timed, and even if its file grows.
- Wasted reads match the reads that the disk saw, and each slice halves them. Predictions come close
  under a steady load, and the memory follows a load that shifts, between files and within one.
- Among 3 million keys of 20 tenants, 500,000 misses waste under 50,000 reads if most go to two tenants,
  and under 300 if they're spread evenly, with 6M. With 4M, a million waste under 10,000 if the tenants
  take turns, or if the misses come in sorted batches.

## Commands

| After `tiered DIR` | What it does |
|-|-|
| `init` | Makes a store. `--memory` is the allowance (1M), `--period` the number of lookups in a period (10000), `--buffer` how much is written before a new file (4M), and `--section` the most keys in a section (65536). |
| `put KEY VALUE`, `delete KEY` | Makes the write, which is durable once the command exits with 0. |
| `put-new KEY VALUE` | Does a `put` if the key has no value. Otherwise it leaves the old value alone, and exits with 1. |
| `get KEY` | Prints the value, or exits with 1 if there's none. |
| `flush` | Writes the buffered writes to a file, and makes any merges that are due. |
| `stats` | Shows each file's loaded slices, and predicted and observed wasted reads. |
| `sections` | Prints `FILE KEYS SLICES MEMORY MISSES PREDICTED OBSERVED FIRST-KEY` for each section, and then `end`. The key is escaped as `run` reads it. A file's row in `stats` has its sections' sums. |
| `set-memory SIZE` | Changes the allowance. A slice takes 0.18 bytes for each key in its section. |
| `run` | Does the commands on standard input, and answers as it goes. This is called a *session*. |

The exit code is 2 if a command is refused, as it is after waiting 5 seconds for a store that's in use.
It's 3 if a file is damaged or can't be read or written.

If a key or a value may begin with `-`, write `--` first, as in `put -- KEY VALUE`. A negative number
needs no `--`. Without it, `put`, `put-new`, `get` and `delete` refuse what looks like an option, even
`-h` and `--help`. They then change nothing, and say on standard error to write `--` first. Before the
command, `-h` asks for help, which stores nothing and exits with 0. So does `tiered DIR help put`.

### Sessions

`run` takes `put`, `put-new`, `get`, `delete`, `flush`, `stats`, `sections` and `sync`, one on each
line. It answers a `get` with `found VALUE` or `missing`, and a `put-new` with `stored` or `exists`.
Writes are durable once a `sync` has answered `synced`, a `put-new` has answered `stored`, or the session
has exited with 0. In keys and values, `\s` is a space, `\n` and `\r` are line ends, and `\\` is a
backslash.

Each line needs its line feed, since without one the script may have been cut off. A bad line isn't
done, and `run` exits with 2. The lines above it are answered, and their writes are kept.

A session saves its counts as it goes, so even SIGKILL loses only those of the last two seconds. A
merge, the flush of a very large buffer, or a stalled disk or reader can put that off. The counts are
made durable after each flush and when a command ends, unless it exits with 3. A power cut may lose
those since.

### Claiming jobs

Just one of several workers gets a job that they all claim like this:

    ./tiered db put-new job17 "$worker"
    case $? in
      0) do_job 17 ;;
      1) ;;  # The job is taken.
      2) echo "job 17 may still be free, so try again" >&2; exit 2 ;;
      *) echo "job 17 may be ours, so check with get" >&2; exit 3 ;;
    esac

## The store's folder

A store can be moved or copied whole. One from an earlier release opens with its counts and forecasts.
If it's from before sections, it gets the default size, and each file is one section until it's merged.
Once a store has a new file or a new allowance, an earlier release can't read it.

### Reserved names

Other files may be kept in a store's folder. These names belong to the store, which may change or
remove whatever has them, as it does when it clears up after a crash:
- `manifest`, `counts`, `recent-counts`, `log-size` and `syncing`.
- A number that's padded to six digits, and then `.run` or `.log`, if it's under the number of the
  store's log plus 10,000. A new store's log is `000001.log`, so it has the numbers up to `010000`.
- `.NAME.DIGITS.saving~`, where NAME is one of those, and DIGITS are hexadecimal.

A file with a higher number, such as `202701.run` or `20270107.log`, is yours. Once a command has
started with it there, it stays yours for as long as you keep it, since the store skips that number.

### Damage

Each sorted file and log has a random stamp, which the manifest keeps too. So one that was made by
another store, or by a copy of this one, is damage, even if it has the same keys and values. Every
command then names it, changes nothing and exits with 3, until the right file is back. With another
store's `manifest`, the error names the first file that doesn't match it.

These swaps can't be noticed:
- **Files from before stamps, for one another.** An earlier release's sorted file has none until it's
  merged, and its log has none until the next flush.
- **A copy's log,** if neither store has flushed since the copy was made. Nor can an earlier state of
  the store's own log, or an empty file, unless `log-size` says that it's too short.
- **`counts` and `recent-counts`,** which change `stats` and `sections`, and no other answer.
- **`log-size`.** If it's too large, the log is named as damaged, and removing `log-size` mends that.

One other kind of damage can go unnoticed. The file `log-size`, which says how much of the log is durable,
has no disk sync of its own. If a power cut loses its latest sizes, and the end of the log is also
damaged before the next command, the writes there are dropped with no error, and a job that was
claimed there can be claimed again.

## Limits

- **Busy stores refuse workers.** An open session keeps every other command out, even one that's piped
  into it, so such a pipeline may do nothing and still exit with 0. With dozens of workers, some may
  wait too long.
- **A job can be claimed with nobody told,** if its `put-new` is killed or exits with 3.
- **Stopping a session loses its unsynced writes,** even by Ctrl-C or SIGTERM, and even if it's idle. So
  a `found` or an `exists` that was about one of them may not last.
- **Deleting keys may free no disk space.** Only a merge does, and no command forces one.
- **`flush` makes no merge if the write buffer is empty,** even one that failed before.
- **A large new file can be rewritten** along with three tiny older ones.
- **A copy that's made with hard links shares its log,** so a write to either changes both.
- **A wasted read just after a large value's key may read that whole value.**
- **Whole files that take turns waste more reads** than the sections of one file would.
- **Chosen keys can still cost something.** Those that are picked to get past a filter waste reads, and
  long ones that are nearly alike take a flush or a merge up to 7 times the processor time.

### Quiet sections

A section that gets no misses still keeps some slices, since the store can't know where the misses will
go next. Its *fair share* is what its file's sections are forecast to miss in all, times its part of the
file's keys. When memory is handed out, each is expected to miss at least half of that. This has costs:
- **A steady, lopsided load wastes more,** by about a quarter in one trial, since quiet sections hold
  memory that the busy ones could use.
- **Predictions run low while the misses move,** since they go by each section's own forecast. With 20
  tenants that took turns, 1,100 wasted reads were predicted and 6,500 were made.
- **A whole file that's quiet can still lose its slices,** since shares are only within a file.

### Small sections

Each section takes about 900 bytes on disk and 2K of memory, which is outside the allowance. A million
keys take 90 MB on disk and 26 MB of memory by default, but 947 MB and 2.5 GB with `--section 1`.
Sections that are too small also steer the memory worse, and their predictions are too low, so keep
`--period` at least ten times their number. With hundreds of thousands, saving the counts can fall behind.

Each period ends with some work for every section. Lookups take 1.2 to 1.45 times as long as they would
with one section to a file if there are 3 to 5 million keys, and 1.6 times if there are 30 million. For
a caller that waits for each answer, that's 1.3 and 2 times. With 3 million keys and `--period 1`, it's
15 times.

## Speed

bench/load.py times three sessions, with one byte of filter memory for each key. These times are from
four cores, with the store in the page cache. `STET_CORES` limits the cores that are used.

| Session | Time | Peak memory |
|-|-|-|
| 5 million puts | 1.3 s | 33 MB |
| 10 million lookups, nine in ten for absent keys | 1.5 s | 30 MB |
| 5 million lookups and half a million writes, with 550 syncs | 1.2 s | 42 MB |

Lookups are taken in batches, which end with each period. So they're much slower with a `--period` of
only a few lookups, or for a caller that waits for each answer.

`put-new` lines are looked up one at a time, and those that are piped in share their disk syncs. A
million take 1.5 s among 5 million keys. Each full buffer is made durable at once, so with `--buffer 4K`
they take 15 s. A caller that waits for each answer waits for one disk sync with each `stored`.

A session reads values of over 256K one at a time, on one core, and holds only a few of them at once. A
merge holds about 32 MB of entries, or up to five of its largest values, on any number of cores. Putting
64 values of 50 MB peaks at about 260 MB, or 350 MB if they share four keys.

## The code

Start with src/store.stet, which is the engine, and src/main.stet, which is the command. The code uses
these words:
- A *run* (`Run`) is what this page calls a sorted file. It has nothing to do with the command `run`,
  whose work the code always calls a *session*.
- A `SortedFile` is just the blocks of entries and their index. It's either part of a run, or a *draft*,
  which has no filters yet. A *commit* makes runs of the drafts, and has the manifest name them.
- A *fence* is the key by which the index finds a block.
- A *chore* is work on the disk that the store has decided on, and needn't wait for.
- An entry is *large* from 4K, and *huge* from 256K. part.stet says why.
- *Format* 2 is today's layout of a run. run_old_formats.stet reads formats 0 and 1.

| For | Read |
|-|-|
| The filters | filter.stet (slices), meter.stet (forecasts and fair shares), budget.stet (who gets the next slice) and run_set.stet (loading) |
| A lookup | search.stet and its parts, section_map.stet, sorted_file.stet, block_index.stet and trie.stet |
| A write | write_buffer.stet, store_drafts.stet, flush.stet, merge.stet, run.stet (adding the filters) and chores.stet |
| The log | write_log.stet, and log_size.stet (how much of it is durable) |
| The counts | ledger.stet, misses.stet (adding them up), counts.stet (saving them) and periods.stet |
| Which files are the store's | manifest.stet, label.stet (stamps) and leftovers.stet (clearing up after a crash) |
| A session | session.stet, input.stet, chunk.stet, store_batches.stet and store_held.stet |
| The models that tests compare with | plain.tests (the store) and filter_plain.stet (the filter) |
| The tests of whole commands | main.tests and src/commands/ (simulated), and test/ and slow/ (the built program) |
| The longer proofs | src/proofs/, which the code can be read without |

To check a change, run `stet prove --thorough`, and then `stet test --thorough --scripts`.
