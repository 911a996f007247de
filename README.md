# Tiered Runs, Budgeted Filters

A key-value store for services that mostly ask about keys that don't exist. It keeps its data in
sorted files, and merges files of similar size. Each file has a Bloom filter in 16 slices, and each
slice that's loaded halves the reads that are wasted on absent keys. The store counts those reads,
and keeps moving a fixed amount of memory to the slices that will save the most of them per byte.

## Using it

Build it with `stet build -o tiered`. Then:

    ./tiered db init --memory 64K
    ./tiered db put color "deep blue"
    ./tiered db get color
    ./tiered db delete color

| After `tiered DIR` | |
|-|-|
| `init` | Makes a store. `--memory` is the allowance (1M), `--period` the number of lookups between reassignments (10000), and `--buffer` how much is written before a new file (4M). |
| `put KEY VALUE`, `delete KEY` | The write is durable once the command exits with 0. |
| `get KEY` | Prints the value, or exits with 1 if there's none. |
| `flush` | Writes the buffered writes to a file, and makes any merges that are due. |
| `stats` | Shows each file's loaded slices, and predicted and observed wasted reads. |
| `set-memory SIZE` | Changes the allowance. A slice takes 0.18 bytes for each key in its file. |
| `run` | Does the commands on standard input, and answers as it goes. |

`run` takes `put`, `get`, `delete`, `flush`, `stats` and `sync`, one on each line. It answers a `get`
with `found VALUE` or `missing`. Writes are durable once a `sync` has answered `synced`, or the run
has exited with 0. In its keys and values, `\s` is a space, `\n` and `\r` are line ends, and `\\` is
a backslash.

The exit code is 2 if a command is refused, and 3 if a file is damaged or can't be read or written.

## Watching the memory move

This makes three files, and then asks for absent keys, nine in ten of them in the second file's range.

    ./tiered demo init --memory 110K
    for region in a b c; do seq -f "put $region%05g x" 0 49999; echo flush; done | ./tiered demo run
    seq 0 39999 | awk '{ printf "get %s%05d?\n", $1 % 10 ? "b" : "c", $1 }' | ./tiered demo run > /dev/null
    ./tiered demo stats

It prints:

```text
filter memory: 108,312 of 112,640 bytes

file          keys    bytes  slices  memory  misses  predicted waste  observed waste
000002.run  50,000  450,000    0/16       0       0              626               0
000004.run  50,000  450,000    8/16  72,208  36,000              751             680
000006.run  50,000  450,000    4/16  36,104   4,000              769             213

period   lookups  predicted waste  observed waste
1         10,000            1,870             601
2         10,000               94              83
3         10,000               87             112
4         10,000               94              97
current        0                0               0
total     40,000            2,146             893
```

In the first period the store knows nothing, so it splits the memory evenly and expects the worst.
A *miss* is a lookup that reaches a file for a key that's in its range and that it doesn't hold. It's
*wasted* if the loaded slices let it through to a read. The upper table covers each file's whole
life. A prediction is made from earlier lookups, before those that it's compared with.

## What's proved and what's tested

**Proved**
- A key that's added to a filter passes all of its slices, whatever is added later, and sifting a
  batch of keys through any number of slices keeps each one that passes them. That all of a file's
  keys are added, that its slices are loaded as they were written, and that each key that's kept is
  then looked for, are only tested.
- Given each slice's size and expected saving, every slice that's handed out saves at least as much
  per byte as any other next slice that fits. Together they fit the allowance, and leave no room for
  another. Working out the savings, and loading the chosen slices, are only tested.
- The pool that holds the loaded slices never has more bytes of them than its allowance. This rests
  on a check that's made at every load.
- Given the files' size tiers, none that's chosen for a merge is in a higher tier than the newest one
  chosen. Working out the tiers, and that merges keep the number of files down, are only tested.
- No bytes can crash the general parser of lines, or the general decoder of entries. Their shortcuts,
  which take the lines with no escapes and the entries with short keys and values, are only tested.

**Checked as it runs:** every block, slice, index, manifest and log batch has a checksum.

**Only tested**
- Lookups match a plain map across flushes, merges and restarts, and on a million keys.
- Sessions print what a plain model does, which takes one request at a time, down to the `stats`. So
  does a store that the first release wrote.
- A kill, a power cut or a disk error at a command's file operations loses no durable write, and
  two commands at once act as if they took turns.
- Wasted reads match the reads that the disk saw, each slice halves them, the predictions come close
  under a steady load, and the memory follows a load that shifts.

## Speed

bench/load.py times three sessions of `run`, with one byte of filter memory for each key. These are
its times and peaks of memory on four cores, with the store in the page cache.

| Session | First release | Now |
|-|-|-|
| 5 million puts | 8.3 s, 50 MB | 1.5 s, 32 MB |
| 10 million lookups, nine in ten for absent keys | 11.3 s, 23 MB | 1.4 s, 27 MB |
| 5 million lookups and half a million writes, with 550 syncs | 7.7 s, 30 MB | 1.3 s, 39 MB |

The speed comes from taking lookups in batches, which end with each period. So a `--period` of only a
few lookups, or a caller that waits for each answer, can take about twice as long as it did in the
first release. `STET_CORES` limits the cores that are used.

## Where things are

The engine is src/store.stet, and src/main.stet is the command. NOTES.md has the rules, and the
choices that the spec left open.

| For | Read |
|-|-|
| The filters | filter.stet (slices), meter.stet (counts and forecasts), budget.stet (who gets the next slice) and run_set.stet (loading) |
| A lookup | search.stet, sorted_file.stet and block_index.stet |
| A write | write_buffer.stet, flush.stet, merge.stet, run.stet (adding the filter) and chores.stet (making it durable) |
| `run` | session.stet, input.stet and chunk.stet |
| The plain model | plain.tests |
