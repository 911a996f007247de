# Reviews

## 2027-01-07, at 0f72866 (after `put-new`)
I found two bugs: a slow merge, and a `flush` that skips a merge. Neither loses data or gives a wrong
answer.

### What I tried
All of it was on the built program, with four cores. Power cuts weren't tried.
- 689 random stores against a plain map, with extreme settings, odd bytes, empty and long keys, values
  around 4K and 256K, CR LF and restarts. Each had a twin that got `get` and `put` in place of
  `put-new`. The answers, `stats` and `sections` all agreed.
- 2 to 64 workers that claim the same 200 jobs. Each job had one winner, and nobody was refused.
- 150 kills of a busy session. Each left a prefix of the writes, with all that were told `stored`.
- 2,000 files with a flipped bit, cut short, zeroed or removed. Each gave an error or the right answers.
- Files and folders that were replaced, moved or removed during a session, links, a store inside a
  store, the program piped into itself, a full disk for the output, and few file handles.
- Arguments that look like options or aren't UTF-8, a 1 GB value, and a million `put-new` lines (1.5 s).

### Bugs
**1. A few large values make a later load take minutes in place of seconds.**

    ./tiered db init
    for key in 0 5 a g; do
      printf "put $key "; head -c 150000000 /dev/zero | tr '\0' x; echo
    done | ./tiered db run
    awk 'BEGIN { for (i = 0; i < 3400000; i++)
      printf "put %08x %01000d\n", i * 40503 % 16777216 * 256, 0 }' > small
    time ./tiered db run < small

- *Right:* about 15 s. That's what it takes if the four large values have the keys `z0 z5 za zf`, which
  merges as many keys and bytes.
- *Seen:* 172 s, during which the store is locked. It happens when the later keys sort between the large
  values' keys, as hashes and random ids do.
- It grows with the values. Before 6.5 million puts of 100 bytes under MD5 keys, four values of 50 MB
  make it 15 s in place of 4, and four of 100 MB make it 31 s. Four of 10 MB made no difference.
- Misses between such keys are slow too, if no slices are loaded. With the same four keys, values of
  10 MB and `--memory 0`, `seq -f 'get 7%g' 10000` takes 14 s to answer.

**2. `flush` exits with 0 and leaves a due merge undone, if the write buffer is empty.** This is minor.

    ./tiered db init
    for i in 1 2 3; do seq -f "put $i%05g x" 10000 | ./tiered db run; ./tiered db flush; done
    seq -f "put 4%05g x" 10000 | ./tiered db run
    (trap '' XFSZ; ulimit -f 200; ./tiered db flush)   # no room for the merge, so it exits with 3
    ./tiered db flush
    ./tiered db stats

- *Right:* one file of 40,000 keys. README.md says that `flush` "makes any merges that are due", and
  trying again once there's room is what a user would do.
- *Seen:* the second `flush` exits with 0, and the four files of 90,000 bytes are still there. The merge
  is made only by a flush that follows another write.

### For the owner to decide
I saw each of these. They're documented or could be deliberate, but could hurt a user.
1. **A script that's cut off in its last line is obeyed.** `printf 'delete user:12\n' | head -c 13`, piped
   to `run`, deletes `user:1` and exits with 0. A writer that's killed can do that. Should a last line
   need its line end?
2. **A file from another store isn't noticed, if it has the same name.** After
   `cp other/000002.run db/`, `get` gives the other store's value with exit code 0, and `put-new` takes
   a key that had a value. A mixed-up restore could do that. Does rule 6 cover it? NOTES.md names just
   one exception.
3. **The gap in `log-size` can give one job to two workers.** With an older `log-size` and the log's
   last byte gone, a second `put-new` of the last key exits with 0. It takes a power cut and damage too.
4. **A job can be claimed with nobody told.** A session of `put-new` lines that ran out of room exited
   with 3, after 4,139 `stored` and with 4,140 keys taken. Every other worker is told that the last one
   exists, so it's never done unless its claimant checks with `get`.
5. **`exists` may not last.** After `put j a` and `put-new j b` in one session, which answers `exists`, a
   kill leaves `j` with no value.
6. **A pipe from a store into itself depends on who starts first.** In
   `./tiered db sections | … | ./tiered db run`, if `run` gets the store first, `sections` is refused after
   5 seconds. The pipeline then exits with 0, having done nothing. Any open session likewise refuses a
   worker's `put-new`, and README.md's `put-new … && do_job` skips that job as if it were taken.
7. **A copy made with hard links shares its log.** After `cp -al db snap`, a `put` in `snap` changes the
   value in `db`.
8. **Whole files that take turns waste more reads than sections do.** With README.md's three files of
   50,000 keys and 110K, 300,000 misses in turns of 10,000 waste 54,393 reads, where 16,464 are
   predicted. As three sections of one file, they waste 36,928.
