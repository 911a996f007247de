# Reviews

## 2027-01-07, at 0f72866 (after `put-new`)
I found two bugs: a slow merge, and a `flush` that skips a merge. Neither loses data or gives a wrong
answer.

### What I tried
All of it was on the built program, with four cores. Power cuts weren't tried.
- 689 random stores against a plain map, with extreme settings, odd bytes, empty and long keys, values
  around 4K and 256K, CR LF and restarts. Each had a twin that got `get` and `put` in place of
  `put-new`. The answers, `stats` and `sections` all agreed.
- 2 to 64 workers that claim the same 200 jobs. Each job had one winner, and nobody was refused.
- 150 kills of a busy session. Each left a prefix of the writes, with all that were told `stored`.
- 2,000 files with a flipped bit, cut short, zeroed or removed. Each gave an error or the right answers.
- Files and folders that were replaced, moved or removed during a session, links, a store inside a
  store, the program piped into itself, a full disk for the output, and few file handles.
- Arguments that look like options or aren't UTF-8, a 1 GB value, and a million `put-new` lines (1.5 s).

### Bugs
**1. A few large values make a later load take minutes in place of seconds.**

    ./tiered db init
    for key in 0 5 a g; do
      printf "put $key "; head -c 150000000 /dev/zero | tr '\0' x; echo
    done | ./tiered db run
    awk 'BEGIN { for (i = 0; i < 3400000; i++)
      printf "put %08x %01000d\n", i * 40503 % 16777216 * 256, 0 }' > small
    time ./tiered db run < small

- *Right:* about 15 s. That's what it takes if the four large values have the keys `z0 z5 za zf`, which
  merges as many keys and bytes.
- *Seen:* 172 s, during which the store is locked. It happens when the later keys sort between the large
  values' keys, as hashes and random ids do.
- It grows with the values. Before 6.5 million puts of 100 bytes under MD5 keys, four values of 50 MB
  make it 15 s in place of 4, and four of 100 MB make it 31 s. Four of 10 MB made no difference.
- Misses between such keys are slow too, if no slices are loaded. With the same four keys, values of
  10 MB and `--memory 0`, `seq -f 'get 7%g' 10000` takes 14 s to answer.

**2. `flush` exits with 0 and leaves a due merge undone, if the write buffer is empty.** This is minor.

    ./tiered db init
    for i in 1 2 3; do seq -f "put $i%05g x" 10000 | ./tiered db run; ./tiered db flush; done
    seq -f "put 4%05g x" 10000 | ./tiered db run
    (trap '' XFSZ; ulimit -f 200; ./tiered db flush)   # no room for the merge, so it exits with 3
    ./tiered db flush
    ./tiered db stats

- *Right:* one file of 40,000 keys. README.md says that `flush` "makes any merges that are due", and
  trying again once there's room is what a user would do.
- *Seen:* the second `flush` exits with 0, and the four files of 90,000 bytes are still there. The merge
  is made only by a flush that follows another write.

### For the owner to decide
I saw each of these. They're documented or could be deliberate, but could hurt a user.
1. **A script that's cut off in its last line is obeyed.** `printf 'delete user:12\n' | head -c 13`, piped
   to `run`, deletes `user:1` and exits with 0. A writer that's killed can do that. Should a last line
   need its line end?
2. **A file from another store isn't noticed, if it has the same name.** After
   `cp other/000002.run db/`, `get` gives the other store's value with exit code 0, and `put-new` takes
   a key that had a value. A mixed-up restore could do that. Does rule 6 cover it? NOTES.md names just
   one exception.
3. **The gap in `log-size` can give one job to two workers.** With an older `log-size` and the log's
   last byte gone, a second `put-new` of the last key exits with 0. It takes a power cut and damage too.
4. **A job can be claimed with nobody told.** A session of `put-new` lines that ran out of room exited
   with 3, after 4,139 `stored` and with 4,140 keys taken. Every other worker is told that the last one
   exists, so it's never done unless its claimant checks with `get`.
5. **`exists` may not last.** After `put j a` and `put-new j b` in one session, which answers `exists`, a
   kill leaves `j` with no value.
6. **A pipe from a store into itself depends on who starts first.** In
   `./tiered db sections | … | ./tiered db run`, if `run` gets the store first, `sections` is refused after
   5 seconds. The pipeline then exits with 0, having done nothing. Any open session likewise refuses a
   worker's `put-new`, and README.md's `put-new … && do_job` skips that job as if it were taken.
7. **A copy made with hard links shares its log.** After `cp -al db snap`, a `put` in `snap` changes the
   value in `db`.
8. **Whole files that take turns waste more reads than sections do.** With README.md's three files of
   50,000 keys and 110K, 300,000 misses in turns of 10,000 waste 54,393 reads, where 16,464 are
   predicted. As three sections of one file, they waste 36,928.

## 2027-01-07, at d3e5488 (a second look at the same code)
I found three more bugs: a user's file that's deleted, a merge that takes gigabytes of memory, and ids
that can be chosen to stall the store. None loses a stored value or gives a wrong answer. The two above
are still open.

### What I tried
All of it was on the built program, with four cores.
- 17,220 power cuts, rebuilt from the system calls of 120 sessions, with unsynced writes and names lost
  or torn. Each left a prefix of the writes, with all that were told `synced` or `stored`. No real disk
  lost power.
- 2,000 sessions with an error injected into their system calls. Each left such a prefix too. Six hung,
  where the error also hit the runtime's own wake-ups, which a bad disk can't do.
- 400 stores that were written by up to three earlier releases, built from the history, and then by
  this one, against a plain map. Two stopped in an old release, on the fault that cc9a016 mended.
- 532 copies taken during a session. One was refused with exit code 3, and the rest held a prefix.
- Counts after a kill, while other kinds of line kept the session busy, on one core and on four.
- Sockets, a terminal, closed streams, a script that was partly read, stores named `help` and `put`,
  and 1,500 keys of odd bytes that were put by argument and read by `run`.
- The speed of long and nested keys, one hot key, a queue of jobs, a 1G buffer and a 2.2 GB value.
- Predictions while writes go on, which came within a tenth of the observed waste.

### Bugs
**1. A user's log that's named by its date is deleted from the store's folder, with no warning.**

    ./tiered db init
    ./tiered db put a 1
    echo notes > db/20270107.log
    ./tiered db get a
    ls db

- *Right:* the file stays, as `notes.log` does. The store never wrote it, and has only got as far as
  `000001.log`. Neither README.md nor NOTES.md says that other files in the folder may be removed.
- *Seen:* `get` prints 1 and exits with 0, and the file is gone. So is one named `202701.run`.
- `./tiered db run > db/20270107.log` exits with 0 too, and all of its answers are lost.

**2. A merge of large values takes about 40 times one value's size in memory.**

    ./tiered db init
    head -c 150000000 /dev/zero | tr '\0' x > value
    for key in $(seq 63); do printf "put $key "; cat value; echo; done | ./tiered db run
    { printf "put 64 "; cat value; echo; } | ./tiered db run   # measure this one's peak

- *Right:* room for a few values at most. NOTES.md says that merges "take about 3 bytes of memory for
  each key of one section", and there are 64 keys. A `get` of one such value takes 288 MB.
- *Seen:* that one `put` takes 6,272 MB. With values of 50 MB it's 1,852 MB, and with 10 MB it's 321 MB.
- Loading 3.2 GB takes 65 MB as values of 1,000 bytes, and 1,962 MB as values of 50 MB, or 723 MB with
  `STET_CORES=1`. I didn't try a machine that has less memory than this needs.

**3. Ids that are chosen for it make every later lookup command take a minute.** It doesn't happen by
chance, but anyone who supplies the ids could do it. This picks one in 64 of some eight-digit numbers:

    cat > ids.py <<'END'
    M, A, B = 2**64, 0x9e3779b185ebca87, 0xc2b2ae3d27d4eb4f
    rot = lambda x, r: (x % M << r | x % M >> 64 - r) % M
    for id in range(10**7, 32 * 10**6):
        h = rot(int.from_bytes(b"%d" % id, "little") * B, 31) * A ^ 0x27d4eb2f165667cd
        h = (rot(h, 27) * A + 0x85ebca77c2b2ae63) % M
        h = (h ^ h >> 33) * B % M
        h = (h ^ h >> 29) * 0x165667b19e3779f9 % M
        if (h ^ h >> 32) % 2**20 < 2**14: print("put", id, "x")
    END
    python3 ids.py > ids   # 344,315 lines
    ./tiered db init
    ./tiered db run < ids
    time ./tiered db get a

- *Right:* under 0.1 s, as it is if each id's first digit is changed to 9.
- *Seen:* 58 s, and then 62 s for one `put-new`. The store is locked meanwhile, and it lasts until the
  next flush. As `put-new` lines, the ids take 94 s, where the ticket asks for a million in seconds.
- After 300,000 binary keys that were chosen to be worse, I stopped one `get` at 200 s.

### For the owner to decide
I saw each of these. They're documented or could be deliberate, but could hurt a user.
1. **On a larger store, workers that claim jobs are refused.** With 5 million keys and 270,000 more in the
   write buffer, one `put-new` takes 0.07 s. Workers in a loop then got exit code 2 for 1 of 1,200
   commands if there were 16 of them, 63 of 1,184 with 32, and 324 of 1,152 with 64. Taken in turn, none
   would have waited 5 seconds. README.md's `put-new … && do_job` skips those jobs.
2. **Stopping an idle session loses its writes.** After `put a 1`, a `get` that finds it and five idle
   seconds, Ctrl-C, SIGTERM or SIGHUP leaves `a` with no value. The counts of lookups are saved by then.
   Should a pause or an ordinary stop make the writes durable too?
3. **Deleting keys may free no disk space.** After a million puts of 1,000 bytes, a `delete` of each and a
   `flush`, the empty store takes 985 MB. No command gives that back.
