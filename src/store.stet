// The storage engine. It keeps keys and values, which may be any bytes, in a folder.
//
// A write goes to the write buffer, and at a sync to the log. A full buffer becomes a draft, which
// a commit makes into a run. A lookup tries the buffer and then the runs, newest first, and reads
// only those that their filters don't rule out. README.md explains these words, under "The code".
//
// This file opens a store and does single commands. Its other jobs have a file each:
// - store_batches.stet serves a session's batches of lookups and writes.
// - store_held.stet serves a session's `put-new` lines, and holds answers until their sync.
// - store_drafts.stet takes a full buffer through its merges to a commit.
// - ledger.stet counts the lookups.
part store_batches, store_held, store_drafts

import cores
import file_trees
import io
import ./batch { Batch }
import ./chores { Chore, Commit, Keeper }
import ./entry { Entry, Span }
import ./flush { flush }
import ./label { Label }
import ./ledger { Ledger }
import ./leftovers
import ./manifest { Manifest, Settings }
import ./merge { merge }
import ./report { list_sections, report }
import ./run { Run }
import ./run_set { RunSet }
import ./search { Outcome, search }
import ./sorted_file { SortedFile, Writer }
import ./tiers { runs_per_merge }
import ./write_buffer { WriteBuffer }
import ./write_log

pub table Refusal | message: LogLine {
  no_store        | "there's no store in that folder, so run `init` first"
  not_empty       | "a new store needs an empty folder"
  in_use          | "the store is in use"
}

pub type Store {
  pub readonly folder: read io.Folder,  // shared with whoever does the chores
  settings: Settings,
  buffer: WriteBuffer,
  log: Label,
  logged: Size,  // how many of the buffer's bytes the log has
  runs: RunSet,
  chores: List<Chore> = [],  // those that haven't been done or handed over
  ledger: Ledger,
  held: HeldBack = HeldBack {},
  ids: Ids,
  changes: Changes = Changes {},
}
  claim @runs.pool.allowance == @settings.allowance

// What the store sends to a session, which has to do or print each in order.
pub type Output = chore(Chore) | answers(List<u8>)

const first_log = 1

fn take_turn(folder: io.Folder) -> io.Lock {
  // The wait lets short commands queue, without hanging behind a session that stays open.
  lock = folder.lock(wait: 5s) catch io.Error { reason: :busy, .. } { fail Refusal.in_use }

  // The last turn may have ended between naming a manifest and making that name durable.
  folder.sync()
  lock
}

pub fn create(path: Path, settings: Settings) {
  folder = io.Folder.open_or_create(path)
  _lock = take_turn(folder)

  // An earlier try may have been cut short.
  for found in folder.list() {
    is_empty_log =
      found.name == write_log.file_name(first_log) and write_log.is_blank(folder, found)
    if not is_empty_log and not file_trees.is_unfinished(found.name) { fail Refusal.not_empty }
  }

  log = Label.new(first_log)
  write_log.create(folder, log)
  Manifest.new(settings, runs: [], log, next_id: first_log + 1).save(folder)
}

// Opens a store for `work`, and then makes its writes durable. Nobody else can open it meanwhile.
//
// If one of the store's methods fails, let that end `work`. What's in memory may no longer match
// the files, and opening the store again recovers from that.
pub fn with_store<E>(path: Path, work: fn(edit Store) fails E) {
  folder = io.Folder.open_to_edit(path) catch io.Error { reason: :missing, .. } {
    fail Refusal.no_store
  }

  _lock = take_turn(folder)
  var store = open(folder)
  work(edit store)
  store.begin_sync()
  if store.ledger.has_unsaved { store.chores.push(store.ledger.save(store.runs)) }
  store.do_chores()
}

fn open(folder: io.Folder) -> Store {
  if not folder.exists(manifest.file_name) { fail Refusal.no_store }
  saved = manifest.load(folder)
  var runs = RunSet.new(saved.settings.allowance)
  for age, id in saved.runs { runs.insert(age, run.open(folder, saved.label(id))) }

  log = saved.label(saved.log)
  buffer = write_log.recover(folder, log)

  // The manifest has to be durable first, or a power cut could bring back one that needs these.
  names = folder.list_names()
  for name in names {
    if leftovers.is_leftover(name, saved) { folder.remove(name, durable: false) }
  }

  Store {
    folder,
    settings: saved.settings,
    ids: Ids { next: saved.next_id, skipped: leftovers.users_ids(names, saved) },
    log,
    logged: buffer.entries.size,
    buffer,
    ledger: ledger.open(folder, saved.settings.period, edit runs),
    runs,
  }
}

pub fn Store.get(edit self, key: [u8]) -> List<u8>? {
  var found: List<u8>? = none
  @look_up_one(key, value => { found = copy value })
  @ledger.count(edit @runs)
  found
}

pub fn Store.put(edit self, key: [u8], value: [u8]) { @write(Entry { key, value }) }

// Stores the value if the key has none, and returns whether it did.
pub fn Store.put_new(edit self, key: [u8], value: [u8]) -> Bool {
  // It makes one lookup, writes this value just if that found none, and says which it was.
  claim Store.get.calls.size == 1 and Store.put.calls.size <= 1
  claim before Store.put(_, put_key, put_value) {
    put_key == key and put_value == value and Store.get(key: key) returned none
  }

  claim if succeeds {
    if result { Store.put returned _ } else { Store.get(key: key) returned some(_) }
  }

  claim never uses WriteBuffer.add except [Store.put]

  if @get(key) is not none { return false }
  @put(key, value)
  true
}

pub fn Store.delete(edit self, key: [u8]) { @write(Entry { key, value: none }) }

// Writes the buffer to a new run, starts a new log, and makes any merges that are due.
pub fn Store.flush(edit self) {
  @begin_flush() catch failure {
    @do_chores()
    fail failure
  }

  @do_chores()
}

// Returns tables of where the memory is, and of predicted and observed wasted reads.
pub fn Store.stats(edit self) -> Text {
  @begin_commit()
  @runs.assign_memory()
  report(@runs, @ledger.periods)
}

// Returns a line for each section of each run.
pub fn Store.sections(edit self) -> List<u8> {
  @begin_commit()
  @runs.assign_memory()
  list_sections(@runs)
}

pub fn Store.set_allowance(edit self, allowance: Size) {
  claim if succeeds { @runs.pool.allowance == allowance }

  @begin_commit()
  @settings.allowance = allowance
  @runs.set_allowance(allowance)
  @chores.push(:commit(Commit {
    unsynced: [],
    is_log_new: false,
    manifest: @manifest(),
    obsolete: [],
  }))

  @do_chores()
}

// Looks up one key, and passes its value to `visit` if it has one. The caller chooses when the
// lookup is counted.
fn Store.look_up_one(edit self, key: [u8], visit: fn([u8])) {
  @prepare_lookups()
  batch = Batch { text: key, first_lookup: 0, keys: [Span { start: 0, end: key.size }], writes: [] }
  outcome = search(batch, @buffer, @runs, :alone(0), (edit _, found) => {
    if found is some(value) { visit(value) }
  })

  @accept(outcome)
  @ledger.end_period_if_over(edit @runs)
}

fn Store.prepare_lookups(edit self) {
  @begin_commit()
  @runs.assign_memory()
  @buffer.index()
}

fn Store.accept(edit self, outcome: Outcome) {
  match outcome.failure {
    some(:damaged(damaged)) => fail damaged
    some(:unreadable(e)) => fail e
    some(:put_off(_)) | none => {}
  }

  @ledger.add(outcome, @runs)
}

fn Store.write(edit self, written: Entry) {
  @buffer.add(written)
  if @is_full() { @flush() }
}

// The buffer grows even when the same key is written again, as the log does.
fn Store.is_full(self) -> Bool { @buffer.entries.size >= @settings.buffer_size }

// Passes on the chores of the methods named `begin_`, for someone else to do in order. They have to
// be done before any of the store's other methods writes.
pub fn Store.hand_over<E>(edit self, send: fn(take Output) fails E) {
  for chore in take @chores.take() { send(:chore(chore)) }
}

fn Store.do_chores(edit self) {
  var keeper = Keeper.new()
  for chore in take @chores.take() { keeper.carry_out(@folder, chore) }
}

// Once its chore is done, the counts so far will soon be saved. Call it before anything slow.
pub fn Store.begin_noting_counts(edit self) {
  if @ledger.note(edit @runs) is some(chore) { @chores.push(chore) }
}

// Once its chores are done, every write so far is durable.
pub fn Store.begin_sync(edit self) {
  @begin_commit()
  if @logged == @buffer.entries.size { return }
  @begin_noting_counts()
  @begin_logging(@buffer.entries.size)
}

fn Store.begin_logging(edit self, end: Size) {
  @chores.push(:log(@log, copy @buffer.entries[@logged..end]))
  @logged = end
}
