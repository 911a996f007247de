// Takes a full write buffer through its merges to a commit.
//
// The buffer is written to a draft, which is a file with no filters yet. Drafts and runs are merged
// into further drafts. A commit makes runs of those that are left, and has the manifest name them.
part of store

// What has happened since the last commit.
type Changes {
  flushes: Size = 0,
  drafts: List<SortedFile> = [],         // oldest first, and all newer than every run
  unsynced: Map<Size, io.File> = Map(),  // the new runs' files, by id
  obsolete: List<Text> = [],             // the files that were replaced
}

// New drafts and logs get their ids from one series, which skips those of the user's files.
type Ids { next: Size, skipped: Set<Size> }

fn Ids.take_next(edit self) -> Size {
  while @skipped.has(@next) { @next += 1 }
  @next += 1
  @next - 1
}

// While only writes arrive, most files are merged again before anyone could read them or has been
// told that they're stored. So a commit waits for a file of this tier, or for this many flushes.
const lasting_tier = 2
pub const max_flushes_per_commit = 32  // `leftovers.max_lead` has to allow for this many.

// A flush takes an id for its draft and one for the new log. A merge takes one and leaves three
// files fewer, so there are fewer merges than flushes. `leftovers.max_lead` relies on this too.
pub const max_ids_per_flush = 3

pub fn Store.begin_flush(edit self) {
  @make_draft()
  @begin_commit()
}

// Writes the buffer to a draft, and makes any merges that are due. If that fails, what came before
// is still committed.
fn Store.make_draft(edit self) {
  require not @is_holding()

  if @buffer.entries.is_empty() { return }

  // A merge drops the meters of runs that a kill before the next commit would bring back.
  @begin_noting_counts()
  {
    @empty_buffer()
    while @next_merge() is some(first) { @merge_from(first) }
  } catch failure {
    @begin_commit()
    fail failure
  }

  will_last = @changes.drafts.any(draft => @tier_of(draft) >= lasting_tier)
  if will_last or @changes.flushes >= max_flushes_per_commit { @begin_commit() }
}

fn Store.empty_buffer(edit self) {
  id = @ids.take_next()
  @changes.drafts.push(flush(@buffer, @writer(id)).finish())

  // A log's file is only made by a commit.
  if @changes.flushes == 0 { @changes.obsolete.push(write_log.file_name(@log.id)) }
  @changes.flushes += 1
  @log = Label.new(@ids.take_next())
  @buffer.clear()
  @logged = 0
}

// Returns the runs' entries and then the drafts, oldest first.
fn Store.files(self) -> List<read SortedFile> {
  var files = List<read SortedFile>()
  for member in @runs.members { files.push(member.run.entries) }
  for draft in @changes.drafts { files.push(draft) }
  files
}

fn Store.tier_of(self, file: SortedFile) -> Int {
  tiers.tier(file.data_size, @settings.buffer_size)
}

fn Store.next_merge(self) -> Size? { tiers.next_merge(@files().map(file => @tier_of(file))) }

fn Store.merge_from(edit self, first: Size) {
  id = @ids.take_next()
  end = first + runs_per_merge
  merged = merge(@files()[first..end], keeps_deletions: first > 0, @writer(id)).finish()
  if merged.key_count == 0 {
    @discard(merged)
  } else if end >= @runs.members.size {
    @changes.drafts.insert(end - @runs.members.size, merged)
  } else {
    // Only a merge that failed before can have newer runs, and a draft can't be older than those.
    @add_run(end, merged)
  }

  for age in reverse first..end { @remove_file(age) }
}

fn Store.remove_file(edit self, age: Size) {
  if age >= @runs.members.size {
    return @discard(@changes.drafts.remove(age - @runs.members.size))
  }

  id = @runs.members[age].run.id()
  _ = @changes.unsynced.swap_remove(id)
  @changes.obsolete.push(sorted_file.file_name(id))
  @runs.remove(age)
}

fn Store.discard(edit self, take draft: SortedFile) {
  @chores.push(:discard(sorted_file.file_name(draft.id)))
}

fn Store.add_run(edit self, age: Size, take draft: SortedFile) {
  run.Written { run: added, unsynced } = run.finish(@folder, draft)
  @changes.unsynced[added.id()] = unsynced
  @runs.insert(age, added)
}

fn Store.writer(self, id: Size) -> Writer { Writer.create(@folder, id, @settings.section_size) }

fn Store.manifest(self) -> Manifest {
  runs = @runs.members.map(member => member.run.label())
  Manifest { ..Manifest.new(@settings, runs, @log, @ids.next), skipped: @ids.skipped }
}

// Makes runs of the drafts. Once its chores are done, every flush so far is durable.
pub fn Store.begin_commit(edit self) {
  if @changes.flushes == 0 { return }

  for draft in take @changes.drafts.take() { @add_run(@runs.members.size, draft) }
  changes = replace(edit @changes, Changes {})
  var unsynced = List<io.File>()
  for _, file in take changes.unsynced { unsynced.push(file) }
  obsolete = take changes.obsolete
  @chores.push(:commit(Commit { unsynced, is_log_new: true, manifest: @manifest(), obsolete }))
  @runs.revise_forecasts()
  @chores.push(@ledger.save(@runs))
}
