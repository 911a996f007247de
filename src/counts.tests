import system { FakeDisk, FakeLog }
import tasks

with Fs, Disk, FileInfo, FileControl = FakeDisk.new(), Log = FakeLog.new()

fn counts_of(lookups: Size) -> Counts {
  var periods = Periods.new()
  periods.count_lookups(lookups, 0.0, 0)
  Counts { meters: Map(), periods }
}

fn save_durably(folder: io.Folder, lookups: Size) {
  var saver = Saver.new()
  saver.save_durably(folder, counts_of(lookups))
}

fn save_recent(folder: io.Folder, lookups: Size) {
  var saver = Saver.new()
  saver.note(counts_of(lookups))
  _ = tasks.sleep(save_delay)
  expect saver.save_if_due(folder) == forever
}

test "the later of the two files is loaded" {
  folder = io.Folder.open_or_create("db")
  save_durably(folder, 5)
  recent = each(4, 6)
  save_recent(folder, recent)
  expect lookups_in(load(folder)) == max(5, recent)
}

test "a power cut loses no more than the recent counts, which took no sync" {
  folder = io.Folder.open_or_create("db")
  save_durably(folder, 5)
  syncs = Disk.sync.calls.size
  save_recent(folder, 6)
  expect Disk.sync.calls.size == syncs

  Disk.restart(each(0..9))
  expect lookups_in(load(io.Folder.open_to_read("db"))) is 5 | 6
  expect Log.line never called
}

test "if either file is damaged, the other stands in" {
  folder = io.Folder.open_or_create("db")
  save_durably(folder, 5)
  save_recent(folder, 6)
  (name, left) = each((recent_name, 5), (file_name, 6))
  folder.save(name, "junk")
  expect lookups_in(load(folder)) == left
}
