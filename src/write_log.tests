import system { FakeDisk, FakeLog }
import ./entry { Entry }

with Fs, Disk, FileInfo, FileControl = FakeDisk.new()

const third = Label { id: 3, stamp: 77 }
const path = "db/000003.log"
const size_path = "db/log-size"

fn append(folder: io.Folder, keys: [Str]) {
  _ = recover(folder, third)
  var log = open(folder, third), entries = List<u8>()
  for key in keys { Entry { key, value: "v".bytes }.append_to(edit entries) }
  log.add(folder, entries)
}

fn logged_keys(folder: io.Folder) -> Text {
  var keys = ""
  buffer = recover(folder, third)
  for n in 0..buffer.starts.size {
    keys.add(buffer.place(n).key.of(buffer.entries).utf8_lossy())
  }

  keys
}

// Returns the folder, and where the second batch starts.
fn two_batches() -> (io.Folder, Size) {
  folder = io.Folder.open_or_create("db")
  create(folder, third)
  append(folder, ["a", "b"])
  start = io.read(path).size
  append(folder, ["c", "d"])
  (folder, start)
}

test "writes are replayed in order" {
  (folder, _) = two_batches()
  expect logged_keys(folder) == "abcd"
}

test "a large batch is replayed too" {
  (folder, _) = two_batches()
  key = "k".repeat(max_copied)
  append(folder, [key])
  expect logged_keys(folder) == "abcd{key}"
}

test "a torn last batch is dropped whole, and the log goes on after it" {
  (folder, start) = two_batches()
  whole = io.read(path)
  for at in start..whole.size {
    var changed = copy whole
    changed[at] ^= 1
    for contents in [changed, copy whole[..at]] {
      io.save(path, contents)
      log_size.save(folder, 3, start)  // A batch that's torn hasn't been recorded.
      append(folder, ["e"])
      expect logged_keys(folder) == "abe"
    }
  }
}

test "a change to an earlier batch is damage, and nothing is cut off" {
  (folder, start) = two_batches()
  whole = io.read(path)
  if each(false, true) { io.remove(size_path) }
  for at in 0..start {
    var changed = copy whole
    changed[at] ^= 1
    io.save(path, changed)
    expect logged_keys(folder) fails Damaged { file: path }
    expect io.read(path) == changed
  }
}

test "a missing log isn't taken for an empty one" {
  expect logged_keys(io.Folder.open_or_create("db")) fails io.Error { reason: :missing, .. }
}

test "a torn batch whose value holds a log isn't taken for damage" {
  (folder, _) = two_batches()
  var log = open(folder, third), entries = List<u8>()
  Entry { key: "e", value: io.read(path)[..] }.append_to(edit entries)
  record = io.read(size_path)
  log.add(folder, entries)
  _ = Fs.files[path].pop()
  io.save(size_path, record)
  _ = take log
  expect logged_keys(folder) == "abcd"
}

test "another log's bytes, left behind by a power cut, aren't replayed" {
  (folder, _) = two_batches()

  // They come after the opening, which was durable before the manifest named the log.
  fifth = Label { id: 5, stamp: each(none, 78) }
  io.save("db/000005.log", concat([opening_for(fifth), io.read(path)[opening_size..]]))
  expect recover(folder, fifth).entries.is_empty()
}

test "a batch whose sync failed, and that couldn't be cut off, doesn't cost later ones" {
  (folder, _) = two_batches()
  key = "k".repeat(9000)
  var log = open(folder, third), entries = List<u8>()
  Entry { key, value: none }.append_to(edit entries)
  Disk.failing_syncs = 1
  for _ in 0..each(1, 2) { Disk.truncate_and_reopen.answer_next(:failed(:other)) }
  expect log.add(folder, entries) fails io.Error { .. }
  _ = take log

  append(folder, ["e"])
  seen = logged_keys(folder)
  Disk.restart(0)
  expect logged_keys(io.Folder.open_to_edit("db")) == seen and seen.replace(key, "") == "abcde"
}

test "a batch that a full disk refuses leaves a log that can be read without room to spare" {
  (folder, _) = two_batches()
  var log = open(folder, third)
  FileControl.append.answer_next(:failed(:full))
  expect log.add(folder, [1, 0, 'e']) fails io.Error { reason: :full, .. }
  _ = take log
  expect io.list_names("db") == ["000003.log", "log-size"] and logged_keys(folder) == "abcd"
}

test "a record that's lost, old or damaged costs no write, and is made again" {
  (folder, start) = two_batches()
  match each(0..4) {
    0 => io.remove(size_path)
    1 => log_size.save(folder, 3, start)
    2 => log_size.save(folder, 1, 9000)
    else => io.save(size_path, List.filled(each(0, 19, 20, 21), u8(3)))
  }

  expect logged_keys(folder) == "abcd"
  Fs.files[path].truncate(start)
  expect logged_keys(folder) fails Damaged { file: path }
}

test "removing the record accepts a log that has lost its end" {
  (folder, start) = two_batches()
  Fs.files[path].truncate(start + 1)
  io.remove(size_path)
  append(folder, ["e"])
  expect logged_keys(folder) == "abe"
}

test "removing the record accepts a log that has lost even its opening" {
  (folder, _) = two_batches()
  kept = each(0..opening_size)
  Fs.files[path].truncate(kept)
  expect logged_keys(folder) fails Damaged { file: path }
  io.remove(size_path)
  append(folder, ["e"])
  expect logged_keys(folder) == "e"
}

test "a log can be read if there's no room for its record" with Log = FakeLog.new() {
  (folder, _) = two_batches()
  io.remove(size_path)
  Fs.free_bytes = 0
  expect logged_keys(folder) == "abcd" and Log.line.calls.size == 1
}

test "a power cut at any point in a batch isn't taken for damage" {
  (folder, _) = two_batches()
  key = "k".repeat(2000)
  Disk.garbles_torn_writes = true
  Disk.power_loss_after = each(0..12)
  var is_synced = true
  append(folder, [key]) catch _ { is_synced = false }
  Disk.restart(each(0..12))
  keys = logged_keys(io.Folder.open_to_edit("db"))
  expect keys == "abcd{key}" or (keys == "abcd" and not is_synced)
}
