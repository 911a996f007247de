// What the tests of commands share. The store is always in the folder db.
import bytes
import server/scenarios { CommandResult, read_file_bytes, run_command, write_file }
import ../checked
import ../main { on_empty_machine }
import ../manifest

pub fn succeed(commands: [Str]) {
  for command in commands { expect run_command("db {command}") == CommandResult {} }
}

// Starts with a store that has a in a run, and b in its log.
pub fn with_small_store(scene: fn()) {
  on_empty_machine(() => {
    succeed(["init", "put a 1", "flush", "put b 2"])
    scene()
  })
}

pub const reads: List<Text> = ["db get a", "db get b", "db get c"]

// Turns commands that are separated by commas into a script.
pub fn script_of(commands: Str) -> Text { commands.replace(", ", "\n") + "\n" }

pub fn bytes_of(path: Str) -> List<u8> {
  read_file_bytes(path) else panic("the store has this file")
}

// Flips a bit of a file, and returns the bytes that it had. In a run whose first key is one letter,
// that's a bit of the first value, so only a checksum can tell.
pub fn damage(path: Str) -> List<u8> {
  whole = bytes_of(path)
  var damaged = copy whole
  damaged[3] ^= 1
  write_file(path, damaged)
  whole
}

pub fn files_in(folder: Str) -> Map<Text, List<u8>> {
  var files = scenarios.main_host().edit_disk((edit disk) => copy disk.files)
  files.retain((path, _) => path.starts_with("{folder}/"))
  expect files.has("{folder}/manifest")
  files
}

pub fn read_manifest() -> manifest.Manifest {
  sealed = bytes_of("db/manifest")
  contents = checked.unseal(sealed) else panic("the manifest is whole")
  bytes.try_decode<manifest.Manifest>(contents) else panic("the manifest can be read")
}

pub fn write_manifest(saved: manifest.Manifest) {
  write_file("db/manifest", checked.seal(bytes.encode(saved)))
}

// The first release wrote this store. It has the even keys below 1,200 and a large value in one
// run, deletions of every tenth key in another, one write in its log, and 70 counted lookups.
pub const format_0 = embed "../samples/format_0/"

// The last release without sections wrote this store, from the script in old_stores.tests.
pub const format_1 = embed "../samples/format_1/"

pub fn write_sample(folder: Str, sample: [(Str, [u8])]) {
  for (name, contents) in sample { write_file("{folder}/{name}", contents) }
}

// Leaves three keys in a run, after ten lookups that were a period each.
pub fn check_session_with_escapes() {
  succeed(["init --memory 3 --period 1 --section 2"])
  writes = "\u{feff}" + `put a\sb two\nlines` + "\r\n" + `put c back\\slash\r` + "\r\n"
  input = writes
    + script_of(`put e 5, flush, sync, get a\sb, get c, get b, get d, get d, get z`)
    + script_of("get b, get d, get e, get d1, stats")
  answers = script_of(`synced, found two\nlines, found back\\slash\r`)
    + "missing\n".repeat(6)
    + script_of("found 5, missing")
  stats = """
    filter memory: 3 of 3 bytes

    file        keys  bytes  slices  memory  misses  predicted waste  observed waste
    000002.run     3     32    3/32       3       6                1               0

    period   lookups  predicted waste  observed waste
    3              1                0               0
    4              1                0               0
    5              1                0               0
    6              1                0               0
    7              1                0               0
    8              1                0               0
    9              1                0               0
    10             1                0               0
    current        0                0               0
    total         10                1               0

    """
  expect run_command("db run", input) == CommandResult { stdout: answers + stats }
}
