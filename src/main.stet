// The command that drives a store. It exits with 1 if `get` finds nothing or `put-new` finds a
// value, with 2 if it refuses what was asked, and with 3 if a file is damaged or can't be read or
// written.
import cli
import io
import settings
import system
import ./checked { Damaged }
import ./manifest { Positive, Settings, default_section_size }
import ./session { BadLine }
import ./sorted_file { SectionSize }
import ./store { Refusal, Store }

// Keeps keys and values in the folder DIR.
data Options { folder: cli.File, command: Command }

type Command =
  | init(Init)                       // make a store in a new or empty folder
  | put(key: Text, value: Text)      // store a value
  | put_new(key: Text, value: Text)  // store a value, or exit with 1 if the key has one
  | get(key: Text)                   // print a value, or exit with 1 if there's none
  | delete(key: Text)                // remove a key
  | flush                            // write the buffered writes to a sorted file
  | stats                            // show filter memory, and predicted and observed wasted reads
  | sections                         // list each section of each file, with its slices and counts
  | run                              // do the commands on standard input, one on each line
  | set_memory(size: Amount)         // change the allowance for loaded filter slices

data Init {
  memory: Amount = Amount { bytes: 1 << 20 },   // the allowance for loaded filter slices
  period: Positive = 10_000,                    // reassign memory after every N lookups
  buffer: Amount = Amount { bytes: 4 << 20 },   // how much to write before starting a sorted file
  section: SectionSize = default_section_size,  // the most keys that share a filter
} where buffer.bytes > 0, "--buffer has to be at least 1"

data Amount { bytes: Size }

Amount is Shown, FromText {
  misfit = "must be a number of bytes, such as 4096, 64K or 2M"

  fn text(self) -> Text { "{@bytes}" }

  fn read(text: Str) -> Amount? {
    Amount { bytes: try Size.of(try settings.SizeBase.binary.parse_size(text)) }
  }
}

Options is cli.Cli { folder as "DIR", command as "COMMAND" }

Init is cli.Cli {
  memory as "--memory SIZE",
  period as "--period N",
  buffer as "--buffer SIZE",
  section as "--section N"
}

fn Init.settings(self) -> Settings {
  Settings {
    buffer_size: @buffer.bytes,
    allowance: @memory.bytes,
    period: @period,
    section_size: @section,
  }
}

fn typed_bytes(argument: Str) -> List<u8> { system.raw_name_bytes(argument) }

fn do_command(path: Path, command: Command) -> u8 {
  // The path may come to name another store, so it's only followed once, to the one that's locked.
  claim command is :init(_) or io.Folder.open_to_edit.calls.size <= 1

  match command {
    :init(init) => store.create(path, init.settings())
    :put(key, value) => {
      store.with_store(path, (edit db) => db.put(typed_bytes(key), typed_bytes(value)))
    }
    :put_new(key, value) => {
      var is_stored = false
      store.with_store(path, (edit db) => {
        is_stored = db.put_new(typed_bytes(key), typed_bytes(value))
      })

      if not is_stored { return 1 }
    }
    :get(key) => {
      var found: List<u8>? = none
      store.with_store(path, (edit db) => { found = db.get(typed_bytes(key)) })
      value = found else return 1
      io.write_stdout(concat([value, "\n"]))
    }
    :delete(key) => store.with_store(path, (edit db) => db.delete(typed_bytes(key)))
    :flush => store.with_store(path, (edit db) => db.flush())
    :set_memory(size) => store.with_store(path, (edit db) => db.set_allowance(size.bytes))
    :stats => {
      var stats = ""
      store.with_store(path, (edit db) => { stats = db.stats() })
      io.write_stdout(stats)
    }
    :sections => {
      var lines = List<u8>()
      store.with_store(path, (edit db) => { lines = db.sections() })
      io.write_stdout(lines)
    }
    :run => {
      var bad_line: BadLine? = none
      store.with_store(path, (edit db) => { bad_line = session.serve_script(edit db) })
      if bad_line is some(bad) { fail bad }
    }
  }

  0
}

// After a command that takes a key, `-h` may be meant as data, and a script would take the help for
// a success. `DIR help put` asks about the same command, but doesn't have it next after DIR.
fn is_help_in_place_of_data(e: cli.Error) -> Bool {
  e.reason is :help
    and e.command is "put" | "put-new" | "get" | "delete"
    and Env.args()[1] == e.command
}

fn main() -> u8 {
  options = cli.read<Options>("tiered", prints_help: false) catch e {
    if not is_help_in_place_of_data(e) { return cli.report(e) }
    return io.report(2, "tiered: for a key or a value such as -h or --help, write -- first")
  }

  do_command(options.folder.path(), options.command) catch failure {
    match failure {
      Refusal(refusal) => io.report(2, "tiered: {refusal.message}")
      BadLine(bad) => io.report(2, "tiered: line {bad.number}: {bad.mistake.message}")
      Damaged(damaged) => io.report(3, "tiered: {damaged}")
      io.Error(e) => io.report(3, "tiered: {e}")
    }
  }
}
