// Which files are merged, and when.
import random
import server/scenarios { CommandResult, read_file_bytes, run_command, write_file }
import ../main { on_empty_machine }
import ../manifest { Settings }
import ../plain { without_padding }
import ./generated { check_against_plain }
import ./helpers { damage, succeed }

// Returns the `bytes` of each file, oldest first.
fn file_sizes() -> List<Text> {
  rows = without_padding(run_command("db stats").stdout).lines().filter(row => row.contains(".run"))
  rows.map(row => "{row.words().get(2) else panic("a file has a size")}")
}

test "tiny files are merged with each other, and not with a large one" with scenarios {
  on_empty_machine(() => {
    succeed(["init --buffer 8K"])
    input = "put a {"x".repeat(4092)}\nflush\nput b 1\nflush\nput c 2\nflush\nput d 3\nflush\n"
    expect run_command("db run", input) == CommandResult {}
    expect file_sizes() == ["4096", "4", "4", "4"]

    expect run_command("db run", "delete a\nflush\nget a\nget b\n").stdout == "missing\nfound 1\n"
    expect file_sizes() == ["4096", "15"]

    // This file is one byte short of the first one's tier.
    more = "put e {"y".repeat(4091)}\nflush\nput f 4\nflush\nput b 5\nflush\nget a\nget b\n"
    expect run_command("db run", more).stdout == "missing\nfound 5\n"
    expect file_sizes() == ["4096", "4114"]
    expect read_file_bytes("db/000002.run") is not none
  })
}

test "files of any size merge as the plain model's do" (seed: u32) with scenarios {
  var rng = random.new(seed), input = ""
  buffer_size = [8190, 32_766, 33_333][rng.below(3)] + rng.below(4)
  for key in 10..22 {
    // A file's size is tiny, or within a byte of where a tier may end.
    near = [2 * buffer_size, buffer_size / 2, buffer_size / 8, buffer_size / 32, 200][rng.below(5)]
    size = near - 1 + rng.below(3)
    input.add("put {key} {"v".repeat(size - if size < 16_388 { 5 } else { 6 })}\nflush\nstats\n")
  }

  check_against_plain(Settings { buffer_size, allowance: 20, period: 10 }, [input])
}

test "a merge that failed is made later, behind a newer run" with scenarios {
  on_empty_machine(() => {
    // A long value makes a run of the second tier.
    succeed(["init --buffer 4", "put a longer", "put b longer", "put c longer"])
    whole = damage("db/000002.run")
    expect run_command("db put d longer").exit_code == 3
    expect run_command("db put b 2").exit_code == 3

    write_file("db/000002.run", whole)
    succeed(["put e 1"])
    expect read_file_bytes("db/000002.run") is none
    expect run_command("db run", "get a\nget b\nget d\nget e\n").stdout
      == "found longer\nfound 2\nfound longer\nfound 1\n"
  })
}
