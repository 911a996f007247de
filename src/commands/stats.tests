// What `stats` and `sections` print, and where the memory goes.
import server/scenarios { CommandResult, run_command }
import ../main { on_empty_machine }
import ./helpers { files_in, script_of, succeed }

// Starts with one file in three sections, no memory, and one period of lookups.
fn with_three_sections(scene: fn()) {
  on_empty_machine(() => {
    succeed(["init --section 6 --memory 0 --period 10"])
    input = script_of("put z 0, put x 1, put v 2, put t 3, put r 4, put p 5, put n 6, put l 7")
      + script_of(`put j 8, put h 9, put f 10, put d 11, put b 12, put y\s1 13, sections, flush`)
      + script_of(`get a, get m, get n, get o, get q, get s, get u, get w, get y, get y\s2`)
    expect run_command("db run", input)
      == CommandResult { stdout: "end\nmissing\nmissing\nfound 6\n" + "missing\n".repeat(7) }
    scene()
  })
}

// Writes 20 keys that begin with the tenant.
fn puts_for(tenant: Str) -> Text {
  List.filled_by(20, n => "put {tenant}{n.zero_pad(2)} x\n").join("")
}

// Asks for 100 absent keys among the tenant's, and returns what `sections` then prints.
fn sections_after_turn(tenant: Str) -> Text {
  lookups = List.filled_by(100, n => "get {tenant}{(n % 19).zero_pad(2)}-{n}\n").join("")
  expect run_command("db run", lookups) == CommandResult { stdout: "missing\n".repeat(100) }
  run_command("db sections").stdout
}

test "stats shows a prediction that was wrong, and the better one that followed" with scenarios {
  on_empty_machine(() => {
    succeed(["init --memory 0 --period 3", "put a 1", "put c 1", "flush"])

    // A new file is expected to miss every time, but two of the first three lookups find their key.
    // With the imagined miss, that makes the next forecast 2 in 4.
    for key in ["a", "b", "c", "b", "b"] { _ = run_command("db get {key}") }
    expect run_command("db stats").stdout == """
      filter memory: 0 of 0 bytes

      file        keys  bytes  slices  memory  misses  predicted waste  observed waste
      000002.run     2      8    0/16       0       3                4               3

      period   lookups  predicted waste  observed waste
      1              3                3               1
      current        2                1               2
      total          5                4               3

      """
  })
}

test "stats shows the loaded slices" with scenarios {
  on_empty_machine(() => {
    succeed(["init --memory 5", "put a 1", "flush"])
    lines = run_command("db stats").stdout.lines().map(line => line.words().list().join(" "))
    expect lines[0] == "filter memory: 5 of 5 bytes"
    expect lines[3] == "000002.run 1 4 5/16 5 0 0 0"
  })
}

test "sections shows each one's counts, and stats adds them before it rounds" with scenarios {
  with_three_sections(() => {
    expect run_command("db run", "sections\nstats\n").stdout == """
      000002.run 6 0 0 1 4 1 b
      000002.run 6 0 0 6 4 6 n
      000002.run 2 0 0 1 1 1 y\\s1
      end
      filter memory: 0 of 0 bytes

      file        keys  bytes  slices  memory  misses  predicted waste  observed waste
      000002.run    14     62    0/48       0       8               10               8

      period   lookups  predicted waste  observed waste
      1             10               10               8
      current        0                0               0
      total         10               10               8

      """
  })
}

test "a little memory goes to the sections where it saves the most, and sections changes no file"
    with scenarios {
  with_three_sections(() => {
    succeed(["set-memory 3"])
    before = files_in("db")
    expect run_command("db sections").stdout == """
      000002.run 6 0 0 1 4 1 b
      000002.run 6 1 2 6 4 6 n
      000002.run 2 1 1 1 1 1 y\\s1
      end

      """
    expect files_in("db") == before
  })
}

test "deletions count as a section's keys, and a merged file is cut afresh" with scenarios {
  with_three_sections(() => {
    succeed(["set-memory 1K"])
    input = script_of("delete b, delete c, delete d, delete e, delete g, delete i, delete k, flush")
      + script_of(`sections, put a\\ new, flush, delete z, flush, sections, stats`)
      + script_of(`get n, get p, get b, get y\s1`)
    expect run_command("db run", input).stdout == """
      000002.run 6 16 32 1 4 1 b
      000002.run 6 16 32 6 4 6 n
      000002.run 2 16 16 1 1 1 y\\s1
      000004.run 6 16 32 0 0 0 b
      000004.run 1 16 16 0 0 0 k
      end
      000010.run 6 16 32 0 0 0 a\\\\
      000010.run 6 16 32 0 0 0 p
      end
      filter memory: 64 of 1,024 bytes

      file        keys  bytes  slices  memory  misses  predicted waste  observed waste
      000010.run    12     55   32/32      64       0                0               0

      period   lookups  predicted waste  observed waste
      1             10               10               8
      current        0                0               0
      total         10               10               8
      found 6
      found 5
      missing
      found 13

      """

    refused = run_command("db run", script_of(`get a\\, sections all, get n`))
    expect refused.exit_code == 2 and refused.stdout == "found new\n"
    expect refused.stderr.starts_with("tiered: line 2: ")
    expect run_command("db sections all").exit_code == 2
  })
}

test "the numbers in sections, and the slices in stats, have no commas" with scenarios {
  on_empty_machine(() => {
    succeed(["init --section 1"])
    writes = List.filled_by(70, n => "put k{n} v\n").join("")
    output =
      run_command("db run", "{writes}flush\n{"get k0-\n".repeat(1000)}stats\nsections\n").stdout
    expect output.contains(" 1120/1120 ") and output.contains("\n000002.run 1 16 16 1000 0 0 k0\n")
  })
}

test "a quiet section keeps slices for its turn, and its predictions are its own" with scenarios {
  on_empty_machine(() => {
    succeed(["init --memory 48 --period 100 --section 20"])
    writes = puts_for("a") + puts_for("b") + puts_for("c") + "flush\n"
    expect run_command("db run", writes) == CommandResult {}
    expect sections_after_turn("b") == """
      000002.run 20 4 16 0 2 0 a00
      000002.run 20 5 20 100 1 2 b00
      000002.run 20 3 12 0 1 0 c00
      end

      """
    expect sections_after_turn("a") == """
      000002.run 20 5 20 100 2 6 a00
      000002.run 20 4 16 100 3 2 b00
      000002.run 20 3 12 0 1 0 c00
      end

      """
    expect run_command("db run", "get a07\nget c19\n").stdout == "found x\nfound x\n"

    succeed(["set-memory 12"])
    expect run_command("db sections").stdout == """
      000002.run 20 2 8 100 2 6 a00
      000002.run 20 1 4 100 3 2 b00
      000002.run 20 0 0 0 1 0 c00
      end

      """
  })
}

test "a whole file that's quiet loses its slices" with scenarios {
  on_empty_machine(() => {
    succeed(["init --memory 32 --period 100 --section 20"])
    writes = puts_for("a") + "flush\n" + puts_for("b") + "flush\n"
    expect run_command("db run", writes) == CommandResult {}
    expect sections_after_turn("b") == """
      000002.run 20 1 4 0 6 0 a00
      000004.run 20 7 28 100 4 2 b00
      end

      """
  })
}
