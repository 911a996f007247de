// Stores that earlier releases wrote still open.
import server/scenarios { read_file_bytes, run_command }
import ../main { on_empty_machine }
import ../manifest { Settings, default_section_size }
import ../plain { PlainStore, without_padding }
import ./helpers { format_0, read_manifest, format_1, write_manifest, write_sample }

fn format_1_script() -> Text {
  var input = ""
  for n in 0..300 by 2 { input.add("put key{n.zero_pad(3)} old\n") }
  input.add("flush\n")
  for n in 0..300 by 10 { input.add("delete key{n.zero_pad(3)}\n") }
  input.add("flush\nput key002 logged\n")
  for n in 0..70 { input.add("get key{(n * 3).zero_pad(3)}\n") }
  input
}

test "a store from the first release has the same answers and stats, merged or not" with scenarios {
  var model = PlainStore.new(Settings { buffer_size: 64 << 10, allowance: 400, period: 50 })
  for n in 0..1200 by 2 { _ = model.serve_script("put key{n.zero_pad(4)} old {n}") }
  _ = model.serve_script("put key0601 {"x".repeat(9000)}\nflush")
  for n in 0..1200 by 10 { _ = model.serve_script("delete key{n.zero_pad(4)}") }
  _ = model.serve_script("flush\nput key0002 logged")
  for n in 0..70 { _ = model.serve_script("get key{(n * 7).zero_pad(4)}") }

  lookups = List.filled_by(1210, n => "get key{n.zero_pad(4)}\n").join("") + "stats\n"
  input = "stats\n{lookups}flush\nput key0003 {"new".repeat(3000)}\nflush\n{lookups}"
  on_empty_machine(() => {
    write_sample("db", format_0)
    expect without_padding(run_command("db run", input).stdout) == model.serve_script(input)
    expect read_file_bytes("db/000002.run") is none
  })
}

test "a store from before sections keeps its counts, and its files whole until they merge"
    with scenarios {
  var model = PlainStore.new(Settings { buffer_size: 64 << 10, allowance: 150, period: 50 })
  _ = model.serve_script(format_1_script())

  // A smaller size stands in for files that have more keys than the default.
  section_size = each(default_section_size, 20)
  model.set_section_size(section_size)

  lookups = List.filled_by(310, n => "get key{n.zero_pad(3)}\n").join("") + "stats\nsections\n"
  input = "stats\n{lookups}flush\n{lookups}put key003 new\nflush\n{lookups}"
  on_empty_machine(() => {
    write_sample("db", format_1)
    var saved = read_manifest()
    expect saved.settings.section_size == 65_536
    if section_size != 65_536 {
      saved.settings.section_size = section_size
      write_manifest(saved)
    }

    expect without_padding(run_command("db run", input).stdout) == model.serve_script(input)
    expect read_file_bytes("db/000002.run") is none
  })
}
