import random
import ./script { Request }

data Parsed { requests: List<Request> = [], line_count: Size = 0, mistake: Mistake? = none }

fn parse_each_line(input: [u8]) -> Parsed {
  var parsed = Parsed {}
  for written in input.split_inclusive('\n') {
    parsed.line_count += 1
    line = written.strip_suffix("\r\n")
      else written.strip_suffix("\n")
      else return Parsed { ..parsed, mistake: :no_line_end }

    if line.is_empty() { continue }
    parsed.requests.push(script.parse(line) catch mistake { return Parsed { ..parsed, mistake } })
  }

  parsed
}

fn request_for(write: Write, text: [u8]) -> Request {
  key = copy write.key.of(text)
  if write.value is some(value) { :put(key, copy value.of(text)) } else { :delete(key) }
}

// The padding holds what an earlier read left there.
fn parse_as_chunk(input: [u8]) -> Parsed {
  var chunk = Chunk.new()
  chunk.parse(concat(["\r", input, " et a\n".repeat(padding)]), Span {
    start: 1,
    end: 1 + input.size,
  })

  var requests = List<Request>()
  for pause in 0..=chunk.pauses.size {
    batch = chunk.batch_before(pause)
    for index in 0..=batch.keys.size {
      for write in batch.writes.filter(
        write => write.lookups_before == batch.first_lookup + index
      ) {
        requests.push(request_for(write, batch.text))
      }

      if batch.keys.get(index) is some(key) { requests.push(:get(copy key.of(batch.text))) }
    }

    match chunk.pauses.get(pause)?.command {
      some(:put_new(key, value)) => {
        requests.push(:put_new(copy key.of(batch.text), copy value.of(batch.text)))
      }
      some(:sync) => requests.push(:sync)
      some(:flush) => requests.push(:flush)
      some(:stats) => requests.push(:stats)
      some(:sections) => requests.push(:sections)
      none => {}
    }
  }

  Parsed { requests, line_count: chunk.line_count, mistake: chunk.mistake }
}

const commands: List<Text> = [
  "get ", "get ", "put k ", "put ", "put-new ", "delete ", "sync", "flush", "stats", "sections", "",
]

const oddities: List<Text> = [" ", "\r", "\t", `\s`, `\\`, `\n`, `\`, "é"]

test "a chunk has the requests that its lines do" (seed: u32, line_count: u8) {
  var rng = random.new(seed), input = ""
  for _ in 0..Int(line_count) % 20 {
    command = commands[rng.below(commands.size)]
    input.add(command)
    for piece in 0..(if command.ends_with(" ") { 2 } else { 0 }) {
      if piece == 1 and command is "put " | "put-new " { input.add(" ") }
      input.add("x".repeat(rng.below(3) * rng.below(70)))
      if rng.below(6) == 0 { input.add(oddities[rng.below(oddities.size)]) }
    }

    input.add(if rng.below(4) == 0 { "\r\n" } else { "\n" })
  }

  cut_short = input.bytes.first_items(max(input.size - rng.below(5), 0))
  expect parse_as_chunk(cut_short) == parse_each_line(cut_short)
}

test "any bytes are parsed as their lines are" (tail: List<u8>, command: u8) {
  input = concat([commands[Int(command) % commands.size], tail, "\n", tail])
  expect parse_as_chunk(input) == parse_each_line(input)
}
