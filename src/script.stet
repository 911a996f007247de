// The lines that `run` reads, one command in each.
//
// A key ends at a space, and a value at the end of the line. So that either can hold any bytes,
// \s stands for a space, \n for a line feed, \r for a carriage return and \\ for a backslash.
must not panic

pub type Request =
  | put(key: List<u8>, value: List<u8>)
  | put_new(key: List<u8>, value: List<u8>)
  | get(key: List<u8>)
  | delete(key: List<u8>)
  | sync
  | flush
  | stats
  | sections

pub table Mistake | message: LogLine {
  unknown_command | "expected put KEY VALUE, put-new KEY VALUE, get KEY, delete KEY, sync, flush, stats or sections"
  space_in_key    | "a space in a key has to be written as \\s"
  unknown_escape  | "a backslash has to be followed by s, n, r or another backslash"
  no_line_end     | "its line end is missing"
}

pub fn parse(line: [u8]) -> Request {
  claim terminates

  // What a line holds is never longer than the line.
  claim if succeeds {
    match result {
      :get(key) | :delete(key) => key.size <= line.size
      :put(key, value) | :put_new(key, value) => key.size + value.size <= line.size
      else => true
    }
  }

  (word, rest) = line.cut(' ')
  match (word.utf8() else "", rest) {
    ("get", some(key)) => :get(parse_key(key))
    ("delete", some(key)) => :delete(parse_key(key))
    ("put" | "put-new", some(operands)) => {
      (written_key, some(written_value)) = operands.cut(' ') else fail Mistake.unknown_command
      (key, value) = (parse_key(written_key), unescape(written_value))
      if word == "put".bytes { :put(key, value) } else { :put_new(key, value) }
    }
    ("sync", none) => :sync
    ("flush", none) => :flush
    ("stats", none) => :stats
    ("sections", none) => :sections
    else => fail Mistake.unknown_command
  }
}

fn parse_key(written: [u8]) -> List<u8> {
  if written.has(' ') { fail Mistake.space_in_key }
  unescape(written)
}

fn unescape(written: [u8]) -> List<u8> {
  claim if succeeds { result.size <= written.size }

  var plain = List<u8>(), rest = written
  loop {
    (before, after) = rest.cut('\\')
    plain.extend(before)
    escaped = after else return plain
    code = escaped.first() else fail Mistake.unknown_escape
    plain.push(match code {
      's' => ' '
      'n' => '\n'
      'r' => '\r'
      '\\' => '\\'
      else => fail Mistake.unknown_escape
    })

    rest = escaped[1..]
  }
}

const escaped_in_answers = ascii_set("\\\n\r")
const escaped_in_keys = ascii_set("\\\n\r ")

// Adds the line that answers a `get`. Spaces in a value need no escape.
pub inline fn add_answer(edit output: List<u8>, found: [u8]?) {
  if found is some(value) { add_found(edit output, value) } else { output.extend("missing\n") }
}

fn add_found(edit output: List<u8>, value: [u8]) {
  output.extend("found ")
  add_escaped(edit output, value, escaped_in_answers)
  output.push('\n')
}

// Adds the line that answers a `put-new`.
pub fn add_put_new_answer(edit output: List<u8>, is_stored: Bool) {
  output.extend(if is_stored { "stored\n" } else { "exists\n" })
}

// Adds a key as a line of a script has it.
pub fn add_key(edit output: List<u8>, key: [u8]) { add_escaped(edit output, key, escaped_in_keys) }

inline fn add_escaped(edit output: List<u8>, plain: [u8], escaped: AsciiSet) {
  var rest = plain
  while rest.find_in(escaped) is some(at) {
    output.extend(rest[..at])
    output.push('\\')
    output.push(match rest[at] {
      ' ' => 's'
      '\n' => 'n'
      '\r' => 'r'
      else => '\\'
    })

    rest = rest[at + 1..]
  }

  output.extend(rest)
}

expect parse(`put a\sb two words\n`) == :put(copy "a b".bytes, copy "two words\n".bytes)
expect parse("put a ") == :put(['a'], [])
expect parse("put a") fails :unknown_command
expect parse(`put-new a\sb two words\n`) == :put_new(copy "a b".bytes, copy "two words\n".bytes)
expect parse("put-new a ") == :put_new(['a'], [])
expect parse("put-new a") fails :unknown_command
expect parse("sync now") fails :unknown_command
expect parse("get a b") fails :space_in_key
expect parse(`get a\`) fails :unknown_escape
expect parse(`get a\t`) fails :unknown_escape

test "an answer is one line, from which the value can be read back" (picks: List<u8>) {
  value = picks.map(pick => "\\\n\r snra".bytes[Int(pick) % 8])
  var answer = List<u8>()
  add_answer(edit answer, value[..])
  line = answer.strip_suffix("\n")?.strip_prefix("found ") else panic("it was found")
  expect not line.has('\n') and not line.has('\r')
  expect unescape(line) == value
}

test "a key that's printed is on one line, and a script reads it back" (picks: List<u8>) {
  key = picks.map(pick => if pick < 128 { "\\\n\r snra".bytes[Int(pick) % 8] } else { pick })
  var line = copy "get ".bytes
  add_key(edit line, key)
  expect not line.has('\n') and not line.has('\r') and parse(line) == :get(key)
}
