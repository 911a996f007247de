// Parses many lines of a script at once, and leaves their keys and values where they were read.
//
// It only knows a put, get or delete with no escapes. Every other line goes to `script.parse`.
import masks
import ./batch { Batch, Write }
import ./entry { Span }
import ./script { Mistake }

// The parser looks at this many bytes at a time, so the text has to go on for as many more.
pub const padding = 128

pub type Command = sync | flush | stats

// A command that comes after this many of a chunk's lookups and writes.
pub data Pause { lookups: Size, writes: Size, command: Command }

// `line_count` includes the line that has the mistake, which is the last that was parsed.
pub data Chunk {
  text: List<u8>,
  keys: List<Span> = [],
  writes: List<Write> = [],
  pauses: List<Pause> = [],
  line_count: Size = 0,
  mistake: Mistake? = none,
}

// Returns the lookups and writes that come before this pause and after the one before it. The
// number of pauses stands for the end of the chunk.
pub fn Chunk.batch_before(self, pause: Size) -> Batch {
  (from, to) = (@pauses.get(pause - 1), @pauses.get(pause))
  first_lookup = from?.lookups else 0
  Batch {
    text: @text,
    first_lookup,
    keys: @keys[first_lookup..(to?.lookups else @keys.size)],
    writes: @writes[(from?.writes else 0)..(to?.writes else @writes.size)],
  }
}

// Parses the lines in a span of the text. Only at the end of the input may the last have no ending.
pub fn Chunk.parse(edit self, lines: Span) {
  require lines.end + padding <= @text.size

  whole_lines_end = if lines.of(@text).find_last('\n') is some(at) {
    lines.start + at + 1
  } else {
    lines.start
  }

  var at = lines.start
  while at < lines.end and @mistake is none {
    plain_before = @keys.size + @writes.size
    at = parse_plain_lines(
      @text,
      Span { start: at, end: whole_lines_end },
      edit @keys,
      edit @writes,
    )
    @line_count += @keys.size + @writes.size - plain_before
    if at < lines.end { at = @parse_any_line(Span { start: at, end: lines.end }) }
  }
}

// Has a bit for each of the 64 bytes from `start` on that's a line feed, a backslash or `stop`.
inline fn stops(text: [u8], start: Size, stop: u8) -> u64 {
  window = text[start..start + 64]
  masks.bitmask_x64(k => (window[k] == '\n') | (window[k] == '\\') | (window[k] == stop))
}

// Returns the first place from `start` on with a line feed, a backslash or a space.
inline fn key_end(text: [u8], start: Size) -> Size {
  var at = start
  loop {
    found = stops(text, at, ' ')
    if found != 0 { return at + found.trailing_zeros() }
    at += 64
  }
}

// The same, but past spaces. Most lines take one step, so the loop's branch is easy to predict.
inline fn line_end(text: [u8], start: Size) -> Size {
  var at = start
  loop {
    (near, far) = (stops(text, at, '\n'), stops(text, at + 64, '\n'))
    if near | far != 0 {
      return at + near.trailing_zeros() + Int(near == 0) * far.trailing_zeros()
    }

    at += 128
  }
}

inline fn without_return(text: [u8], start: Size, line_feed: Size) -> Span {
  Span { start, end: if text[line_feed - 1] == '\r' { line_feed - 1 } else { line_feed } }
}

// Returns where the first line that it doesn't know starts, or else the end of the lines.
simd fn parse_plain_lines(
  text: [u8],
  lines: Span,
  edit keys: List<Span>,
  edit writes: List<Write>,
) -> Size {
  var at = lines.start
  while at < lines.end {
    for ahead in [512, 576] { text.prefetch(at + ahead) }
    line = text[at..at + 8]
    if line.starts_with("get ") {
      end = key_end(text, at + 4)
      if text[end] != '\n' { break }
      keys.push(without_return(text, at + 4, end))
      at = end + 1
    } else if line.starts_with("put ") {
      key = Span { start: at + 4, end: key_end(text, at + 4) }
      if text[key.end] != ' ' { break }
      end = line_end(text, key.start)
      if text[end] != '\n' { break }
      writes.push(Write {
        lookups_before: keys.size,
        key,
        value: without_return(text, key.end + 1, end),
      })

      at = end + 1
    } else if line.starts_with("delete ") {
      end = key_end(text, at + 7)
      if text[end] != '\n' { break }
      writes.push(Write {
        lookups_before: keys.size,
        key: without_return(text, at + 7, end),
        value: none,
      })

      at = end + 1
    } else {
      break
    }
  }

  at
}

// Parses the first of these lines, and returns where the next starts.
fn Chunk.parse_any_line(edit self, lines: Span) -> Size {
  (written, rest) = lines.of(@text).cut('\n')
  line = if rest is none { written } else { written.strip_suffix("\r") else written }
  next = lines.end - (rest?.size else 0)
  @line_count += 1
  if line.is_empty() { return next }

  request = script.parse(line) catch mistake {
    @mistake = mistake
    return next
  }

  lookups_before = @keys.size
  match request {
    :get(key) => @keys.push(@overwrite(lines.start, key))
    :delete(key) =>
      @writes.push(Write { lookups_before, key: @overwrite(lines.start, key), value: none })
    :put(key, value) => {
      span = @overwrite(lines.start, key)
      @writes.push(Write { lookups_before, key: span, value: @overwrite(span.end, value) })
    }
    :sync => @pause(:sync)
    :flush => @pause(:flush)
    :stats => @pause(:stats)
  }

  next
}

// A key and a value are no longer than the line that they were written in, so they take its place.
fn Chunk.overwrite(edit self, start: Size, plain: [u8]) -> Span {
  @text[start..start + plain.size].copy_from(plain)
  Span { start, end: start + plain.size }
}

fn Chunk.pause(edit self, command: Command) {
  @pauses.push(Pause { lookups: @keys.size, writes: @writes.size, command })
}
