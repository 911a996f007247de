// Parses many lines of a script at once, and leaves their keys and values where they were read.
//
// It only knows a put, get or delete with no escapes. Every other line goes to `script.parse`.
import masks
import ./batch { Batch, Write }
import ./entry { Span }
import ./script { Mistake }

// The parser looks at this many bytes at a time, so the text has to go on for as many more.
pub const padding = 128

// A `put-new` is neither a lookup nor a write of a batch, since its write waits on its answer.
pub type Command = put_new(key: Span, value: Span) | sync | flush | stats | sections

// A command that comes after this many of a chunk's lookups and writes.
pub data Pause { lookups: Size, writes: Size, command: Command }

// `line_count` includes the line that has the mistake, which is the last that was parsed.
pub type Chunk {
  text: List<u8> = [],
  pub readonly keys: List<Span> = [],
  writes: List<Write> = [],
  pub readonly pauses: List<Pause> = [],
  pub readonly line_count: Size = 0,
  pub readonly mistake: Mistake? = none,
}
  claim are_within(@keys, @writes, @text.size)
  claim are_in_order(@pauses, @keys.size, @writes.size)

spec fn is_within(span: Span, size: Int) -> Bool { span.start <= span.end <= size }

spec fn are_within(keys: [Span], writes: [Write], size: Int) -> Bool {
  (every key in keys { is_within(key, size) }) and every write in writes {
    is_within(write.key, size) and if write.value is some(value) { is_within(value, size) }
  }
}

spec fn are_in_order(pauses: [Pause], lookups: Int, writes: Int) -> Bool {
  every later, pause in pauses {
    pause.lookups <= lookups and pause.writes <= writes and every earlier in 0..later {
      pauses[earlier].lookups <= pause.lookups and pauses[earlier].writes <= pause.writes
    }
  }
}

pub fn Chunk.new() -> Chunk { Chunk {} }

// Empties the chunk, and returns its text so that the memory can be used again.
pub fn Chunk.take_text(edit self) -> List<u8> {
  @keys.clear()
  @writes.clear()
  @pauses.clear()
  @text.take()
}

// Returns the lookups and writes that come before this pause and after the one before it. The
// number of pauses stands for the end of the chunk.
pub fn Chunk.batch_before(self, pause: Size) -> Batch {
  proved require pause <= @pauses.size
  claim never panics

  (from, to) = (@pauses.get(pause - 1), @pauses.get(pause))
  first_lookup = from?.lookups else 0
  Batch {
    text: @text,
    first_lookup,
    keys: @keys[first_lookup..(to?.lookups else @keys.size)],
    writes: @writes[(from?.writes else 0)..(to?.writes else @writes.size)],
  }
}

// Replaces the chunk with the lines in a span of `text`. If the last has no line feed, the input
// has ended in the middle of it.
pub fn Chunk.parse(edit self, take text: List<u8>, lines: Span) {
  proved require lines.start <= lines.end and lines.end + padding <= text.size
  claim never panics
  claim terminates

  // Lines that don't end with a line feed are never taken for a whole script.
  claim if lines.start < lines.end and (old text)[lines.end - 1] != '\n' { @mistake is not none }

  _ = @take_text()
  (@text, @line_count, @mistake) = (text, 0, none)
  whole_lines_end = if lines.of(@text).find_last('\n') is some(at) {
    lines.start + at + 1
  } else {
    lines.start
  }

  var at = lines.start
  while at < lines.end and @mistake is none {
    invariant @line_count <= at <= lines.end

    // The quick parser's scans stop at this line feed at the latest.
    invariant at >= whole_lines_end or @text[whole_lines_end - 1] == '\n'
    invariant @mistake is not none or at <= whole_lines_end
    invariant every later in max(at, whole_lines_end)..lines.end { @text[later] != '\n' }
    decreases lines.end - at

    plain_before = @keys.size + @writes.size
    at = parse_plain_lines(
      @text,
      Span { start: at, end: whole_lines_end },
      edit @keys,
      edit @writes,
    )
    @line_count += @keys.size + @writes.size - plain_before
    if at < lines.end { at = @parse_any_line(Span { start: at, end: lines.end }) }
  }
}

spec fn is_stop(byte: u8, stop: u8) -> Bool { byte == '\n' or byte == '\\' or byte == stop }

spec fn is_first_stop(text: [u8], start: Int, stop: u8, at: Int) -> Bool {
  0 <= start <= at < text.size
    and is_stop(text[at], stop)
    and every before in start..at { not is_stop(text[before], stop) }
}

// There's a line feed at or after `start`, and then the padding.
spec fn has_line_feed(text: [u8], start: Size) -> Bool {
  any at in start..text.size - padding { text[at] == '\n' }
}

// Has a bit for each of the 64 bytes from `start` on that's a line feed, a backslash or `stop`.
inline fn stops(text: [u8], start: Size, stop: u8) -> u64 {
  claim every k in 0..64 { ((result >> k) & 1 == 1) == is_stop(text[start + k], stop) }

  window = text[start..start + 64]
  masks.bitmask_x64(k => (window[k] == '\n') | (window[k] == '\\') | (window[k] == stop))
}

// Returns the first place from `start` on with a line feed, a backslash or a space.
inline fn key_end(text: [u8], start: Size) -> Size {
  proved require has_line_feed(text, start)
  claim never panics
  claim terminates
  claim is_first_stop(text, start, ' ', result)

  var at = start
  loop {
    decreases text.size - at

    found = stops(text, at, ' ')
    if found != 0 { return at + found.trailing_zeros() }
    at += 64
  }
}

// The same, but past spaces. Most lines take one step, so the loop's branch is easy to predict.
inline fn line_end(text: [u8], start: Size) -> Size {
  proved require has_line_feed(text, start)
  claim never panics
  claim terminates
  claim is_first_stop(text, start, '\n', result)

  var at = start
  loop {
    invariant start <= at
      and has_line_feed(text, at)
      and every before in start..at { not is_stop(text[before], '\n') }
    decreases text.size - at

    (near, far) = (stops(text, at, '\n'), stops(text, at + 64, '\n'))
    if near | far != 0 {
      return at + near.trailing_zeros() + Int(near == 0) * far.trailing_zeros()
    }

    at += 128
  }
}

inline fn without_return(text: [u8], start: Size, line_feed: Size) -> Span {
  Span { start, end: if text[line_feed - 1] == '\r' { line_feed - 1 } else { line_feed } }
}

// Returns where the first line that it doesn't know starts, or else the end of the lines.
simd fn parse_plain_lines(
  text: [u8],
  lines: Span,
  edit keys: List<Span>,
  edit writes: List<Write>,
) -> Size {
  proved require lines.start >= lines.end
    or (lines.end + padding <= text.size and text[lines.end - 1] == '\n')
  proved require are_within(keys, writes, text.size)
  claim never panics
  claim terminates
  claim lines.start <= result <= max(lines.start, lines.end)
  claim are_within(keys, writes, text.size)
  claim keys.size >= old keys.size and writes.size >= old writes.size
  claim keys.size + writes.size <= old keys.size + old writes.size + result - lines.start

  var at = lines.start
  while at < lines.end {
    for ahead in [512, 576] { text.prefetch(at + ahead) }
    line = text[at..at + 8]
    if line.starts_with("get ") {
      end = key_end(text, at + 4)
      if text[end] != '\n' { break }
      keys.push(without_return(text, at + 4, end))
      at = end + 1
    } else if line.starts_with("put ") {
      key = Span { start: at + 4, end: key_end(text, at + 4) }
      if text[key.end] != ' ' { break }
      end = line_end(text, key.start)
      if text[end] != '\n' { break }
      writes.push(Write {
        lookups_before: keys.size,
        key,
        value: without_return(text, key.end + 1, end),
      })

      at = end + 1
    } else if line.starts_with("delete ") {
      end = key_end(text, at + 7)
      if text[end] != '\n' { break }
      writes.push(Write {
        lookups_before: keys.size,
        key: without_return(text, at + 7, end),
        value: none,
      })

      at = end + 1
    } else {
      break
    }
  }

  at
}

// Parses the first of these lines, and returns where the next starts.
fn Chunk.parse_any_line(edit self, lines: Span) -> Size {
  proved require @line_count <= lines.start < lines.end <= @text.size
  claim never panics
  claim terminates
  claim lines.start < result <= lines.end and @line_count == old @line_count + 1

  // Bytes that have no line feed after them are a mistake, and ask for nothing.
  claim if not lines.bytes(old @text).has('\n') {
    @mistake is not none
      and @keys == old @keys
      and @writes == old @writes
      and @pauses == old @pauses
  }

  claim @mistake is not none or (old @text)[result - 1] == '\n'

  // The later lines are left as they were.
  claim @text.size == old @text.size
    and every at in result..@text.size { @text[at] == (old @text)[at] }

  (written, rest) = lines.of(@text).cut('\n')
  @line_count += 1
  later = rest else {
    @mistake = :no_line_end
    return lines.end
  }

  line = written.strip_suffix("\r") else written
  next = lines.end - later.size
  if line.is_empty() { return next }

  request = script.parse(line) catch mistake {
    @mistake = mistake
    return next
  }

  lookups_before = @keys.size
  match request {
    :get(key) => @keys.push(@overwrite(lines.start, key))
    :delete(key) =>
      @writes.push(Write { lookups_before, key: @overwrite(lines.start, key), value: none })
    :put(key, value) => {
      span = @overwrite(lines.start, key)
      @writes.push(Write { lookups_before, key: span, value: @overwrite(span.end, value) })
    }
    :put_new(key, value) => {
      span = @overwrite(lines.start, key)
      @pause(:put_new(span, @overwrite(span.end, value)))
    }
    :sync => @pause(:sync)
    :flush => @pause(:flush)
    :stats => @pause(:stats)
    :sections => @pause(:sections)
  }

  next
}

// A key and a value are no longer than the line that they were written in, so they take its place.
fn Chunk.overwrite(edit self, start: Size, plain: [u8]) -> Span {
  @text[start..start + plain.size].copy_from(plain)
  Span { start, end: start + plain.size }
}

fn Chunk.pause(edit self, command: Command) {
  @pauses.push(Pause { lookups: @keys.size, writes: @writes.size, command })
}
