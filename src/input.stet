// Reads a script from standard input, in chunks of whole lines.
import io
import system
import tasks
import ./chunk { Chunk, padding }
import ./entry { Span }

// Chunks start small, for a short script or one that's typed, and grow while reads fill them.
// Lookups need large ones to keep the cores busy, but writes do better if they stay in the cache.
const first_chunk_size = 4 << 10
const writes_chunk_size = 256 << 10
const max_chunk_size = 1 << 20

// A read of this size comes from a writer that isn't waiting for answers, so it's worth a short
// wait for more. A pipe holds too few lookups to keep the cores busy.
const streaming_read = 16 << 10
const streaming_wait = 1ms

const byte_order_mark: [u8; 3] = [0xef, 0xbb, 0xbf]

pub type Input {
  unread: Size,  // of the bytes that the input had at first, if it's a file
  unfinished_line: List<u8> = [],
  chunk_size: Size = first_chunk_size,
  is_at_start: Bool = true,
  has_ended: Bool = false,
}

pub fn Input.new() -> Input {
  Input { unread: if Stdin.stat_file() is :ok(stat) { Size(stat.size) } else { 0 } }
}

// This lets go of the room that a very long line took.
fn resize(edit text: List<u8>, size: Size) {
  if text.size > size + max_chunk_size { text = [] }
  text.truncate(size)
  text.grow_to(size, 0)
}

// Waits for at least one line, and returns none after the last, or after one that has a mistake.
// It reuses the memory of a chunk that has been served.
pub fn Input.next(edit self, take spare: Chunk) -> Chunk? {
  if @has_ended { return none }
  var text = spare.take_text()
  var size = @unfinished_line.size, lines_end: Size = 0, is_streaming = false
  resize(edit text, size + @chunk_size + padding)
  text[..size].copy_from(@unfinished_line)
  while not @has_ended and (lines_end == 0 or (is_streaming and size + padding < text.size)) {
    if size + padding == text.size { text.grow_by(max_chunk_size, 0) }
    edit room = text[size..text.size - padding]
    count = @read(edit room, if lines_end == 0 { forever } else { streaming_wait })
    if room[..count].find_last('\n') is some(at) { lines_end = size + at + 1 }
    is_streaming = count >= streaming_read
    size += count
  }

  if size + padding == text.size { @chunk_size *= 4 }
  if @has_ended { lines_end = size }
  @unfinished_line = copy text[lines_end..size]

  // A mark with nothing after it is the start of a line that was cut off.
  has_mark = @is_at_start and lines_end > byte_order_mark.size and text.starts_with(byte_order_mark)
  @is_at_start = false

  var parsed = spare
  parsed.parse(text, Span {
    start: if has_mark { byte_order_mark.size } else { 0 },
    end: lines_end,
  })

  if parsed.mistake is not none { @has_ended = true }
  @chunk_size =
    min(@chunk_size, if parsed.keys.is_empty() { writes_chunk_size } else { max_chunk_size })
  parsed
}

// Returns how many bytes were read, which is 0 at the end of the input or of the wait.
fn Input.read(edit self, edit into: [u8], wait: Duration) -> Size {
  match tasks.limit_waits(wait, () => Stdin.read_into(edit into)) {
    :ok(count) => {
      @unread = max(@unread - count, 0)
      count
    }
    :closed => {
      if @unread > 0 { fail unreadable(:busy) }  // The file has shrunk.
      @has_ended = true
      0
    }
    :canceled if tasks.is_canceled() => fail unreadable(:canceled)
    :timed_out | :canceled => 0  // A wait that's over before the read begins says `canceled`.
    :malformed => fail unreadable(:other)
    :failed(reason) => fail unreadable(reason)
  }
}

fn unreadable(reason: system.FsError) -> io.Error { io.Error { path: "standard input", reason } }
