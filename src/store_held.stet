// Serves a session's `put-new` lines, and holds back answers until the values are durable.
part of store

// The answers from a `put-new` on, which wait so that many stored values can share one sync. They
// may be given once the log has `log_size` of the buffer's bytes.
type HeldBack { answers: List<u8> = [], log_size: Size = 0 }

const max_held = 1 << 20

// Does a `put_new` as `serve` does a batch, and tells `present` whether the value was stored. The
// answer is held. So call `release_answers` before any method but these two, and if either fails.
pub fn Store.serve_put_new<E>(
  edit self,
  key: [u8],
  value: [u8],
  present: fn(edit List<u8>, Bool),
  send: fn(take Output) fails E,
) {
  // It makes one lookup, and writes this value just if that found none.
  claim Store.has_value.calls.size == 1 and WriteBuffer.add.calls.size <= 1
  claim before WriteBuffer.add(_, added) {
    added.key == key and added.value == value and Store.has_value(key: key) returned false
  }

  claim if succeeds {
    WriteBuffer.add called or Store.has_value(key: key) returned true
  }

  claim if Store.has_value returned true { @buffer.entries == old @buffer.entries }

  is_new = not @has_value(key)
  if is_new {
    @buffer.add(Entry { key, value })
    if @is_full() {
      @release_answers(send)
      @begin_flush()
    }

    @held.log_size = @buffer.entries.size
  }

  present(edit @held.answers, is_new)
  @hand_over(send)
  if @is_note_due() { @note_counts(send) }
}

// Unlike `get`, this copies no value, and leaves its lookup to be counted with the next ones.
// Counting visits every section, which is too slow to do for each `put-new` line.
fn Store.has_value(edit self, key: [u8]) -> Bool {
  var is_found = false
  @look_up_one(key, _ => { is_found = true })
  is_found
}

// Sends the held answers, after the chore that makes their values durable. Later writes aren't
// logged, since they may have filled the buffer, and a log never holds a full one.
pub fn Store.release_answers<E>(edit self, send: fn(take Output) fails E) {
  if not @is_holding() { return }
  @ledger.count(edit @runs)
  HeldBack { answers, log_size } = replace(edit @held, HeldBack {})
  if log_size > @logged { @begin_logging(log_size) }
  @hand_over(send)
  send(:answers(answers))
}

fn Store.is_holding(self) -> Bool { not @held.answers.is_empty() }

// Sends answers, or adds them to those that are held.
fn Store.give<E>(edit self, take answers: List<u8>, send: fn(take Output) fails E) {
  if @held.answers.size + answers.size > max_held { @release_answers(send) }
  if @is_holding() { @held.answers.append(answers) } else { send(:answers(answers)) }
}
