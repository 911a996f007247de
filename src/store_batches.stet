// Serves a session's batches. Each is cut into rounds, and the cores share a round's lookups.
part of store

// These keep a round's answers small, and a core's share of it worth the cost of handing it over.
const max_round = 1 << 14
const lookups_per_search = 420

// Does a batch's lookups and writes. `present` adds one answer to a list, on any core, and `send`
// gets those lists and the chores. If a lookup fails, the answers before it are sent first. A chore
// that has counts never comes before those lookups' answers. If answers are being held, these may
// join them.
pub fn Store.serve<E>(
  edit self,
  batch: Batch,
  present: concurrent fn(edit List<u8>, [u8]?),
  send: fn(take Output) fails E,
) {
  var answered: Size = 0, written: Size = 0
  while answered < batch.keys.size or written < batch.writes.size {
    // A round ends with the period or at a flush, so its lookups all use the same runs and slices.
    left_in_period = max(@ledger.left_in_period(), 1)
    var end = min(batch.keys.size, answered + min(left_in_period, max_round))
    waiting = batch.writes[written..]
    due = waiting[
      ..waiting.partition_point(write => write.lookups_before <= batch.first_lookup + end)
    ]
    writes = due[..@buffer.add_until(@settings.buffer_size, due, batch.text)]
    written += writes.size
    if @is_full() and writes.last() is some(last) { end = last.lookups_before - batch.first_lookup }

    round = Batch { ..batch.narrowed(answered, end), writes }
    if end > answered { @look_up_round(round, present, send) }
    answered = end
    if @is_full() {
      @release_answers(send)
      @make_draft()
    }

    @hand_over(send)
    if @is_note_due() { @note_counts(send) }
  }
}

fn Store.look_up_round<E>(
  edit self,
  round: Batch,
  present: concurrent fn(edit List<u8>, [u8]?),
  send: fn(take Output) fails E,
) {
  @prepare_lookups()
  count = round.keys.size
  shares = List.filled_by(count.ceil_div(lookups_per_search), number => {
    round.narrowed(number * lookups_per_search, min((number + 1) * lookups_per_search, count))
  })

  var outcomes: List<Outcome> = if shares.size == 1 {
    [search(round, @buffer, @runs, :alone(0), present)]
  } else {
    cores.map(shares, share => search(share, @buffer, @runs, :together, present))
  }

  for number, edit outcome in outcomes {
    var rest = shares[number]
    loop {
      // Huge answers can make a round long.
      if count > 1 and @is_note_due() { @note_counts(send) }

      @give(outcome.output.take(), send)
      @accept(outcome)
      if outcome.answered == rest.keys.size { break }
      rest = rest.narrowed(outcome.answered, rest.keys.size)
      missed_runs = if outcome.failure is some(:put_off(missed)) { missed } else { 0 }
      outcome = search(rest, @buffer, @runs, :alone(missed_runs), present)
    }
  }

  // Counting visits every section, so the short rounds among `put-new` lines leave it for later.
  if not @is_holding() { @ledger.count(edit @runs) }
  @ledger.end_period_if_over(edit @runs)
}

// Copying the counts takes about as long as a lookup, so it isn't done for each.
const note_delay = 1ms

// Held answers have to go before their counts, which may take a sync.
const hold_time = 20ms

fn Store.is_note_due(self) -> Bool {
  @ledger.is_note_due(if @is_holding() { hold_time } else { note_delay })
}

fn Store.note_counts<E>(edit self, send: fn(take Output) fails E) {
  @release_answers(send)
  @begin_noting_counts()
  @hand_over(send)
}
