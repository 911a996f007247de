// A session is what the command `run` does with its script. Three tasks overlap: one reads and
// parses the input, one drives the store on all cores, and one waits for the disk and prints.
import io
import queue
import tasks
import ./backlog { Backlog }
import ./chunk { Chunk }
import ./input { Input }
import ./script { Mistake }
import ./store { Output, Store }

pub data BadLine { number: Int, mistake: Mistake }

// A failed read waits its turn, so that the chunks before it are still answered.
type Reading = chunk(Chunk) | failed(io.Error)

shared port Readings = queue.Queue<Reading> { handle }

fn readings(take request: queue.Request<Reading>) -> queue.Response<Reading> {
  Readings.handle(request)
}

// Chunks go back to the reader once they're served, so only two ever exist.
shared port Spares = queue.Queue<Chunk> { handle }

fn spares(take request: queue.Request<Chunk>) -> queue.Response<Chunk> { Spares.handle(request) }

// Returns the line that stopped the script, if one did. It's not a failure yet, since the writes
// above it still have to be made durable.
pub fn serve_script(edit db: Store) -> BadLine? {
  folder = db.folder
  with Backlog = backlog.Items.new(),
      Readings = queue.Queue<Reading>.new(1),
      Spares = queue.Queue<Chunk>.new(2) {
    tasks.all(() => drive(edit db), read_input, () => keep(folder)).0
  }
}

fn read_input() {
  var input = Input.new()
  for _ in 0..2 { _ = queue.put(spares, Chunk.new()) }
  {
    loop {
      popped = queue.pop(spares)
      :ok(spare) = take popped else break
      chunk = input.next(spare) else break
      if not queue.put(readings, :chunk(chunk)) { break }
    }
  } catch e {
    _ = queue.put(readings, :failed(e))
  }

  queue.close(readings)
}

fn keep(folder: io.Folder) { io.with_stdout(print => backlog.work_through(folder, print)) }

// Whatever stops the script, what was decided before that is still done and printed.
fn drive(edit db: Store) -> BadLine? {
  bad_line = serve_chunks(edit db) catch failure {
    db.release_answers(send)
    db.hand_over(send)
    backlog.finish()
    fail failure
  }

  backlog.finish()
  bad_line
}

// If the input pauses for this long, the store stops putting off its commit.
const idle_time = 100ms

fn next_reading(edit db: Store) -> tasks.Next<Reading> {
  soon = tasks.limit_waits(idle_time, () => queue.pop(readings))
  if soon is not :not_yet or tasks.is_canceled() { return soon }
  db.begin_commit()
  db.hand_over(send)
  queue.pop(readings)
}

const max_sync_wait = 100ms

fn serve_chunks(edit db: Store) -> BadLine? {
  var number = 0
  loop {
    next = next_reading(edit db)
    :ok(reading) = take next else return none
    match take reading {
      :failed(e) => {
        db.begin_commit()
        fail e
      }
      :chunk(chunk) => {
        serve(edit db, chunk)
        note_counts(edit db)
        number += chunk.line_count
        if chunk.mistake is some(mistake) { return BadLine { number, mistake } }

        // The lines that arrive during this chunk's sync can then share the next.
        if chunk.pauses.any(pause => pause.command is :put_new(_, _)) {
          backlog.wait_until_done(max_sync_wait)
        }

        _ = queue.put(spares, chunk)
      }
    }
  }
}

fn serve(edit db: Store, chunk: Chunk) {
  for number in 0..=chunk.pauses.size {
    batch = chunk.batch_before(number)
    db.serve(batch, script.add_answer, send)

    pause = chunk.pauses.get(number) else return db.release_answers(send)
    if pause.command is not :put_new(_, _) { db.release_answers(send) }
    match pause.command {
      :put_new(key, value) => {
        db.serve_put_new(key.of(batch.text), value.of(batch.text), script.add_put_new_answer, send)
      }
      :sync => {
        db.begin_sync()
        db.hand_over(send)
        backlog.add(:print(copy "synced\n".bytes))
      }
      :flush => {
        db.begin_flush()
        db.hand_over(send)
      }
      :stats => {
        note_counts(edit db)
        backlog.add(:print(db.stats().into_bytes()))
      }
      :sections => {
        note_counts(edit db)
        backlog.add(:print(db.sections()))
      }
    }
  }
}

fn send(take output: Output) {
  match take output {
    :chore(chore) => backlog.add(:chore(chore))
    :answers(answers) => backlog.add(:print(answers))
  }
}

fn note_counts(edit db: Store) {
  db.begin_noting_counts()
  db.hand_over(send)
}
