// What a session still has to do on the disk or print, in order. So `synced` is only printed once
// all the chores before it are done.
import io
import tasks
import ./chores { Chore, Keeper }

pub type Item = chore(Chore) | print(List<u8>) | end

// The store waits while the backlog weighs this much. An item weighs the bytes that it holds, and
// a commit or a discard enough that only a few dozen can wait, with their files.
const max_weight = 2 << 20
const commit_weight = 64 << 10
const meter_weight = 512
const least_weight = 256

// Each of these is ahead of the manifest on the disk, so `leftovers.max_lead` has to allow for
// them.
pub const max_waiting_commits = max_weight / commit_weight

fn weight_of(item: Item) -> Int {
  least_weight + match item {
    :print(bytes) | :chore(:log(_, bytes)) => bytes.size
    :chore(:commit(_) | :discard(_)) => commit_weight
    :chore(:save_counts(counts) | :note_counts(counts)) => counts.section_count() * meter_weight
    :end => 0
  }
}

const changed = tasks.Notify.new()

pub shared port Backlog = Items

// `weight` includes the item that's being worked on.
pub port type Items { waiting: Deque<Item> = Deque(), weight: Int = 0 }

pub fn Items.new() -> Items { Items {} }

internal fn Items.push(edit self, take item: Item) {
  // Short answers are joined, since each item costs the tasks a turn.
  if item is :print(more) and more.size < least_weight and not @waiting.is_empty() {
    if edit @waiting[@waiting.size - 1] is :print(bytes) {
      bytes.extend(more)
      @weight += more.size
      return
    }
  }

  @weight += weight_of(item)
  @waiting.push_back(item)
  changed.wake_all()
}

internal fn Items.pop(edit self) -> Item? { @waiting.pop_front() }

internal fn Items.lighten(edit self, weight: Int) {
  @weight -= weight
  changed.wake_all()
}

internal fn Items.is_lighter_than(self, limit: Int) -> Bool { @weight < limit }

// A wait is only canceled if the work has failed, and that failure is the one that's reported.
fn wait_until_lighter_than(limit: Int) {
  has_room = changed.wait_until(forever, () => Backlog.is_lighter_than(limit))
  if not has_room or tasks.is_canceled() { fail io.Error { path: "the store", reason: :canceled } }
}

pub fn add(take item: Item) {
  has_counts = item is :chore(:note_counts(_))
  Backlog.push(item)
  if has_counts { _ = tasks.yield_now() }  // They can't wait for a long batch to give up the core.
  wait_until_lighter_than(max_weight)
}

// Waits until everything has been done, or for this long, since nobody may be reading the answers.
pub fn wait_until_done(limit: Duration) {
  _ = changed.wait_until(limit, () => Backlog.is_lighter_than(1))
}

// Waits until everything has been done, and ends `work_through`.
pub fn finish() {
  add(:end)
  wait_until_lighter_than(1)
}

pub fn work_through<E>(folder: io.Folder, print: fn([u8]) fails E) {
  var keeper = Keeper.new(), has_ended = false
  while not has_ended {
    _ = changed.wait_until(keeper.catch_up(folder), () => not Backlog.is_lighter_than(1))
    if tasks.is_canceled() { return }
    next = Backlog.pop() else continue
    weight = weight_of(next)
    match take next {
      :chore(chore) => keeper.carry_out(folder, chore)
      :print(bytes) => print(bytes)
      :end => has_ended = true
    }

    Backlog.lighten(weight)
  }
}
