// The play that's waiting to be saved, which three tasks share.
//
// The screen's task offers each change, the writer puts it in the file, and the watcher warns if
// that's late. They're started in autosave.stet.
import tasks
import ./save { Save }

// The longest that a change goes unwritten before the player is warned.
const time_to_write = 2s

// This wakes the tasks that wait on the outbox: when there's something new to write, a write has
// ended, the warning is due or the player has left.
pub const changed = tasks.Notify.new()

// This wakes the screen only when it has work: when "Not saved" comes or goes, or the saving ends.
pub const screen_is_stale = tasks.Notify.new()

pub shared port Outbox = Backlog {
  // The screen's task calls these.
  offer,
  close,
  // The writer calls these.
  next_write,
  note_write,
  mark_unwritten,
  note_end,
  // The watcher calls this.
  warn_if_overdue,
  // All three call this.
  status,
}

// The outbox is closed once the player has left, and has ended once the writer has stopped too.
pub type Stage = open | closed | ended

// `due` is when the oldest unwritten change should be in the file.
pub data Status { stage: Stage, due: MonotonicTime?, is_warning: Bool }

pub fn Status.is_open(self) -> Bool { @stage is :open }

pub fn Status.has_ended(self) -> Bool { @stage is :ended }

pub fn Status.is_behind(self) -> Bool { @due is not none }

// Returns how long it is until the oldest unwritten change is overdue.
pub fn Status.time_left(self) -> Duration? { (try @due) - Clock.monotonic() }

pub fn Status.is_overdue(self) -> Bool { @time_left() is some(left) and left <= 0s }

// The latest state of play, and how far the file is behind it.
pub type Backlog {
  latest: Frozen<Save>?,
  // When each change that hasn't been written was made, with the oldest first.
  unwritten: List<MonotonicTime> = [],
  is_warning: Bool = false,
  stage: Stage = :open,
}

// `held` is what the file holds already.
pub fn Backlog.new(take held: Save?) -> Backlog {
  Backlog { latest: held.map(save => Frozen.of(save)) }
}

fn Backlog.status(self) -> Status {
  due = @unwritten.first().map(made => made + time_to_write)
  Status { stage: @stage, due, is_warning: @is_warning }
}

fn Backlog.offer(edit self, take save: Save) {
  if @latest is some(latest) and latest.value == save { return }

  @latest = Frozen.of(save)
  @mark_unwritten()
}

fn Backlog.close(edit self) {
  if @stage is :open { @stage = :closed }
  changed.wake_all()
}

// Returns what there is to write, and how many changes that covers.
fn Backlog.next_write(self) -> (Size, Frozen<Save>)? {
  if @unwritten.is_empty() { none } else { (@unwritten.size, try @latest) }
}

// After a late write, the warning stays until nothing is unwritten or a write is on time.
fn Backlog.note_write(edit self, changes: Size, has_failed: Bool) {
  was_late = @status().is_overdue()
  if not has_failed { @unwritten.remove_range(0, changes) }
  @set_warning(has_failed or (was_late and not @unwritten.is_empty()))
}

// Counts the latest play as unwritten, as of now.
fn Backlog.mark_unwritten(edit self) {
  @unwritten.push(Clock.monotonic())
  changed.wake_all()
}

fn Backlog.note_end(edit self) {
  @stage = :ended
  screen_is_stale.wake_all()
}

fn Backlog.warn_if_overdue(edit self) {
  if @status().is_overdue() { @set_warning(true) }
}

fn Backlog.set_warning(edit self, is_warning: Bool) {
  if is_warning != @is_warning { screen_is_stale.wake_all() }
  @is_warning = is_warning
  changed.wake_all()
}
