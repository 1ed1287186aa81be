// Saves in a task beside the screen's, so that no key waits for the disk.
import tasks
import ./save { Save }
import ./save_file { SaveFile }

// The rest after each write, whether or not it worked. Keys that come meanwhile share the next.
const pause = 250ms

// The longest that a change goes unwritten before the player is warned.
const time_to_write = 2s

// The longest that Ctrl-Z waits for a write.
const time_to_catch_up = 1s

// How much longer the disk gets for changes that a signal came too soon to warn of. A write may
// first have to wait for one that was cut short.
const extra_time = 10s

const changed = tasks.Notify.new()

// This wakes when "Not saved" should come or go, and when the saving has ended.
pub const status_changed = tasks.Notify.new()

pub shared port Autosave = Outbox {
  offer,
  note_change,
  unsaved,
  note_write,
  time_left,
  warn_if_overdue,
  is_behind,
  is_warning,
  close,
  is_closed,
  note_signal,
  needs_extra_time,
  note_end,
  has_ended,
}

// The latest state of play, and how far the file is behind it.
pub type Outbox {
  latest: Frozen<Save>?,
  // When each change that hasn't been written was made, with the oldest first.
  unwritten: List<MonotonicTime> = [],
  warns: Bool = false,
  was_unwarned_at_signal: Bool = false,
  stage: Stage = :open,
}

type Stage = open | closed | ended

// `held` is what the file holds already.
pub fn Outbox.new(take held: Save?) -> Outbox {
  Outbox { latest: held.map(save => Frozen.of(save)) }
}

pub fn Outbox.offer(edit self, take save: Save) {
  if @latest is some(latest) and latest.value == save { return }

  @latest = Frozen.of(save)
  @note_change()
}

fn Outbox.note_change(edit self) {
  @unwritten.push(Clock.monotonic())
  changed.wake_all()
}

// Returns what there is to write, and how many changes that covers.
fn Outbox.unsaved(self) -> (Size, Frozen<Save>)? {
  if @is_behind() { (@unwritten.size, try @latest) } else { none }
}

// After a late write, the warning stays until nothing is unwritten or a write is on time.
fn Outbox.note_write(edit self, changes: Size, has_failed: Bool) {
  was_late = @is_overdue()
  if not has_failed { @unwritten.remove_range(0, changes) }
  @set_warning(has_failed or (was_late and @is_behind()))
}

// Returns how long it is until the oldest unwritten change is overdue.
fn Outbox.time_left(self) -> Duration? {
  made = try @unwritten.first()
  time_to_write - (Clock.monotonic() - made)
}

fn Outbox.is_overdue(self) -> Bool { @time_left() is some(left) and left <= 0s }

fn Outbox.warn_if_overdue(edit self) {
  if @is_overdue() { @set_warning(true) }
}

fn Outbox.set_warning(edit self, warns: Bool) {
  if warns != @warns { status_changed.wake_all() }
  @warns = warns
  changed.wake_all()
}

fn Outbox.is_behind(self) -> Bool { not @unwritten.is_empty() }

pub fn Outbox.is_warning(self) -> Bool { @warns }

pub fn Outbox.close(edit self) {
  if @stage is :open { @stage = :closed }
  changed.wake_all()
}

fn Outbox.is_closed(self) -> Bool { @stage is not :open }

fn Outbox.note_signal(edit self) { @was_unwarned_at_signal = @is_behind() and not @is_overdue() }

pub fn Outbox.needs_extra_time(self) -> Bool { @was_unwarned_at_signal and @is_behind() }

fn Outbox.note_end(edit self) {
  @stage = :ended
  status_changed.wake_all()
}

pub fn Outbox.has_ended(self) -> Bool { @stage is :ended }

// Writes what's offered until the outbox is closed or the task is canceled, and then makes sure
// that the file has all of it. Returns why that couldn't be done, if it couldn't. It waits for the
// disk without limit, but only for `time_after_signal` once it's canceled.
pub fn keep_saving(edit file: SaveFile, time_after_signal: Duration) -> save_file.Trouble? {
  trouble =
    tasks.cancel_when(() => write_to_the_end(edit file, time_after_signal), () => warn_of_delays())
  Autosave.note_end()
  trouble
}

// This has a task of its own, since the one that writes may be stuck.
fn warn_of_delays() {
  while changed.wait_until(() => Autosave.is_behind() and not Autosave.is_warning())
      and tasks.sleep(Autosave.time_left() else 0s) is :woke {
    Autosave.warn_if_overdue()
  }
}

fn write_to_the_end(edit file: SaveFile, time_after_signal: Duration) -> save_file.Trouble? {
  while not Autosave.is_closed() and not tasks.is_canceled() {
    _ = write_unsaved(edit file)
    _ = changed.wait_until(pause, () => Autosave.is_closed())
    _ = changed.wait_until(() => Autosave.is_closed() or Autosave.is_behind())
  }

  if not tasks.is_canceled() {
    trouble = write_last(edit file)
    if not tasks.is_canceled() { return trouble }
  }

  Autosave.note_signal()
  tasks.uncanceled(time_after_signal, () => write_last(edit file))
}

pub fn write_in_extra_time(edit file: SaveFile) -> save_file.Trouble? {
  tasks.limit_waits(extra_time, () => write_last(edit file))
}

// The check comes after the write, since the file may be touched while that waits for the disk.
fn write_last(edit file: SaveFile) -> save_file.Trouble? {
  _ = write_unsaved(edit file)
  if not file.is_as_left() { Autosave.note_change() }
  write_unsaved(edit file)
}

fn write_unsaved(edit file: SaveFile) -> save_file.Trouble? {
  (changes, latest) = try Autosave.unsaved()
  file.write(latest) catch trouble {
    Autosave.note_write(changes, has_failed: true)
    return trouble
  }

  Autosave.note_write(changes, has_failed: false)
  none
}

// Gives what has been offered a moment to be written.
pub fn catch_up() {
  _ = changed.wait_until(time_to_catch_up, () => not Autosave.is_behind())
}

// Waits for the saving to end, but returns false as soon as there's a warning to show first.
pub fn ends_without_warning() -> Bool {
  _ = status_changed.wait_until(() => Autosave.has_ended() or Autosave.is_warning())
  Autosave.has_ended()
}
