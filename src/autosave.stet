// Saves in a task beside the screen's, so that no key waits for the disk.
import tasks
import ./save { Save }
import ./save_file { SaveFile }

// The rest after each write, whether or not it worked. Keys that come meanwhile share the next.
const pause = 250ms

// The longest that Ctrl-Z waits for a write.
const time_to_catch_up = 1s

const changed = tasks.Notify.new()

// This wakes when "Not saved" should come or go.
pub const status_changed = tasks.Notify.new()

pub shared port Autosave = Outbox {
  offer,
  note_change,
  unsaved,
  note_write,
  is_behind,
  is_failing,
  close,
  is_closed,
}

// The latest state of play. `offered` and `written` count its versions.
pub type Outbox {
  latest: Frozen<Save>?,
  offered: Int = 0,
  written: Int = 0,
  has_failed: Bool = false,
  has_closed: Bool = false,
}

// `held` is what the file holds already.
pub fn Outbox.new(take held: Save?) -> Outbox {
  Outbox { latest: held.map(save => Frozen.of(save)) }
}

pub fn Outbox.offer(edit self, take save: Save) {
  if @latest is some(latest) and latest.value == save { return }

  @latest = Frozen.of(save)
  @note_change()
}

fn Outbox.note_change(edit self) {
  @offered += 1
  changed.wake_all()
}

fn Outbox.unsaved(self) -> (Int, Frozen<Save>)? {
  if @is_behind() { (@offered, try @latest) } else { none }
}

fn Outbox.note_write(edit self, version: Int, has_failed: Bool) {
  if not has_failed { @written = version }
  if has_failed != @has_failed { status_changed.wake_all() }
  @has_failed = has_failed
  changed.wake_all()
}

fn Outbox.is_behind(self) -> Bool { @written < @offered }

pub fn Outbox.is_failing(self) -> Bool { @has_failed }

pub fn Outbox.close(edit self) {
  @has_closed = true
  changed.wake_all()
}

fn Outbox.is_closed(self) -> Bool { @has_closed }

// Writes what's offered until the outbox is closed or the task is canceled, and then makes sure
// that the file has all of it. Returns why that couldn't be done, if it couldn't.
pub fn keep_saving(edit file: SaveFile) -> save_file.Trouble? {
  while not Autosave.is_closed() and not tasks.is_canceled() {
    _ = write_unsaved(edit file)
    _ = changed.wait_until(pause, () => Autosave.is_closed())
    _ = changed.wait_until(() => Autosave.is_closed() or Autosave.is_behind())
  }

  // The check comes after the write, since the file may be touched while that waits for the disk.
  as_cleanup(() => {
    _ = write_unsaved(edit file)
    if not file.is_as_left() { Autosave.note_change() }
    write_unsaved(edit file)
  })
}

fn write_unsaved(edit file: SaveFile) -> save_file.Trouble? {
  (version, latest) = try Autosave.unsaved()
  file.write(latest) catch trouble {
    Autosave.note_write(version, has_failed: true)
    return trouble
  }

  Autosave.note_write(version, has_failed: false)
  none
}

// Gives what has been offered a moment to be written.
pub fn catch_up() {
  _ = changed.wait_until(time_to_catch_up, () => not Autosave.is_behind())
}
