// Saves in tasks beside the screen's, so that no key waits for the disk, and decides how long
// leaving waits for it.
import tasks
import terminal
import ./outbox { Outbox, Status }
import ./save_file { SaveFile, Trouble }

// The rest after each write, whether or not it worked. Keys that come meanwhile share the next.
const pause = 250ms

// The longest that Ctrl-Z waits for a write.
const time_to_catch_up = 1s

// How long the program has to leave the screen after a signal such as SIGTERM.
const time_to_stop = 5s

// The disk gets a little less, so that the terminal can be put back.
const time_after_signal = time_to_stop - 500ms

// How much longer the disk gets for changes that a signal came too soon to warn of. A write may
// first have to wait for one that was cut short.
const extra_time = 10s

// Runs `play` on the whole terminal, and saves what it offers to the outbox. Returns its result,
// and why the game isn't saved, if it isn't.
//
// Each wait for the disk on leaving is here. A signal or a closed terminal cancels the tasks.
pub fn play_and_save<R: Plain>(
  edit file: SaveFile,
  play: fn(terminal.Screen) -> R,
) -> (R, Trouble?) {
  var trouble: Trouble? = none, is_owed_extra_time = false
  (result, signal) = terminal.full_screen(time_to_stop, screen => {
    beside_screen(() => play(screen), writer: () => {
      write_during_play(edit file)

      // q and Ctrl-C wait without limit. They do so in here, where a second Ctrl-C is just a key.
      if not tasks.is_canceled() { trouble = write_last(edit file) }

      // A signal waits a short time, whether it came during play or during that wait.
      if tasks.is_canceled() {
        is_owed_extra_time = Outbox.status().time_left() is some(left) and left > 0s
        trouble = tasks.uncanceled(time_after_signal, () => write_last(edit file))
      }
    })
  })

  // If the player had no warning, it waits longer, now that the terminal has been put back.
  if is_owed_extra_time and Outbox.status().is_behind() {
    trouble = tasks.limit_waits(extra_time, () => write_last(edit file))
  }

  // If a signal stopped the program, it exits by that signal once main has returned.
  if signal is some(received) { Signals.exit_with_signal(received) }
  (result, trouble)
}

// Runs the three tasks, and returns the result of the screen's. The watcher ends with the writer.
fn beside_screen<R: Plain>(screen: fn() -> R, writer: fn()) -> R {
  tasks.all(() => {
    tasks.cancel_when(writer, () => watch_for_delays())
    Outbox.note_end()
  }, screen).1
}

// This has a task of its own, since the writer may be stuck.
fn watch_for_delays() {
  while wait_until(forever, status => status.is_behind() and not status.is_warning)
      and tasks.sleep(Outbox.status().time_left() else 0s) is :woke {
    Outbox.warn_if_overdue()
  }
}

fn write_during_play(edit file: SaveFile) {
  while Outbox.status().is_open() and not tasks.is_canceled() {
    _ = write_unsaved(edit file)
    _ = wait_until(pause, status => not status.is_open())
    _ = wait_until(forever, status => not status.is_open() or status.is_behind())
  }
}

// The check comes after the write, since the file may be touched while that waits for the disk.
fn write_last(edit file: SaveFile) -> Trouble? {
  _ = write_unsaved(edit file)
  if not file.is_as_left() { Outbox.mark_unwritten() }
  write_unsaved(edit file)
}

fn write_unsaved(edit file: SaveFile) -> Trouble? {
  (changes, latest) = try Outbox.next_write()
  file.write(latest) catch trouble {
    Outbox.note_write(changes, has_failed: true)
    return trouble
  }

  Outbox.note_write(changes, has_failed: false)
  none
}

// Returns false if the time runs out first, or the task is canceled.
fn wait_until(limit: Duration, is_wanted: fn(Status) -> Bool) -> Bool {
  outbox.changed.wait_until(limit, () => is_wanted(Outbox.status()))
}

// Gives what has been offered a moment to be written.
pub fn catch_up() {
  _ = wait_until(time_to_catch_up, status => not status.is_behind())
}

// Waits for the saving to end, but returns false as soon as there's a warning to show first.
pub fn ends_without_warning() -> Bool {
  _ = outbox.screen_is_stale.wait_until(() => {
    status = Outbox.status()
    status.has_ended() or status.is_warning
  })

  Outbox.status().has_ended()
}
