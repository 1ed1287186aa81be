// tentbag
//
// Runs the puzzle on the terminal until the player quits.
import cli
import io
import screen_io { ScreenIo }
import settings
import system
import tasks
import terminal
import extra/term_ui as ui
import ./app { App }
import ./autosave { Autosave, Outbox }
import ./level
import ./save_file { Place, SaveFile, Trouble }
import ./view

// Fold the tent poles back into their bag.
data Options {
  level: level.Number?,  // open level N, and not the one that you were on
  save: cli.File?,       // keep your games and bests in FILE
}

Options is cli.Cli { level as "-l --level N", save as "--save FILE" }

// How long the program has to leave the screen after a signal such as SIGTERM.
const time_to_stop = 5s

// The last write gives up a little sooner, so that the terminal can be put back.
const time_for_last_write = time_to_stop - 500ms

// Takes over the terminal, runs the view until it ends, and then puts the terminal back. Returns
// how it ended, and why the game isn't saved, if it isn't.
fn run_on_screen(app: App, edit file: SaveFile) -> (ui.Ending, Trouble?) {
  var trouble: Trouble? = none

  // The last write is made in here too, where a second Ctrl-C can't cut it short.
  (ending, received) = terminal.full_screen(time_to_stop, screen => {
    tasks.all(
      () => {
        trouble = autosave.keep_saving(edit file, time_for_last_write)
      },
      () => with ScreenIo = screen.io() { play(app) },
    ).1
  })

  if Autosave.needs_extra_time() { trouble = autosave.write_in_extra_time(edit file) }

  // If a signal stopped the program, it exits by that signal once main has returned.
  if received is some(signal) { Signals.exit_with_signal(signal) }
  (ending, trouble)
}

fn play(take app: App) -> ui.Ending {
  options = ui.Options { uses_mouse: false, redraw_on: autosave.status_changed }
  ending = ui.run(edit app, options, (edit draft, edit provider) => with ui.View = edit provider {
    // Ctrl-Z stops the saving too, and the program may be killed before it goes on.
    ui.intercept_keys(event => {
      if event is :key(:char('z'), :ctrl) { autosave.catch_up() }
      false
    })

    view.show(edit draft, is_unsaved: Autosave.is_warning())
    Autosave.offer(draft.saved())
  })

  Autosave.close()

  // Quitting waits for the disk. If that calls for a warning, it's shown, but no key is taken.
  if not autosave.ends_without_warning() and not tasks.is_canceled() {
    _ = ui.run(edit app, options, (edit draft, edit provider) => with ui.View = edit provider {
      ui.intercept_keys(_ => true)
      view.show(edit draft, is_unsaved: Autosave.is_warning())
      if Autosave.has_ended() { ui.quit() }
    })
  }

  ending
}

fn place_of_save(chosen: cli.File?) -> Place? {
  if chosen is some(file) {
    return Place { folder: "{file.setting().parent_folder()}", file: file.path() }
  }

  folder =
    try (settings.path("XDG_STATE_HOME/tentbag") else settings.path("HOME/.local/state/tentbag"))
  Place { folder, file: "{folder}/save" }
}

fn complain(message: Str) -> u8 { io.report(1, "tentbag: {system.unquoted_line(message)}") }

pub fn main() -> u8 {
  options = cli.read<Options>("tentbag") catch e { return cli.report(e) }
  place = place_of_save(options.save) catch e { return complain("{e}") }
  var (file, resumed) = save_file.open(place) catch e { return complain(e.message) }
  outbox = Outbox.new(resumed?.saved())
  var app = resumed else App.new(level.generate(1))
  if options.level is some(number) { app.open_level(number) }

  (ending, trouble) = with Autosave = take outbox { run_on_screen(app, edit file) } catch e {
    return io.report(1, "tentbag: can't use the terminal: {e}")
  }

  if trouble is some(why) { return complain("your game isn't saved: {why.message}") }

  match ending {
    :quit => 0
    :interrupted => 130  // as a shell reports Ctrl-C
  }
}
