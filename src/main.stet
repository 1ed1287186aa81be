// tentbag
//
// Runs the puzzle on the terminal until the player quits.
import cli
import io
import screen_io { ScreenIo }
import settings
import system
import tasks
import terminal
import extra/term_ui as ui
import ./app { App }
import ./autosave
import ./level
import ./outbox { Backlog, Outbox }
import ./save_file { Place }
import ./view

// Fold the tent poles back into their bag.
data Options {
  level: level.Number?,  // open level N, and not the one that you were on
  save: cli.File?,       // keep your games and bests in FILE
}

Options is cli.Cli { level as "-l --level N", save as "--save FILE" }

// Once the player has left, the screen may stay up while the disk is waited for.
type Phase = playing | leaving

fn play(take app: App, screen: terminal.Screen) -> ui.Ending {
  with ScreenIo = screen.io() {
    ending = run_view(edit app, :playing)
    Outbox.close()
    if not autosave.ends_without_warning() and not tasks.is_canceled() {
      _ = run_view(edit app, :leaving)
    }

    ending
  }
}

fn run_view(edit app: App, phase: Phase) -> ui.Ending {
  options = ui.Options { uses_mouse: false, redraw_on: outbox.screen_is_stale }
  ui.run(edit app, options, (edit draft, edit provider) => with ui.View = edit provider {
    ui.intercept_keys(event => {
      if phase is :leaving { return true }

      // Ctrl-Z stops the saving too, and the program may be killed before it goes on.
      if event is :key(:char('z'), :ctrl) { autosave.catch_up() }
      false
    })

    view.show(edit draft, is_unsaved: Outbox.status().is_warning)
    match phase {
      :playing => Outbox.offer(draft.saved())
      :leaving => if Outbox.status().has_ended() { ui.quit() }
    }
  })
}

fn place_of_save(chosen: cli.File?) -> Place? {
  if chosen is some(file) {
    return Place { folder: "{file.setting().parent_folder()}", file: file.path() }
  }

  folder =
    try (settings.path("XDG_STATE_HOME/tentbag") else settings.path("HOME/.local/state/tentbag"))
  Place { folder, file: "{folder}/save" }
}

fn complain(message: Str) -> u8 { io.report(1, "tentbag: {system.unquoted_line(message)}") }

pub fn main() -> u8 {
  options = cli.read<Options>("tentbag") catch e { return cli.report(e) }
  place = place_of_save(options.save) catch e { return complain("{e}") }
  var (file, resumed) = save_file.open(place) catch e { return complain(e.message) }
  backlog = Backlog.new(resumed?.saved())
  var app = resumed else App.new(level.generate(1))
  if options.level is some(number) { app.open_level(number) }

  (ending, trouble) = with Outbox = take backlog {
    autosave.play_and_save(edit file, screen => play(app, screen))
  } catch e {
    return io.report(1, "tentbag: can't use the terminal: {e}")
  }

  if trouble is some(why) { return complain("your game isn't saved: {why.message}") }

  match ending {
    :quit => 0
    :interrupted => 130  // as a shell reports Ctrl-C
  }
}
