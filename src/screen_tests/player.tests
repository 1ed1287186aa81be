// Helpers that press keys and read the screen back, with no terminal and no save.
import extra/term_ui as ui
import extra/tui { Frame, Run }
import /src/app { App }
import /src/game { Game }
import /src/helpers { two_fold_level }
import /src/level { Level }
import /src/view

// What most terminals send for these keys.
pub const up = "\x1b[A"
pub const down = "\x1b[B"
pub const right = "\x1b[C"
pub const left = "\x1b[D"
pub const shift_tab = "\x1b[Z"
pub const backspace = "\x7f"
pub const escape = "\x1b"

const usual_size: (Int, Int) = (80, 24)

// Someone at the game, for a test that looks at the screen more than once.
pub data Player { app: App, session: ui.Session }

pub fn Player.new(take app: App, size: (Int, Int) = usual_size) -> Player {
  Player { app, session: ui.Session.new(size) }
}

pub fn Player.on(take level: Level, size: (Int, Int) = usual_size) -> Player {
  Player.new(App.new(level), size)
}

pub fn Player.game(self) -> read Game { @app.progress.game }

pub fn Player.look(edit self, is_unsaved: Bool = false) -> Frame {
  @session.render((edit provider) => with ui.View = edit provider {
    view.show(edit @app, is_unsaved)
  })
}

pub fn Player.press(edit self, keys: Str) -> Frame {
  @session.send_keys(keys)
  @look()
}

// Returns the screen once any swing has come to rest.
pub fn Player.wait_for_rest(edit self) -> Frame {
  var frame = @look()
  while @session.next_timeout() is some(wait) {
    @session.advance(wait)
    frame = @look()
  }

  frame
}

// Returns the screen straight after these keys, when a swing may still be passing.
pub fn frame_after(keys: Str, level: Level, size: (Int, Int) = usual_size) -> Frame {
  var player = Player.on(level, size)
  player.press(keys)
}

// The same, on one of the game's own levels.
pub fn on_level(number: level.Number, keys: Str, size: (Int, Int) = usual_size) -> Frame {
  frame_after(keys, level.generate(number), size)
}

// The same, on `two_fold_level`. That's numbered 1, so n goes on to the real level 2.
pub fn on_made_up_level(keys: Str, size: (Int, Int) = usual_size) -> Frame {
  frame_after(keys, two_fold_level(), size)
}

// Returns the screen after these keys on the real level 1, once any swing has come to rest.
pub fn level_1_at_rest(keys: Str) -> Frame {
  var player = Player.on(level.generate(1))
  player.session.send_keys(keys)
  player.wait_for_rest()
}

// Returns what the sidebar gives as the best, after these keys on the real level 1.
pub fn level_1_best(keys: Str) -> Text? {
  (_, rest) = level_1_at_rest(keys).text().cut_text("Best ")
  copy (try rest).cut('\n').0.trim()
}

// Returns the screen's words with one space between them, however they were wrapped.
pub fn words_on(frame: Frame) -> Text { frame.text().words().list().join(" ") }

// Returns the rows down to the last of the campsite and the sidebar.
pub fn above_message(frame: Frame) -> List<List<Run>> {
  last = frame.text().lines().find_last_where(line => line.contains("▒") or line.contains("quit"))
    else panic("there's no campsite")
  copy frame.runs()[..=last]
}
