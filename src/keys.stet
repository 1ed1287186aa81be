// What each key does. The view calls each of these from the screens on which its keys work.
import extra/term_ui as ui
import ./app { App }
import ./board
import ./grid { Turn }

pub fn handle_quitting() {
  if is_letter_pressed('q') { ui.quit() }
}

pub fn handle_leaving_level(edit app: App) {
  if is_letter_pressed('n') { app.change_level(1) }
  if is_letter_pressed('p') { app.change_level(-1) }
  if is_letter_pressed('l') { app.open_list() }
}

pub fn handle_play(edit app: App) {
  if ui.is_pressed(:left) { app.pick_toward(:left) }
  if ui.is_pressed(:right) { app.pick_toward(:right) }
  if ui.is_pressed(:up) { app.pick_toward(:up) }
  if ui.is_pressed(:down) { app.pick_toward(:down) }
  if ui.is_pressed(:tab) { app.pick_along(1) }
  if is_shift_tab_pressed() { app.pick_along(-1) }
  if ui.is_pressed(:char(' ')) { app.switch_side() }
  for turn in Turn.all {
    if is_letter_pressed(board.key_for(turn)) { app.swing(turn) }
  }

  if is_letter_pressed('u') or is_backspace_pressed() { app.undo() }
  if is_letter_pressed('y') { app.redo() }
  if is_letter_pressed('r') { app.restart() }
  if is_letter_pressed('h') { app.ask_for_hint() }
  if app.progress.game.camp.is_packed() and ui.is_pressed(:enter) { app.change_level(1) }
}

pub fn handle_leaving_list(edit app: App) {
  if is_letter_pressed('l') or ui.is_pressed(:escape) { app.close_list() }
}

pub fn handle_choosing(edit app: App) {
  if ui.is_pressed(:up) { app.choose_along(-1) }
  if ui.is_pressed(:down) { app.choose_along(1) }
  if ui.is_pressed(:enter) { app.open_chosen() }
}

// With Caps Lock on, this arrives as a capital.
fn is_letter_pressed(letter: Char) -> Bool {
  ui.is_pressed(:char(letter)) or ui.is_pressed(:char(letter.upper_ascii()))
}

// The Linux console sends this as Alt-Tab.
fn is_shift_tab_pressed() -> Bool {
  ui.is_pressed(:tab, mods: :shift) or ui.is_pressed(:tab, mods: :alt)
}

// Some terminals send this as Ctrl-H.
fn is_backspace_pressed() -> Bool {
  ui.is_pressed(:backspace) or ui.is_pressed(:char('h'), mods: :ctrl)
}
