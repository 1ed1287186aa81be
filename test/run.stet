// Plays the built program, PROGRAM, on a terminal of its own, and checks what it draws.
import exec
import io
import net
import settings
import tasks
import extra/tui

// Plays the program's output on `screen`, which is a terminal emulator, until that shows `text`.
fn wait_for(terminal: net.Conn, edit screen: tui.Pane, text: Str) {
  while not screen.frame(0).text().contains(text) {
    output = tasks.limit_waits(10s, () => terminal.next()) catch _ { none }
    _ = screen.push(output else panic("it didn't show {text}, but {screen.frame(0).text()}"))
  }
}

fn play(terminal: net.Conn, edit screen: tui.Pane, keys: Str, expected: Str) {
  terminal.add(keys.bytes)
  wait_for(terminal, edit screen, expected)
}

// Swings to and fro 2,000 times on the largest campsite, and then packs it by following the hints.
fn play_long_game(terminal: net.Conn, edit screen: tui.Pane) {
  to_and_fro = if hinted_key(terminal, edit screen) == "a" { "ad" } else { "da" }
  for round in 1..=20 {
    play(terminal, edit screen, to_and_fro.repeat(50), " {(100 * round).with_commas()} hinted")
  }

  for count in 2_001..=2_012 {
    key = hinted_key(terminal, edit screen)
    play(terminal, edit screen, key, "Moves     {count.with_commas()} hinted")
    wait_for(terminal, edit screen, if count < 2_012 { "is a hinge." } else { "2,000 more" })
  }
}

fn hinted_key(terminal: net.Conn, edit screen: tui.Pane) -> Text {
  terminal.add("h".bytes)
  wait_for(terminal, edit screen, "Press ")
  if screen.frame(0).text().contains("counterclockwise.") { "a" } else { "d" }
}

// Starts the program in a window of this size, on this save, plays it, and expects
// it to end by the last key.
fn in_window<E>(
  save: Path,
  columns: u16,
  rows: u16,
  play_game: fn(net.Conn, edit tui.Pane) fails E,
) {
  program = settings.text("PROGRAM") else panic("PROGRAM isn't set")
  options = exec.Start {
    input: :terminal,
    output: :terminal,
    rows,
    columns,
    input_permit: exec.any_input(),
  }

  :started(child) = exec.start("{program} --save {exec.any_argument(save.display())}", options)
    else panic("it didn't start")
  terminal = Exec.stream(child, :input) else panic("it has no terminal")
  var screen = tui.Pane.new(columns, rows, 0)
  wait_for(terminal, edit screen, "Level 1, the backyard")
  play_game(terminal, edit screen)

  // Read to the end, since it can't end while the terminal's buffer is full.
  while tasks.limit_waits(10s, () => terminal.next()) is not none {}
  if not exec.wait_for_end(child) is :exited(0) { panic("it didn't end cleanly") }
}

fn main() { io.with_temp_folder(folder => play_games(folder)) }

fn play_games(folder: Path) {
  in_window("{folder}/largest", 80, 24, (terminal, edit screen) => {
    play(terminal, edit screen, "a", "No room: that swing would hit a tree.")
    play(terminal, edit screen, "d\td", "Packed in 2 moves, the same as the known route.")
    play(terminal, edit screen, "\r", "Level 2, the meadow")
    play(terminal, edit screen, "n".repeat(10), "Level 12, the wilderness")
    play_long_game(terminal, edit screen)
    terminal.add("q".bytes)
  })

  // This is level 1's smallest window, and Caps Lock is on.
  in_window("{folder}/smallest", 54, 17, (terminal, edit screen) => {
    for round in 1..=100 {
      play(terminal, edit screen, "DA".repeat(50), "Moves        {(100 * round).with_commas()}")
    }

    play(terminal, edit screen, "D\tD", "Packed in 10,002 moves, 10,000 more than the known")
    wait_for(terminal, edit screen, "route. Enter: next level. r: try again.")
    play(terminal, edit screen, "R", "u brings your attempt back")
    play(terminal, edit screen, "NPU", "Packed in 10,002 moves")
    terminal.add("Q".bytes)
  })
}
