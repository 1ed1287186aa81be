// Plays the built program, PROGRAM, on a terminal of its own, and checks what it draws.
import exec
import io
import net
import settings
import tasks
import extra/tui
import /src/board
import /src/level

fn main() {
  io.with_temp_folder(folder => {
    count_undo_and_redo_2012_moves_on_level_12("{folder}/largest")
    fit_10002_moves_in_the_smallest_window("{folder}/smallest")
    outlast_a_second_copy_and_a_kill(folder)
    outlast_a_closed_terminal("{folder}/closed")
    outlast_a_removed_folder("{folder}/games")
    resume_10002_hinted_moves("{folder}/hinted")
    resume_200_packed_levels("{folder}/packed")
  })
}

// Plays the program's output on `screen`, which is a terminal emulator, until that shows `text`.
fn wait_for(terminal: net.Conn, edit screen: tui.Pane, text: Str) {
  while not screen.frame(0).text().contains(text) {
    output = tasks.limit_waits(10s, () => terminal.next()) catch _ { none }
    _ = screen.push(output else panic("it didn't show {text}, but {screen.frame(0).text()}"))
  }
}

fn play(terminal: net.Conn, edit screen: tui.Pane, keys: Str, expected: Str) {
  terminal.add(keys.bytes)
  wait_for(terminal, edit screen, expected)
}

// Starts the program on this save, in a window of this size.
fn start(save: Path, columns: u16, rows: u16) -> exec.Child {
  program = settings.text("PROGRAM") else panic("PROGRAM isn't set")
  options = exec.Start {
    input: :terminal,
    output: :terminal,
    error: :terminal,
    rows,
    columns,
    input_permit: exec.any_input(),
  }

  :started(child) = exec.start("{program} --save {exec.any_argument(save.display())}", options)
    else panic("it didn't start")
  child
}

fn terminal_of(child: exec.Child) -> net.ConnId {
  Exec.stream(child, :input) else panic("it has no terminal")
}

// Expects the program to open at level 1 within two seconds, and to end by the last key played.
fn in_window<E>(
  save: Path,
  columns: u16,
  rows: u16,
  play_game: fn(net.Conn, edit tui.Pane) fails E,
) {
  began = Clock.monotonic()
  child = start(save, columns, rows)
  terminal = terminal_of(child)
  var screen = tui.Pane.new(columns, rows, 0)
  wait_for(terminal, edit screen, "Level 1, the backyard")
  if Clock.monotonic() - began >= 2s { panic("it was slow to start") }
  play_game(terminal, edit screen)

  // Read to the end, since it can't end while the terminal's buffer is full.
  while tasks.limit_waits(10s, () => terminal.next()) is not none {}
  if not exec.wait_for_end(child) is :exited(0) { panic("it didn't end cleanly") }
}

fn count_undo_and_redo_2012_moves_on_level_12(save: Path) {
  in_window(save, 80, 24, (terminal, edit screen) => {
    play(terminal, edit screen, "a", "No room: that swing would hit a tree.")
    play(terminal, edit screen, "d\td", "Packed in 2 moves, the same as the known route.")
    play(terminal, edit screen, "\r", "Level 2, the meadow")
    play(terminal, edit screen, "n".repeat(10), "Level 12, the wilderness")
    count_2012_moves_to_a_packed_bag(terminal, edit screen)
    undo_and_redo_2012_moves(terminal, edit screen)
    terminal.add("q".bytes)
  })
}

// Swings to and fro 2,000 times on the largest campsite, and then packs it by following the hints.
fn count_2012_moves_to_a_packed_bag(terminal: net.Conn, edit screen: tui.Pane) {
  to_and_fro = if hinted_key(terminal, edit screen) == "a" { "ad" } else { "da" }
  for round in 1..=20 {
    play(terminal, edit screen, to_and_fro.repeat(50), " {(100 * round).with_commas()} hinted")
  }

  for count in 2_001..=2_012 {
    key = hinted_key(terminal, edit screen)
    play(terminal, edit screen, key, "Moves     {count.with_commas()} hinted")
    wait_for(terminal, edit screen, if count < 2_012 { "is a hinge." } else { "2,000 more" })
  }
}

fn hinted_key(terminal: net.Conn, edit screen: tui.Pane) -> Text {
  terminal.add("h".bytes)
  wait_for(terminal, edit screen, "Press ")
  if screen.frame(0).text().contains("counterclockwise.") { "a" } else { "d" }
}

// Takes back all 2,012 swings of that game, and makes them all again.
fn undo_and_redo_2012_moves(terminal: net.Conn, edit screen: tui.Pane) {
  for round in reverse 0..20 {
    play(terminal, edit screen, "u".repeat(100), " {(100 * round + 12).with_commas()} hinted")
  }

  play(terminal, edit screen, "u".repeat(13), "There's nothing to undo.")
  for round in 1..=20 {
    play(terminal, edit screen, "y".repeat(100), " {(100 * round).with_commas()} hinted")
  }

  play(terminal, edit screen, "y".repeat(12), "Packed in 2,012 moves")
}

// Caps Lock is on throughout.
fn fit_10002_moves_in_the_smallest_window(save: Path) {
  in_window(save, 54, 17, (terminal, edit screen) => {
    for round in 1..=100 {
      play(terminal, edit screen, "DA".repeat(50), "Moves        {(100 * round).with_commas()}")
    }

    play(terminal, edit screen, "D\tD", "Packed in 10,002 moves, 10,000 more than the known")
    wait_for(terminal, edit screen, "route. Enter: next level. r: try again.")
    play(terminal, edit screen, "R", "u brings your attempt back")
    play(terminal, edit screen, "NPU", "Packed in 10,002 moves")
    play(terminal, edit screen, "U".repeat(100), "Moves        9,902")
    play(terminal, edit screen, "Y".repeat(100), "Packed in 10,002 moves")
    terminal.add("Q".bytes)
  })
}

fn outlast_a_second_copy_and_a_kill(folder: Path) {
  first = start("{folder}/killed", 80, 24)
  terminal = terminal_of(first)
  var screen = tui.Pane.new(80, 24, 0)
  wait_for(terminal, edit screen, "Level 1")
  play(terminal, edit screen, "d", "Moves        1")

  expect_second_copy_refused("{folder}/killed")
  expect_moves("{folder}/other", 0)

  _ = tasks.sleep(2s)
  _ = exec.stop(first, :kill, 1s)
  expect_moves("{folder}/killed", 1)
}

fn outlast_a_closed_terminal(save: Path) {
  child = start(save, 80, 24)
  terminal = terminal_of(child)
  var screen = tui.Pane.new(80, 24, 0)
  wait_for(terminal, edit screen, "Level 1")
  play(terminal, edit screen, "dad", "Moves        3")
  Net.close(terminal)
  _ = exec.wait_for_end(child)
  expect_moves(save, 3)
}

// The folder goes once before a swing, and once more just before q.
fn outlast_a_removed_folder(folder: Path) {
  save: Path = "{folder}/s"
  in_window(save, 80, 24, (terminal, edit screen) => {
    wait_for_file(save)
    io.remove_tree(folder)
    play(terminal, edit screen, "d", "Moves        1")
    wait_for_file(save)
    expect_second_copy_refused(save)
    io.remove_tree(folder)
    terminal.add("q".bytes)
  })

  expect_moves(save, 1)
}

fn expect_moves(save: Path, count: Int) {
  in_window(save, 80, 24, (terminal, edit screen) => {
    wait_for(terminal, edit screen, "Moves        {count}\n")
    terminal.add("q".bytes)
  })
}

fn expect_second_copy_refused(save: Path) {
  second = start(save, 200, 24)
  refused = terminal_of(second)
  var refusal = tui.Pane.new(200, 24, 0)
  wait_for(refused, edit refusal, "another copy is playing on {save.display()}")
  if not exec.wait_for_end(second) is :exited(1) { panic("the second copy didn't exit with 1") }
}

fn wait_for_file(path: Path) {
  for _ in 0..1000 {
    if io.exists(path) { return }
    _ = tasks.sleep(10ms)
  }

  panic("{path.display()} wasn't written")
}

fn resume_10002_hinted_moves(save: Path) {
  in_window(save, 54, 17, (terminal, edit screen) => {
    terminal.add("h".bytes)
    for round in 1..=100 {
      play(terminal, edit screen, "da".repeat(50), " {(100 * round).with_commas()} hinted")
    }

    terminal.add("dhdq".bytes)
  })

  in_window(save, 54, 17, (terminal, edit screen) => {
    wait_for(terminal, edit screen, "Packed in 10,002 moves with hints, 10,000 more than")
    wait_for(terminal, edit screen, "the known route. Enter: next level. r: try again.")
    wait_for(terminal, edit screen, "Best     10,002 hinted")
    play(terminal, edit screen, "u", "Moves    10,001 hinted")
    play(terminal, edit screen, "n", "needs a window")
    play(terminal, edit screen, "l", "> 2      the meadow")
    terminal.add("q".bytes)
  })
}

fn resume_200_packed_levels(save: Path) {
  keys = List.filled_by(200, at => {
    level.generate(at + 1).route.map(swing => "h{board.key_for(swing.turn)}").join("")
  })

  in_window(save, 80, 24, (terminal, edit screen) => {
    for at, each in keys { play(terminal, edit screen, "{each}\r", "Level {at + 2},") }
    play(terminal, edit screen, "p".repeat(200), "Level 1,")
    terminal.add("q".bytes)
  })

  in_window(save, 80, 24, (terminal, edit screen) => {
    play(terminal, edit screen, "l", "Levels with a best: 200")
    play(terminal, edit screen, "\x1b[B".repeat(250), "> 200    the wilderness  12     12 hinted")
    terminal.add("q".bytes)
  })
}
