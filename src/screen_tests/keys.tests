// What each key picks or does, and the ways in which terminals send it.
import extra/tui
import /src/app { App }
import /src/grid { Square }
import /src/helpers { at, camp_with, first_fold, pole_through, second_fold, squares_where }
import /src/level { Level }
import /src/pole { Pole }
import ./player {
  Player, backspace, down, frame_after, left, on_made_up_level, right, shift_tab, up,
}

// Returns the squares that are highlighted as the held hinge.
fn highlighted(frame: tui.Frame) -> List<Square> {
  squares_where(frame, shown => shown.left.reverse).keys()
}

test "each arrow moves the highlight its own way" {
  expect highlighted(on_made_up_level("{up}{down}{left}")) == [at(5, 4)]
  expect highlighted(on_made_up_level(right)) == [at(6, 4)]
    and highlighted(on_made_up_level("{right}{left}")) == [at(5, 4)]
  expect highlighted(on_made_up_level("d{down}")) == [at(5, 5)]
    and highlighted(on_made_up_level("d{down}{up}")) == [at(5, 4)]
}

test "Tab goes to the next hinge, and Shift-Tab to the one before" {
  known = level.generate(4)
  hinges = known.start.poles.flat_map(each => each.hinges.map(hinge => each.squares[hinge]))
  expect hinges.size > 2 and highlighted(frame_after("\t", known)) == [hinges[1]]
  expect highlighted(frame_after(shift_tab, known)) == [hinges[hinges.size - 1]]
}

test "Space swings the other side" {
  expect on_made_up_level(" ").text().contains("╞═════●━●━━━━━┥")
}

test "u and Backspace each undo one swing" {
  key = each("u", backspace)
  expect on_made_up_level("dad{key}").text().contains("Moves        2")
  expect on_made_up_level("d{key}").runs() == on_made_up_level("").runs()
  expect on_made_up_level(key).text().contains("There's nothing to undo.")
}

// These are from terminfo, for xterm, screen, tmux, rxvt, linux, vt100 and vt220.
test "each named key does the same, whichever way a terminal sends it" {
  (before, usual, other) = each(
    ("d\t", up, "\x1bOA"),
    ("d", down, "\x1bOB"),
    ("", right, "\x1bOC"),
    ("\t", left, "\x1bOD"),
    ("d\td", "\r", "\x1bOM"),
    ("d", backspace, "\x08"),
    ("", shift_tab, "\x1b\t"),
  )

  // It takes a third hinge to tell a step back from a step forward.
  start = camp_with([pole_through([(2, 4), (5, 4), (6, 4), (8, 4), (9, 4)])])
  known = Level.new(1, start, [first_fold, second_fold])
  expected = frame_after("{before}{usual}", known).runs()
  expect expected != frame_after(before, known).runs()
  expect frame_after("{before}{other}", known).runs() == expected
}

test "level 1 can be played with Caps Lock on" {
  var player = Player.on(level.generate(1))
  screen = player.press("D\tD").text()
  expect screen.contains("Packed in 2 moves, the same as the known route.")
  expect player.press("U").text().contains("Moves        1\n")
  expect player.press("N").text().contains("Level 2, the meadow")
  back = player.press("P").text()
  expect back.contains("Level 1, the backyard") and back.contains("Moves        1\n")
  _ = player.press("Q")
  expect player.session.has_quit()
}

// The second window is too small to play in.
test "every capital does just what its small letter does, in any window" {
  set_time_limit(120s)
  size = each((80, 24), (40, 10))
  var before = App.new(level.generate(2))
  before.ask_for_hint()
  before.swing(before.progress.game.level.route[0].turn)

  // This leaves a swing to undo, and another to redo.
  before.swing(before.progress.game.level.route[0].turn.opposite)
  before.undo()
  before.switch_side()
  for letter in "abcdefghijklmnopqrstuvwxyz".char_list() {
    [small, capital] = [letter, letter.upper_ascii()].map(key => {
      var player = Player.new(before, size)
      frame = player.press("{key}")
      (
        frame.runs(),
        player.session.has_quit(),
        player.game().level.number,
        player.game().moves.size,
        player.app.grip,
      )
    }) else panic("there are two keys")

    expect (letter, capital) == (letter, small)
  }
}

test "any keys leave a count of the swings made and not undone" (choices: List<u8>) {
  set_time_limit(120s)
  keys = ["a", "d", "a", "d", " ", "\t", up, down, right, left, "u", "y", "h", "r"]
  var player = Player.on(level.generate(4))
  var positions = List.filled(1, player.game().camp.poles), dropped = List<List<Pole>>()
  var undone = List<List<Pole>>(), mark = "", dropped_mark = ""
  for choice in choices {
    key = keys[choice % keys.size]
    screen = player.press(key).text()
    if key == "h" and not screen.contains("Packed") { mark = " hinted" }
    if key == "r" and positions.size > 1 {
      (dropped, dropped_mark) = (positions.split_off(1), mark)
    }

    if key == "r" { mark = "" }
    if key == "r" and dropped.is_empty() { undone.clear() }
    if key == "u" and not dropped.is_empty() { mark = dropped_mark }
    if key == "u" and positions.size > 1 { undone.push(positions.remove(positions.size - 1)) }
    if key == "y" and dropped.is_empty() and undone.pop() is some(poles) { positions.push(poles) }
    if key == "u" { positions.append(replace(edit dropped, [])) }
    if (key == "a" or key == "d") and positions.last() != player.game().camp.poles {
      positions.push(player.game().camp.poles)
      dropped.clear()
      undone.clear()
    }

    expect positions.last() == player.game().camp.poles
    expect screen.contains("Moves        {positions.size - 1}{mark}\n")
  }
}
