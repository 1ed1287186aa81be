// Redoing swings, and how long the undone ones wait.
import /src/board
import /src/helpers { read_board }
import /src/level
import ./player {
  Player, above_message, down, escape, frame_after, level_1_at_rest, level_1_best, on_level,
  on_made_up_level, right, words_on,
}

const nothing_to_redo = "There's nothing to redo."

// Returns whether these keys on level 1 leave this many moves, and y then has nothing to redo.
fn has_nothing_to_redo(keys: Str, count: Int) -> Bool {
  screen = level_1_at_rest("{keys}y").text()
  screen.contains(nothing_to_redo) and screen.contains("Moves        {count}\n")
}

test "y redoes the undone swings in the order that they were made, as far as the verdict" {
  expect level_1_at_rest("d\tduu").text().contains("Moves        0\n")
  expect level_1_at_rest("d\tduuy").text().contains("Moves        1\n")
  expect read_board(level_1_at_rest("d\tduuy")) == read_board(level_1_at_rest("d"))

  packed = level_1_at_rest("d\tduuyy")
  expect packed.text().contains("Packed in 2 moves, the same as the known route.")
  expect packed.text().contains("Moves        2\n") and level_1_best("d\tduuyy") == "2"
  expect level_1_at_rest("d\tduuyyy").runs() == packed.runs()
}

test "with nothing to redo, y says so and changes nothing else" {
  expect has_nothing_to_redo("", 0) and has_nothing_to_redo("yd", 1)
  before = each("", "d", "d\t ", "hd", "dr")
  expect above_message(level_1_at_rest("{before}y")) == above_message(level_1_at_rest(before))
}

test "a redone swing is shown passing like any other, and y doesn't cut short a packing" {
  expect on_made_up_level("duy").runs() == on_made_up_level("d").runs()
  expect on_made_up_level(each("d\tduy", "d\tdy")).runs() == on_made_up_level("d\td").runs()
  expect on_made_up_level("duy").text().contains("•")
}

test "a redone swing's hinge and side are held, whatever was held before" {
  expect level_1_at_rest("dua").text().contains("No room: that swing would hit a tree.")
  expect level_1_at_rest("dua\t llY").text().contains("Moves        1\n")
  expect level_1_at_rest("dua\t llY").runs() == level_1_at_rest("d").runs()
  expect level_1_at_rest("dua\t llYa").text().contains("Moves        2\n")
  expect read_board(level_1_at_rest("dua\t llYa")) == read_board(level_1_at_rest(""))
}

test "undoing too often loses nothing, and a redone swing can be undone again" {
  var player = Player.on(level.generate(2))
  verdict = "Packed in 3 moves, the same as the known route."
  expect player.press("\t\t\ta\t\t\td\t\t\ta").text().contains(verdict)
  expect player.press("uuuuu").text().contains("There's nothing to undo.")
  expect player.press("yyuyy").text().contains(verdict)
}

test "y does nothing in the list, or in a window that's too small" {
  var player = Player.on(level.generate(1), size: (54, 17))
  expect player.press("dulyl").text().contains("Moves        0\n")
  player.session.resize((53, 17))
  expect player.press("yY").text().contains("needs a window of 54 by 17")
  player.session.resize((54, 17))
  expect player.look().text().contains("Moves        0\n")
  expect player.press("y").text().contains("Moves        1\n")
}

test "y doesn't redo a restart" { expect has_nothing_to_redo("dru", 1) }

test "undone swings wait through keys that don't swing, restart or leave the level" {
  between = each("\t", " ", right, "a", "u", "p", "\r", "l\r", "l{down}{escape}")
  var player = Player.on(level.generate(1))
  _ = player.press("du{between}")

  // This is sent by itself, since Esc and y together are Alt-y.
  expect player.press("y").runs() == on_level(1, "d").runs()
}

test "a hint leaves undone swings waiting, and redoing them leaves its mark" {
  expect level_1_at_rest("duhy").runs() == level_1_at_rest("hd").runs()
  expect level_1_at_rest("d\tduhy").text().contains("Packed in 2 moves with hints")
  expect level_1_best("d\tduhy") == "2"
}

test "undone swings wait with a restarted attempt, and y doesn't lose that" {
  expect has_nothing_to_redo("d\tdur", 0)
  expect words_on(on_level(1, "d\tdury", size: (54, 17)))
    .ends_with("{nothing_to_redo} u brings your attempt back, until you make a swing.")
  expect level_1_at_rest("d\tdur{each("", "y", "r")}uy").runs() == level_1_at_rest("d\td").runs()
  expect has_nothing_to_redo("d\tdurd", 1)
}

test "hinted swings wait behind a kept attempt through a second r, and stay hinted" {
  expect words_on(level_1_at_rest("hdhdurry"))
    .ends_with("{nothing_to_redo} u brings your attempt back, until you make a swing.")
  expect words_on(level_1_at_rest("hdhdurryuy"))
    .contains("Packed in 2 moves with hints, the same as the known route.")
  expect level_1_best("hdhdurryuy") == "2 hinted"
}

test "a new swing drops the undone swings, even if it's the one that was undone" {
  expect has_nothing_to_redo("dauud", 1)
}

test "going to another level drops the undone swings, whichever way it's done" {
  expect has_nothing_to_redo(each("dun", "dunp", "dul{down}\rp", "daurnp"), 0)
  expect has_nothing_to_redo("daurnpu", 1)
}

test "r with no moves drops the undone swings, so a hinted packing isn't redone as unhinted" {
  redone = "hdhduuryy"
  expect words_on(level_1_at_rest(redone)).ends_with(nothing_to_redo)
    and level_1_best(redone) == "2 hinted"
  expect level_1_at_rest(redone).text().contains("Moves        0\n")
  expect has_nothing_to_redo("{redone}dur", 0)
  expect level_1_best("{redone}duryd\td") == "2"
}

test "level 12, packed by its hints, can't be redone as an unhinted packing after r" {
  far = level.generate(12)
  hints = far.route.map(swing => "h{board.key_for(swing.turn)}").join("")
  screen = frame_after("{hints}{"u".repeat(12)}r{"y".repeat(12)}", far).text()
  expect screen.contains("Moves        0\n") and screen.contains("Best         12 hinted\n")
}
