import ./helpers {
  at, drawn_as_pole, first_fold, invisible_squares, marked, pole_squares, read_board, red_squares,
  second_fold, squares_where, two_fold_level,
}
import ./level { Level }
import ./screen_tests/player {
  Player, above_message, backspace, down, escape, frame_after, level_1_at_rest, level_1_best,
  on_level, on_made_up_level, right, shift_tab, words_on,
}

test "swings are counted beside the known route" {
  expect on_made_up_level("").text().contains("Moves        0")
    and on_made_up_level("").text().contains("Known route  2")
  expect on_made_up_level("d").text().contains("Moves        1")
  expect on_made_up_level(each("du", "dar", "a")).text().contains("Moves        0")
}

test "packing the bag compares the count with the known route" {
  pick = each("\t", down, shift_tab)
  expect on_made_up_level("d{pick}d")
    .text()
    .contains("Packed in 2 moves, the same as the known route.")
  expect on_made_up_level("dad{pick}d")
    .text()
    .contains("Packed in 4 moves, 2 more than the known route.")
  expect not on_made_up_level("d{pick}").text().contains("Packed")
}

test "a game that beats the known route is told so" {
  detour = [first_fold, first_fold.reversed(), first_fold, second_fold]
  screen = frame_after("d\td", Level.new(1, two_fold_level().start, detour)).text()
  expect screen.contains("Packed in 2 moves, 2 fewer than the known route!")
  expect screen.contains("Moves        2") and screen.contains("Known route  4")
}

test "a refusal says what's in the way" {
  expect on_made_up_level("a").text().contains("No room: that swing would hit a tree.")
  expect on_made_up_level("dd").text().contains("No room: that swing would hit its own pole.")
}

fn has_marked_tree(frame: tui.Frame) -> Bool {
  frame.runs().any(runs => runs.any(run => run.text == "/\\" and run.style.reverse))
}

test "a refusal shows the swept area and the blocker, until the next key" {
  expect has_marked_tree(on_made_up_level("a")) and not has_marked_tree(on_made_up_level("a "))
  expect on_made_up_level("a").text().contains("│ : /\\: : ")
}

// Returns the words for the things on these squares.
fn things_on(site: Camp, held_pole: Size, squares: [Square]) -> Set<Text> {
  var things = Set<Text>()
  for square in squares {
    if not site.ground.has(square) { things.add("the fence") }
    if site.obstacles.get(square) == :tree { things.add("a tree") }
    if site.obstacles.get(square) == :cooler { things.add("the cooler") }
    for i, each in site.poles {
      if each.squares.has(square) {
        things.add(if i == held_pole { "its own pole" } else { "another pole" })
      }
    }
  }

  things
}

test "each refused key shows all of its blockers, names them, and moves nothing" {
  set_time_limit(120s)
  var named = Set<Text>()
  for number in [1, 4, 8] {
    var player = Player.on(level.generate(number))
    site = player.game().level.start
    for _ in 0..site.poles.sum(each => each.hinges.size) {
      for (keys, turn) in [
        ("\ta", Turn.counterclockwise),
        ("d", :clockwise),
        (" a", :counterclockwise),
        ("d", :clockwise),
      ] {
        frame = player.press(keys)
        blockers = site.blockers(player.app.grip.swing(turn))
        expect marked(frame) == Set.of(blockers)
        if blockers.is_empty() {
          expect frame.text().contains("Moves        1") and not frame.text().contains("No room")
          player.session.send_keys("u")
          continue
        }

        expect frame.text().contains("Moves        0")
          and drawn_as_pole(frame) == pole_squares(site)

        // The message may wrap in the middle of a name.
        message = words_on(frame)
        things = things_on(site, player.app.grip.pole, blockers)
        for thing in ["the fence", "a tree", "the cooler", "its own pole", "another pole"] {
          expect message.count(thing) == if things.has(thing) { 1 } else { 0 }
        }

        expect message.count(" and ") == min(things.size - 1, 1)
        named.add_all(things)
      }
    }
  }

  expect named.size == 5
}

test "a refusal lists several things in one sentence" {
  var start = two_fold_level().start
  for square in [at(3, 2), at(4, 2)] { start.add_obstacle(square, :cooler) }
  start.add_obstacle(at(3, 3), :tree)
  screen = frame_after(" d", Level.new(1, start, [first_fold, second_fold])).text()
  expect screen.contains("No room: that swing would hit the cooler and a tree.")
}

test "a swing is shown passing over the ground, and then at rest" {
  var player = Player.on(two_fold_level())
  player.session.send_keys("d")
  for _ in 1..swing_steps {
    expect player.look().text().count("•") >= 3
    player.session.advance(step_time)
  }

  screen = player.look().text()
  expect not screen.contains("•")
    and screen.contains("┝━━━━━┓")
    and player.session.next_timeout() is none
}

test "a swing is shown going the way that it went, over the squares that it swept" {
  var player = Player.on(level.generate(each(1, 4, 9)))
  route = copy player.game().level.route
  for swing in route {
    before = copy player.game().camp
    player.session.send_keys(if swing.turn is :clockwise { "hd" } else { "ha" })
    for _ in 1..swing_steps {
      passing = squares_where(player.look(), shown => shown.text == "• ")
      expect not passing.is_empty() and passing.all(square => before.sweeps(swing, square))
      player.session.advance(step_time)
    }

    expect drawn_as_pole(player.look()) == pole_squares(player.game().camp)
  }
}

test "a pole's tip goes steadily from where it was to where it lands" {
  var player = Player.on(two_fold_level())
  player.session.send_keys("d")

  // The tip is four squares from the hinge at (5, 4), and turns by 15 degrees at each step.
  for tip in [at(9, 5), at(8, 6), at(8, 7), at(7, 7), at(6, 8)] {
    frame = player.look()
    expect squares_where(frame, shown => shown.text == "• ").has(tip)
    expect drawn_as_pole(frame) == Set.of([at(2, 4), at(3, 4), at(4, 4), at(5, 4)])
    player.session.advance(step_time)
  }
}

test "r takes back every swing, even from a packed bag" {
  // Packing the bag has set a best, which stays.
  expect above_message(on_made_up_level("d\tdr")) == above_message(on_made_up_level("d\tduu"))
  expect read_board(on_made_up_level("d\tdr")) == read_board(on_made_up_level(""))
  expect above_message(on_made_up_level("dadr")) == above_message(on_made_up_level(""))
}

test "a packed bag is drawn with nothing held, and no landing places" {
  var player = Player.on(two_fold_level())
  player.session.send_keys("d\td")
  for _ in 1..swing_steps {
    _ = player.look()
    player.session.advance(step_time)
  }

  frame = player.look()
  expect drawn_as_pole(frame) == Set.of(player.game().camp.bag.squares())
  expect squares_where(frame, shown => shown.left.reverse or shown.text == "a ").is_empty()
}

test "with 16 colors, the tree that blocks a swing is all that's red" {
  expect red_squares(on_made_up_level("a")).keys() == [at(7, 2)]
}

test "with 16 colors, the landing lines still show where they cross the bag" {
  known = level.generate(4)
  frame = frame_after("", known)
  lines = squares_where(frame, shown => shown.text == "──" or shown.text == "│ ")
  expect lines.any(square => known.start.bag.has(square))
  expect lines.intersection(invisible_squares(frame, :ansi16)).size == 0
}

// Returns the first character that a square shows. Columns and rows count from 1, inside the fence.
fn mark_at(frame: tui.Frame, column: Int, row: Int) -> Char? {
  read_board(frame).get(at(column - 1, row - 1))?.text.char_list().first()
}

test "level 1 shows the left side of the bag, which its landing lines run along" {
  for keys in ["", "a"] {
    frame = on_level(1, keys)
    expect [3, 4, 6].map(row => mark_at(frame, 5, row)) == ['╭', '╎', '╰']
    if keys == "" {
      expect mark_at(frame, 5, 2) == 'd' and mark_at(frame, 5, 8) == 'a'
    } else {
      expect frame.text().contains("No room: that swing would hit a tree.")
    }
  }
}

test "on level 12, the line whose tip is on the fence still has its letter" {
  frame = on_level(12, "")
  expect mark_at(frame, 20, 3) == 'd' and mark_at(frame, 25, 13) == 'a'
}

test "undo brings back a restarted attempt, even after a refusal and a hint" {
  expect level_1_at_rest("dr").text().contains("Moves        0\n")
  expect read_board(level_1_at_rest("dr")) == read_board(level_1_at_rest(""))
  expect level_1_at_rest("dra").text().contains("No room")
  expect level_1_at_rest("drahu").runs() == level_1_at_rest("d").runs()
  expect level_1_at_rest("drahu").text().contains("Moves        1\n")
  expect level_1_at_rest("drahuu").runs() == level_1_at_rest("").runs()
  expect level_1_at_rest("drahuuu").text().contains("There's nothing to undo.")
}

test "each level keeps its own attempt, through a second restart and play on another" {
  expect level_1_at_rest("d\tdrrnu").text().contains("There's nothing to undo.")
  expect level_1_at_rest("d\tdrrnuha").text().contains("Moves        1 hinted\n")
  back = level_1_at_rest("d\tdrrnuharp{backspace}")
  expect back.text().contains("Packed in 2 moves, the same as the known route.")
  expect back.runs() == level_1_at_rest("d\td").runs()
  expect level_1_at_rest("d\tdrrnuharp{backspace}nu").runs() == level_1_at_rest("nha").runs()
}

test "a new swing ends the kept attempt" {
  expect level_1_at_rest("d\tdrdu").runs() == level_1_at_rest("d\tduu").runs()
  expect level_1_at_rest("drdu").runs() == level_1_at_rest("").runs()
  expect level_1_at_rest("d\tdrduu").text().contains("There's nothing to undo.")
}

test "the screen offers the attempt back just while one is kept" {
  offer = "u brings your attempt back, until you make a swing."
  for keys in ["dr", "d\tdr", "drr", "dr\t", "dra ", "drnp"] {
    expect on_level(1, keys, size: (54, 17)).text().contains(offer)
  }

  for keys in ["r", "dur", "dru", "druu", "drd", "drdu", "drn"] {
    expect level_1_at_rest(keys).text().contains("Fold every pole")
      and not level_1_at_rest(keys).text().contains(offer)
  }
}

const nothing_to_redo = "There's nothing to redo."

// Returns whether these keys on level 1 leave this many moves, and y then has nothing to redo.
fn has_nothing_to_redo(keys: Str, count: Int) -> Bool {
  screen = level_1_at_rest("{keys}y").text()
  screen.contains(nothing_to_redo) and screen.contains("Moves        {count}\n")
}

test "y redoes the undone swings in the order that they were made, as far as the verdict" {
  expect level_1_at_rest("d\tduu").text().contains("Moves        0\n")
  expect level_1_at_rest("d\tduuy").text().contains("Moves        1\n")
  expect read_board(level_1_at_rest("d\tduuy")) == read_board(level_1_at_rest("d"))

  packed = level_1_at_rest("d\tduuyy")
  expect packed.text().contains("Packed in 2 moves, the same as the known route.")
  expect packed.text().contains("Moves        2\n") and level_1_best("d\tduuyy") == "2"
  expect level_1_at_rest("d\tduuyyy").runs() == packed.runs()
}

test "with nothing to redo, y says so and changes nothing else" {
  expect has_nothing_to_redo("", 0) and has_nothing_to_redo("yd", 1)
  before = each("", "d", "d\t ", "hd", "dr")
  expect above_message(level_1_at_rest("{before}y")) == above_message(level_1_at_rest(before))
}

test "a redone swing is shown passing like any other, and y doesn't cut short a packing" {
  expect on_made_up_level("duy").runs() == on_made_up_level("d").runs()
  expect on_made_up_level(each("d\tduy", "d\tdy")).runs() == on_made_up_level("d\td").runs()
  expect on_made_up_level("duy").text().contains("•")
}

test "a redone swing's hinge and side are held, whatever was held before" {
  expect level_1_at_rest("dua").text().contains("No room: that swing would hit a tree.")
  expect level_1_at_rest("dua\t llY").text().contains("Moves        1\n")
  expect level_1_at_rest("dua\t llY").runs() == level_1_at_rest("d").runs()
  expect level_1_at_rest("dua\t llYa").text().contains("Moves        2\n")
  expect read_board(level_1_at_rest("dua\t llYa")) == read_board(level_1_at_rest(""))
}

test "undone swings wait through keys that don't swing, restart or leave the level" {
  between = each("\t", " ", right, "a", "u", "p", "\r", "l\r", "l{down}{escape}")
  var player = Player.on(level.generate(1))
  _ = player.press("du{between}")

  // This is sent by itself, since Esc and y together are Alt-y.
  expect player.press("y").runs() == on_level(1, "d").runs()
}

test "a hint leaves undone swings waiting, and redoing them leaves its mark" {
  expect level_1_at_rest("duhy").runs() == level_1_at_rest("hd").runs()
  expect level_1_at_rest("d\tduhy").text().contains("Packed in 2 moves with hints")
  expect level_1_best("d\tduhy") == "2"
}

test "a new swing drops the undone swings, even if it's the one that was undone" {
  expect has_nothing_to_redo("dauud", 1)
}

test "going to another level drops the undone swings, whichever way it's done" {
  expect has_nothing_to_redo(each("dun", "dunp", "dul{down}\rp", "daurnp"), 0)
  expect has_nothing_to_redo("daurnpu", 1)
}

test "undone swings wait with a restarted attempt, and y doesn't lose that" {
  expect has_nothing_to_redo("d\tdur", 0)
  expect words_on(on_level(1, "d\tdury", size: (54, 17)))
    .ends_with("{nothing_to_redo} u brings your attempt back, until you make a swing.")
  expect level_1_at_rest("d\tdur{each("", "y", "r")}uy").runs() == level_1_at_rest("d\td").runs()
  expect has_nothing_to_redo("d\tdurd", 1)
}

test "r with no moves drops the undone swings, so a hinted packing isn't redone as unhinted" {
  redone = "hdhduuryy"
  expect words_on(level_1_at_rest(redone)).ends_with(nothing_to_redo)
    and level_1_best(redone) == "2 hinted"
  expect level_1_at_rest(redone).text().contains("Moves        0\n")
  expect has_nothing_to_redo("{redone}dur", 0)
  expect level_1_best("{redone}duryd\td") == "2"
}

test "level 12, packed by its hints, can't be redone as an unhinted packing after r" {
  far = level.generate(12)
  hints = far.route.map(swing => "h{board.key_for(swing.turn)}").join("")
  screen = frame_after("{hints}{"u".repeat(12)}r{"y".repeat(12)}", far).text()
  expect screen.contains("Moves        0\n") and screen.contains("Best         12 hinted\n")
}

test "hinted swings wait behind a kept attempt through a second r, and stay hinted" {
  expect words_on(level_1_at_rest("hdhdurry"))
    .ends_with("{nothing_to_redo} u brings your attempt back, until you make a swing.")
  expect words_on(level_1_at_rest("hdhdurryuy"))
    .contains("Packed in 2 moves with hints, the same as the known route.")
  expect level_1_best("hdhdurryuy") == "2 hinted"
}

test "y doesn't redo a restart" { expect has_nothing_to_redo("dru", 1) }

test "undoing too often loses nothing, and a redone swing can be undone again" {
  var player = Player.on(level.generate(2))
  verdict = "Packed in 3 moves, the same as the known route."
  expect player.press("\t\t\ta\t\t\td\t\t\ta").text().contains(verdict)
  expect player.press("uuuuu").text().contains("There's nothing to undo.")
  expect player.press("yyuyy").text().contains(verdict)
}

test "y does nothing in the list, or in a window that's too small" {
  var player = Player.on(level.generate(1), size: (54, 17))
  expect player.press("dulyl").text().contains("Moves        0\n")
  player.session.resize((53, 17))
  expect player.press("yY").text().contains("needs a window of 54 by 17")
  player.session.resize((54, 17))
  expect player.look().text().contains("Moves        0\n")
  expect player.press("y").text().contains("Moves        1\n")
}
