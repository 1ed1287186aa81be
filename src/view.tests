// What a level shows in play: the count and the verdict, refusals, passing swings and landing
// lines. The other tests of the screen are in screen_tests/.
import ./helpers {
  at, drawn_as_pole, first_fold, invisible_squares, marked, pole_squares, read_board, red_squares,
  second_fold, squares_where, two_fold_level,
}
import ./level { Level }
import ./screen_tests/player {
  Player, down, frame_after, on_level, on_made_up_level, shift_tab, words_on,
}
import ./camp
import ./grid

// README.md shows this screen.
test "level 1 opens on this screen, in the middle of the window" {
  expect on_level(1, "", size: (58, 19)).text().trim_end() == """

      Back in the Tent Bag   Level 1, the backyard

      ▒▒▒▒▒▒▒▒▒▒▒▒▒▒▒▒▒▒▒▒▒▒▒▒▒▒▒▒▒▒  Moves        0
      ▒▒· · · · [==]· · · · · · · ▒▒  Known route  2
      ▒▒· · · · d · · · · · · · · ▒▒
      ▒▒· · · · ╭╌╌╌╌╌╌╌╌╌╮ · · · ▒▒  ←↑↓→  pick a hinge
      ▒▒· · · · ╎ · · · · ╎ · · · ▒▒  Tab   next hinge
      ▒▒· ╞═════●━●━━━━━┥ ╎ · · · ▒▒  Space other side
      ▒▒· · · /\\╰╌╌╌╌╌╌╌╌╌╯ /\\· · ▒▒  a     counterclockwise
      ▒▒· · · · │ · · · /\\· · · · ▒▒  d     clockwise
      ▒▒· · · /\\a · · · · · · · · ▒▒  u y   undo, redo
      ▒▒· · · · · · · · · · · · · ▒▒  h l   hint, level list
      ▒▒▒▒▒▒▒▒▒▒▒▒▒▒▒▒▒▒▒▒▒▒▒▒▒▒▒▒▒▒  n p   next, previous
                                      r q   restart, quit

      Fold every pole into the bag's outline.
      Each corner and ● is a hinge.
    """
}

test "swings are counted beside the known route" {
  expect on_made_up_level("").text().contains("Moves        0")
    and on_made_up_level("").text().contains("Known route  2")
  expect on_made_up_level("d").text().contains("Moves        1")
  expect on_made_up_level(each("du", "dar", "a")).text().contains("Moves        0")
}

test "packing the bag compares the count with the known route" {
  pick = each("\t", down, shift_tab)
  expect on_made_up_level("d{pick}d")
    .text()
    .contains("Packed in 2 moves, the same as the known route.")
  expect on_made_up_level("dad{pick}d")
    .text()
    .contains("Packed in 4 moves, 2 more than the known route.")
  expect not on_made_up_level("d{pick}").text().contains("Packed")
}

test "a game that beats the known route is told so" {
  detour = [first_fold, first_fold.reversed(), first_fold, second_fold]
  screen = frame_after("d\td", Level.new(1, two_fold_level().start, detour)).text()
  expect screen.contains("Packed in 2 moves, 2 fewer than the known route!")
  expect screen.contains("Moves        2") and screen.contains("Known route  4")
}

test "a packed bag is drawn with nothing held, and no landing lines" {
  var player = Player.on(two_fold_level())
  player.session.send_keys("d\td")
  for _ in 1..swing_steps {
    _ = player.look()
    player.session.advance(step_time)
  }

  frame = player.look()
  expect drawn_as_pole(frame) == Set.of(player.game().camp.bag.squares())
  expect squares_where(frame, shown => shown.left.reverse or shown.text == "a ").is_empty()
}

test "a refusal says what's in the way" {
  expect on_made_up_level("a").text().contains("No room: that swing would hit a tree.")
  expect on_made_up_level("dd").text().contains("No room: that swing would hit its own pole.")
}

test "a refusal lists several things in one sentence" {
  var start = two_fold_level().start
  for square in [at(3, 2), at(4, 2)] { start.add_obstacle(square, :cooler) }
  start.add_obstacle(at(3, 3), :tree)
  screen = frame_after(" d", Level.new(1, start, [first_fold, second_fold])).text()
  expect screen.contains("No room: that swing would hit the cooler and a tree.")
}

fn has_marked_tree(frame: tui.Frame) -> Bool {
  frame.runs().any(runs => runs.any(run => run.text == "/\\" and run.style.reverse))
}

test "a refusal shows the swept area and the blocker, until the next key" {
  expect has_marked_tree(on_made_up_level("a")) and not has_marked_tree(on_made_up_level("a "))
  expect on_made_up_level("a").text().contains("│ : /\\: : ")
}

test "with 16 colors, the tree that blocks a swing is all that's red" {
  expect red_squares(on_made_up_level("a")).keys() == [at(7, 2)]
}

// Returns the words for the things on these squares.
fn things_on(site: camp.Camp, held_pole: Size, squares: [grid.Square]) -> Set<Text> {
  var things = Set<Text>()
  for square in squares {
    if not site.ground.has(square) { things.add("the fence") }
    if site.obstacles.get(square) == :tree { things.add("a tree") }
    if site.obstacles.get(square) == :cooler { things.add("the cooler") }
    for i, each in site.poles {
      if each.squares.has(square) {
        things.add(if i == held_pole { "its own pole" } else { "another pole" })
      }
    }
  }

  things
}

test "each refused key shows all of its blockers, names them, and moves nothing" {
  set_time_limit(120s)
  var named = Set<Text>()
  for number in [1, 4, 8] {
    var player = Player.on(level.generate(number))
    site = player.game().level.start
    for _ in 0..site.poles.sum(each => each.hinges.size) {
      for (keys, turn) in [
        ("\ta", grid.Turn.counterclockwise),
        ("d", :clockwise),
        (" a", :counterclockwise),
        ("d", :clockwise),
      ] {
        frame = player.press(keys)
        blockers = site.blockers(player.app.grip.swing(turn))
        expect marked(frame) == Set.of(blockers)
        if blockers.is_empty() {
          expect frame.text().contains("Moves        1") and not frame.text().contains("No room")
          player.session.send_keys("u")
          continue
        }

        expect frame.text().contains("Moves        0")
          and drawn_as_pole(frame) == pole_squares(site)

        // The message may wrap in the middle of a name.
        message = words_on(frame)
        things = things_on(site, player.app.grip.pole, blockers)
        for thing in ["the fence", "a tree", "the cooler", "its own pole", "another pole"] {
          expect message.count(thing) == if things.has(thing) { 1 } else { 0 }
        }

        expect message.count(" and ") == min(things.size - 1, 1)
        named.add_all(things)
      }
    }
  }

  expect named.size == 5
}

test "a swing is shown passing over the ground, and then at rest" {
  var player = Player.on(two_fold_level())
  player.session.send_keys("d")
  for _ in 1..swing_steps {
    expect player.look().text().count("•") >= 3
    player.session.advance(step_time)
  }

  screen = player.look().text()
  expect not screen.contains("•")
    and screen.contains("┝━━━━━┓")
    and player.session.next_timeout() is none
}

test "a swing is shown going the way that it went, over the squares that it swept" {
  var player = Player.on(level.generate(each(1, 4, 9)))
  route = copy player.game().level.route
  for swing in route {
    before = copy player.game().camp
    player.session.send_keys(if swing.turn is :clockwise { "hd" } else { "ha" })
    for _ in 1..swing_steps {
      passing = squares_where(player.look(), shown => shown.text == "• ")
      expect not passing.is_empty() and passing.all(square => before.sweeps(swing, square))
      player.session.advance(step_time)
    }

    expect drawn_as_pole(player.look()) == pole_squares(player.game().camp)
  }
}

test "a pole's tip goes steadily from where it was to where it lands" {
  var player = Player.on(two_fold_level())
  player.session.send_keys("d")

  // The tip is four squares from the hinge at (5, 4), and turns by 15 degrees at each step.
  for tip in [at(9, 5), at(8, 6), at(8, 7), at(7, 7), at(6, 8)] {
    frame = player.look()
    expect squares_where(frame, shown => shown.text == "• ").has(tip)
    expect drawn_as_pole(frame) == Set.of([at(2, 4), at(3, 4), at(4, 4), at(5, 4)])
    player.session.advance(step_time)
  }
}

// Returns the first character that a square shows. Columns and rows count from 1, inside the fence.
fn mark_at(frame: tui.Frame, column: Int, row: Int) -> Char? {
  read_board(frame).get(at(column - 1, row - 1))?.text.char_list().first()
}

test "level 1 shows the left side of the bag, which its landing lines run along" {
  for keys in ["", "a"] {
    frame = on_level(1, keys)
    expect [3, 4, 6].map(row => mark_at(frame, 5, row)) == ['╭', '╎', '╰']
    if keys == "" {
      expect mark_at(frame, 5, 2) == 'd' and mark_at(frame, 5, 8) == 'a'
    } else {
      expect frame.text().contains("No room: that swing would hit a tree.")
    }
  }
}

test "on level 12, the line whose tip is on the fence still has its letter" {
  frame = on_level(12, "")
  expect mark_at(frame, 20, 3) == 'd' and mark_at(frame, 25, 13) == 'a'
}

test "with 16 colors, the landing lines still show where they cross the bag" {
  known = level.generate(4)
  frame = frame_after("", known)
  lines = squares_where(frame, shown => shown.text == "──" or shown.text == "│ ")
  expect lines.any(square => known.start.bag.has(square))
  expect lines.intersection(invisible_squares(frame, :ansi16)).size == 0
}
