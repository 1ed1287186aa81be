// Going from one level to another, by keys and by the list.
import extra/tui
import /src/app { App }
import /src/level
import ./player {
  Player, backspace, down, escape, left, level_1_at_rest, on_level, on_made_up_level, right,
  shift_tab, up,
}

test "Enter goes on only from a packed bag, and n and p from anywhere" {
  expect on_made_up_level(each("\r", "p", "np")).text().contains("Level 1, the backyard")
  expect on_made_up_level(each("d\td\r", "n", "nnp")).text().contains("Level 2, the meadow")
}

test "a level is as the player left it when they come back" {
  expect on_made_up_level("dn").text().contains("Moves        0")
  expect on_made_up_level("dnnpp").text().contains("Moves        1")
  expect on_made_up_level("dnpunp").text().contains("Moves        0")
  expect on_made_up_level("dn{each("a", "d", "u", "r", "h", " ", "\t")}p")
    .text()
    .contains("Moves        1")
}

test "a level opens at its first hinge, whatever was held when it was left" {
  expect level_1_at_rest("\t np").runs() == level_1_at_rest("").runs()
  screen = level_1_at_rest("\t npd\tnpd").text()
  expect screen.contains("No room: that swing would hit its own pole.")
  expect screen.contains("Moves        1\n")
}

test "there's nothing after the largest level number" {
  expect on_level(Int.max_value(), "n").text().contains("Level {Int.max_value()}")
}

// Returns the list's rows, with one space between their words.
fn listed(frame: tui.Frame) -> List<Text> {
  frame.text()
    .lines()
    .filter(line => line.contains("  the "))
    .map(line => line.words().list().join(" "))
}

fn chosen_row(frame: tui.Frame) -> Text? {
  copy listed(frame).first_where(row => row.starts_with(">"))
}

test "l opens the list, with each level's best and the moves of a game under way" {
  expect on_made_up_level("").text().contains("h l   hint, level list")
  var player = Player.on(level.generate(1))
  _ = player.press("d\td\rha")
  player.app.open_level(40)
  list = player.press("l")
  expect list.text().contains("with a best: 1\n") and list.text().contains("known route: 1\n")
  expect listed(list).size == 13 and not list.text().contains("▒")
  expect listed(list)[..2] == ["1 the backyard 2 2 -", "2 the meadow 3 - 1"]
  expect listed(list)[11..] == ["12 the wilderness 12 - -", "> 40 the wilderness 12 - -"]
  expect player.press("{down}drn").runs() == list.runs()

  screen = player.press("{up.repeat(11)}\r").text()
  expect screen.contains("Level 2, the meadow") and screen.contains("Moves        1 hinted")
  expect listed(player.press("L")).last() == "12 the wilderness 12 - -"
}

test "a later level is listed for its moves, its kept attempt or its best, but not for a hint" {
  var app = App.new(level.generate(1))
  for (number, swings) in [(30, 1), (20, 12), (25, 0), (13, 1)] {
    app.open_level(number)
    app.ask_for_hint()
    for step in 0..swings {
      app.ask_for_hint()
      app.swing(app.progress.game.level.route[step].turn)
    }

    if number == 13 { app.restart() }
    if number == 20 {
      for _ in 0..12 { app.undo() }
    }
  }

  app.open_level(1)
  var player = Player.new(app)
  expect listed(player.press("l"))[12..]
    == ["13 the wilderness 12 - -", "20 the wilderness 12 12 hinted -", "30 the wilderness 12 - 1"]
}

test "Up and Down stop at the ends of the list" {
  expect chosen_row(on_made_up_level("l{up}{up}{down}")) == "> 2 the meadow 3 - -"
  expect chosen_row(on_made_up_level("l{down.repeat(14)}{up}")) == "> 11 the thicket 10 - -"
}

test "going back from the list changes nothing, not even the held side or a refusal" {
  before = each("d\t ", "a", "h", "d\td", "dr")
  back = each("l", escape, "{up}\r")
  expect level_1_at_rest("{before}l{down}{back}").runs() == level_1_at_rest(before).runs()
}

test "only the list's own keys do anything there" {
  var player = Player.on(level.generate(2))
  list = player.press("hal")
  others = ["\t", shift_tab, backspace, right, left, "\x1b[H", "\x1b[F", "\x1b[5~", "\x1b[6~"]
  for key in others { expect player.press(key).runs() == list.runs() }

  expect player.press("abcdefghijkmnoprstuvwxyz ADURHNP").runs() == list.runs()
  expect player.game().moves.size == 1 and player.app.grip == player.game().level.route[0].grip()
  expect not player.session.has_quit()
  _ = player.press("q")
  expect player.session.has_quit()
}

test "the list works in 54 by 17, even from a level that doesn't fit" {
  expect on_made_up_level("n", size: (54, 17)).text().contains("l lists the levels.")
  list = on_made_up_level("nl", size: (54, 17))
  expect listed(list).size == 12 and chosen_row(list) == "> 2 the meadow 3 - -"
  expect list.text().contains("q quit") and not list.text().contains("…")
  expect on_made_up_level("nl{up}\r", size: (54, 17)).text().contains("Level 1, the backyard")
  expect on_made_up_level("l", size: each((53, 17), (54, 16))).text().contains("window of 54 by 17")
}
