// What fits in a window of each size, and what happens in one that's too small.
import extra/term_ui as ui
import /src/app { App }
import /src/helpers { two_fold_level }
import /src/level
import ./player { Player, on_level, on_made_up_level, words_on }

test "every campsite fits in 80 by 24, with all of its words" {
  screen = on_level(each(1..=12), "").text()
  expect screen.contains("quit") and screen.contains("is a hinge.") and not screen.contains("…")
}

test "levels 1, 2, 4 and 12 show all of their keys in their smallest windows" {
  (number, columns, rows) = each((1, 54, 17), (2, 58, 18), (4, 62, 18), (12, 78, 24))
  screen = on_level(number, "", size: (columns, rows)).text()
  expect screen.contains("level list") and screen.contains("quit") and not screen.contains("…")
}

test "the window that a level asks for is just large enough" {
  screen = on_made_up_level("d", size: (52, 17)).text()
  expect screen.contains("Moves        1") and screen.contains("is a hinge.")
  expect screen.contains("quit") and not screen.contains("…")
  expect on_made_up_level("", size: each((51, 17), (52, 16))).text().contains("needs a window")
}

test "the sidebar names every key in level 1's smallest window" {
  screen = on_level(1, "", size: (54, 17)).text()
  for row in [
    "←↑↓→  pick a hinge",
    "Tab   next hinge",
    "Space other side",
    "a     counterclockwise",
    "d     clockwise",
    "u y   undo, redo",
    "h l   hint, level list",
    "n p   next, previous",
    "r q   restart, quit",
  ] {
    expect screen.contains("{row}\n")
  }
}

test "nothing is cut off in level 1's smallest window, whatever keys are pressed" (
  choices: List<u8>,
) {
  set_time_limit(120s)
  keys = ["a", "d", "d", " ", "\t", "u", "y", "h", "r"]
  var player = Player.on(level.generate(1), size: (54, 17))
  for choice in choices {
    expect not player.press(keys[choice % keys.size]).text().contains("…")
  }
}

test "every screen has room to say Not saved, and loses nothing else to it" {
  (keys, size) = (each("", "a", "hdhd", "l", "n"), each((80, 24), (54, 17), (40, 10)))
  var player = Player.on(level.generate(1), size)
  usual = words_on(player.press(keys))
  warned = words_on(player.look(is_unsaved: true))
  expect warned != usual and warned.replace("Not saved ", "") == usual
}

test "a window that's too small says so, and takes no moves" {
  var player = Player.on(two_fold_level(), size: (40, 10))
  expect player.press("d").text().contains("needs a window of 52 by 17")
  expect player.game().moves.is_empty()
}

test "a window that's too small says which keys still work, and play begins once it's enlarged" {
  var player = Player.on(level.generate(1), size: (40, 10))
  expect player.look().text().trim_end() == """
    This needs a window of 54 by 17.
    p goes back a level, and q quits.
    l lists the levels.
    """
  expect player.press("dl").text().trim_end() == """
    This needs a window of 54 by 17.
    l goes back, and q quits.
    """

  _ = player.press("l")
  player.session.resize((80, 24))
  screen = player.look().text()
  expect screen.contains("Level 1, the backyard") and screen.contains("Moves        0\n")
}

test "p goes back from a campsite that's too large for the window" {
  expect on_made_up_level("nnn", size: (56, 18)).text().contains("needs a window")
  expect on_made_up_level("nnnppp", size: (56, 18)).text().contains("Level 1")
}

// Returns level 1, packed after this many swings to and fro that got nowhere.
fn packed_after(detours: Int, is_hinted: Bool = false) -> App {
  var app = App.new(level.generate(1))
  if is_hinted { app.ask_for_hint() }
  for _ in 0..detours {
    app.swing(:clockwise)
    app.swing(:counterclockwise)
  }

  app.swing(:clockwise)
  app.pick_along(1)
  app.swing(:clockwise)
  app
}

test "the verdict on 10,002 moves fits level 1's smallest window" {
  set_time_limit(120s)
  var player = Player.new(packed_after(5_000), size: (54, 17))
  words = words_on(player.look())
  expect words.contains("Packed in 10,002 moves, 10,000 more than the known route.")
  expect words.ends_with("Enter: next level. r: try again.")
  expect words.contains("Moves 10,002") and not words.contains("…")
}

// Returns how many rows a text needs, if each row takes as many words as it can.
fn fewest_rows(text: Str, columns: Int) -> Int {
  var rows = 1, used = -1
  for word in text.words() {
    used += 1 + word.size
    if used > columns { (rows, used) = (rows + 1, word.size) }
  }

  rows
}

test "the whole verdict shows in any window, and in full words wherever they fit" {
  set_time_limit(120s)
  (detours, count, extra) = each(
    (1, "4", "2"),
    (498, "998", "996"),
    (499, "1,000", "998"),
    (500, "1,002", "1,000"),
    (5_000, "10,002", "10,000"),
  )
  (is_hinted, with_hints, mark) = each((false, "", ""), (true, " with hints", " hinted"))
  var player = Player.new(packed_after(detours, is_hinted))
  comparison = "Packed in {count} moves{with_hints}, {extra} more than the known route."
  full = "{comparison} Enter goes to the next level, and r tries again."
  for columns in [54, 55, 56, 57, 58, 59, 60, 80] {
    for rows in [17, 18, 19, 20, 23, 24] {
      player.session = ui.Session.new((columns, rows))
      frame = player.look()
      top = frame.text().lines().find_where(line => line.contains("Packed"))
        else panic("no verdict")
      fits = fewest_rows(full, columns) <= rows - top
      words = words_on(frame)
      expect words.ends_with(
        if fits { full } else { "{comparison} Enter: next level. r: try again." }
      )
      expect words.contains("Moves {count}{mark} ") and words.contains("r q restart, quit")
      expect words.contains("Best {count}{mark} ")
    }
  }
}
