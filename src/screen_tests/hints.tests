// Hints, the mark that they leave, and how packings with and without them set the best.
import /src/level
import ./player { Player, level_1_at_rest, level_1_best, on_made_up_level }

test "a hint names the turn that its key makes" {
  expect on_made_up_level("h").text().contains("swings this part clockwise.")
  expect on_made_up_level("h").text().contains("Press d.")
}

test "a hint says how to get back to the known route" {
  expect on_made_up_level("\tdh").text().contains("Undo 1 move to get back to it.")
}

test "a hint counts only the moves since the player left the known route" {
  expect on_made_up_level("d\ta\t dh").text().contains("Undo 2 moves to get back to it.")
}

test "a player who does as the hints say packs every level" {
  var player = Player.on(level.generate(each(1..=12)))
  for _ in 0..player.game().level.route.size {
    screen = player.press("h").text()
    (_, some(rest)) = screen.cut_text("Press ") else panic("no hint")
    player.session.send_keys(rest[..1])
  }

  expect player.look().text().contains("the same as the known route.")
}

test "any hint marks the game, until r begins another" {
  for keys in ["h", "hdu", "\tdh", "hnp", "hdru", "hdrnpu", "drh"] {
    expect (keys, level_1_at_rest(keys).text().count(" hinted\n")) == (keys, 1)
  }

  for keys in ["", "hr", "hdr", "hn", "drhu", "d\tdh", "d\tdhu"] {
    expect (keys, level_1_at_rest(keys).text().count("hinted")) == (keys, 0)
  }
}

test "a hinted game's verdict says so, even if the hinted swing was undone" {
  screen = level_1_at_rest(each("hdhd", "hdhdud", "hdud\td")).text()
  expect screen.contains("Packed in 2 moves with hints, the same as the known route.")
}

test "only a packing in fewer moves changes the best" {
  (in_two, in_four) = ("d\td", "dad\td")
  expect level_1_best("d\t") is none
  expect level_1_best(in_four) == "4"
  expect level_1_best("{in_four}r{in_two}") == "2"
  expect level_1_best("{in_four}r{in_two}r{in_four}") == "2"
  expect level_1_at_rest("{in_four}r{in_two}r{in_four}")
    .text()
    .contains("Packed in 4 moves, 2 more")
}

test "a packing without hints beats a shorter one with them" {
  expect level_1_best("hdhd") == "2 hinted" and level_1_best("hdhdud") == "2 hinted"
  expect level_1_at_rest("hdhdudrdad\td")
    .text()
    .contains("Packed in 4 moves, 2 more than the known route.")
  expect level_1_best("hdhdudrdad\td") == "4"
  expect level_1_best("hdhdudrdad\tdrhdhd") == "4"
}

test "a best belongs to its level, and outlasts undo, restart and leaving" {
  expect level_1_best("d\td{each("uu", "r", "uunp", "uurrnnpp")}") == "2"
  expect level_1_best("d\tdn") is none
}
