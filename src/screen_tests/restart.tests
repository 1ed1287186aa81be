// Restarting, and bringing the attempt back.
import /src/helpers { read_board }
import ./player { above_message, backspace, level_1_at_rest, on_level, on_made_up_level }

test "r takes back every swing, even from a packed bag" {
  // Packing the bag has set a best, which stays.
  expect above_message(on_made_up_level("d\tdr")) == above_message(on_made_up_level("d\tduu"))
  expect read_board(on_made_up_level("d\tdr")) == read_board(on_made_up_level(""))
  expect above_message(on_made_up_level("dadr")) == above_message(on_made_up_level(""))
}

test "undo brings back a restarted attempt, even after a refusal and a hint" {
  expect level_1_at_rest("dr").text().contains("Moves        0\n")
  expect read_board(level_1_at_rest("dr")) == read_board(level_1_at_rest(""))
  expect level_1_at_rest("dra").text().contains("No room")
  expect level_1_at_rest("drahu").runs() == level_1_at_rest("d").runs()
  expect level_1_at_rest("drahu").text().contains("Moves        1\n")
  expect level_1_at_rest("drahuu").runs() == level_1_at_rest("").runs()
  expect level_1_at_rest("drahuuu").text().contains("There's nothing to undo.")
}

test "each level keeps its own attempt, through a second restart and play on another" {
  expect level_1_at_rest("d\tdrrnu").text().contains("There's nothing to undo.")
  expect level_1_at_rest("d\tdrrnuha").text().contains("Moves        1 hinted\n")
  back = level_1_at_rest("d\tdrrnuharp{backspace}")
  expect back.text().contains("Packed in 2 moves, the same as the known route.")
  expect back.runs() == level_1_at_rest("d\td").runs()
  expect level_1_at_rest("d\tdrrnuharp{backspace}nu").runs() == level_1_at_rest("nha").runs()
}

test "a new swing ends the kept attempt" {
  expect level_1_at_rest("d\tdrdu").runs() == level_1_at_rest("d\tduu").runs()
  expect level_1_at_rest("drdu").runs() == level_1_at_rest("").runs()
  expect level_1_at_rest("d\tdrduu").text().contains("There's nothing to undo.")
}

test "the screen offers the attempt back just while one is kept" {
  offer = "u brings your attempt back, until you make a swing."
  for keys in ["dr", "d\tdr", "drr", "dr\t", "dra ", "drnp"] {
    expect on_level(1, keys, size: (54, 17)).text().contains(offer)
  }

  for keys in ["r", "dur", "dru", "druu", "drd", "drdu", "drn"] {
    expect level_1_at_rest(keys).text().contains("Fold every pole")
      and not level_1_at_rest(keys).text().contains(offer)
  }
}
