fn packed(number: level.Number, moves: Size, is_hinted: Bool = false) -> Row {
  Row { number, best: Best { moves, is_hinted } }
}

fn drawn(rows: [Row], chosen: Size, size: (Int, Int)) -> Text {
  var frame = tui.Frame.new(size)
  draw(edit frame, rows, chosen)
  frame.text().trim_end()
}

test "the heading counts the bests, and those that match the known route without hints" {
  rows = [packed(1, 2), packed(2, 4), packed(3, 4, true), Row { number: 4 }, packed(99, 11)]
  expect heading(rows) == "Levels with a best: 4\nUnhinted and no longer than the known route: 2"
}

test "a row has the number, the place, the route, the best and the moves" {
  rows = [Row { ..packed(1, 10_002, true), moves: 10_001 }, Row { number: 2 }, packed(40, 12)]
  expect drawn(rows, 1, (54, 13)) == """
      Level  Place           Route  Best           Moves
      1      the backyard    2      10,002 hinted  10,001
    > 2      the meadow      3      -              -
      40     the wilderness  12     12             -
    """
}

test "the largest level's row isn't cut off in the smallest window" {
  rows = [Row { number: 1 }, Row { ..packed(Int.max_value(), 10_002, true), moves: 10_001 }]
  expect drawn(rows, 1, (54, 13)) == """
      Level
      Place           Route  Best           Moves
      1
      the backyard    2      -              -
    > 9223372036854775807
      the wilderness  12     10,002 hinted  10,001
    """
}

test "the chosen row is always in view, among as many of its neighbors as fit" {
  (count, height) = (each(12, 13, 30), each(13, 14, 20))
  rows = List.filled_by(count, at => Row { number: at + 1 })
  for chosen in 0..count {
    text = drawn(rows, chosen, (54, height))
    numbers = text.lines()[1..].filter_map(line => line[2..].cut(' ').0.to_int())
    expect numbers == List.filled_by(min(count, height - 1), at => numbers[0] + at)
    expect text.contains("\n> {chosen + 1} ") and text.count(">") == 1
  }
}
