import ./helpers { at, pole_through }

test "with no twists, a pole zigzags in rows" {
  expect zigzag(Area.new(at(1, 1), 4, 2), true)
    == pole_through([(1, 1), (4, 1), (4, 2), (1, 2)]).squares
}

test "the poles cover each square of the bag once, and each has a hinge" (seed: Int, twists: u8) {
  var rng = random.new(seed)
  (width, height, pole_count) = each((4, 2, 1), (6, 2, 2), (5, 3, 2), (8, 4, 4))
  bag = Area.new(at(3, 2), width, height)
  poles = pack(bag, pole_count, twists, edit rng)
  covered = poles.flat_map(each => copy each.squares)
  expect poles.size == pole_count and poles.all(each => not each.hinges.is_empty())
  expect covered.sorted_by(square => (square.y, square.x)) == bag.squares()
}
