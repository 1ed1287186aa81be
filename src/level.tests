import ./helpers { at, camp_with, pole_through }

fn expect_playable(level: Level) {
  recipe = recipe_for(level.number)
  expect level.route.size == recipe.moves and level.start.poles.size == recipe.poles
  expect level.start.poles.all(each => each.squares.any(square => not level.start.bag.has(square)))
  expect level.start.obstacles.count((_, kind) => kind is :tree) == recipe.trees

  var site = level.start
  for swing in level.route { site = site.after(swing) }
  expect site.is_packed()
}

test "every recipe makes a level that its route packs" { expect_playable(generate(each(1..=12))) }

test "so does any level number" (number: Number) { expect_playable(generate(number)) }

test "a level depends on its number, and on nothing else" {
  expect generate(12).start.poles == generate(12).start.poles
  expect generate(12).start.poles != generate(13).start.poles
}

test "a route doesn't count if it's blocked, stops short or goes on past the end" {
  straight = pole_through([(2, 4), (5, 4), (6, 4), (9, 4)])
  first = Swing { pole: 0, hinge: 3, side: :tail, turn: :clockwise }
  second = Swing { ..first, hinge: 4 }
  expect is_packed_by(camp_with([straight]), [first, second])
  expect not is_packed_by(camp_with([straight], [at(7, 6)]), [first, second])
  expect not is_packed_by(camp_with([straight]), [first])
  expect not is_packed_by(camp_with([straight]), [first, second, second.reversed(), second])
}
