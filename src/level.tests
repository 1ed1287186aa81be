import crc
import ./helpers { at, camp_with, pole_through }

fn end_of(start: Camp, route: [Swing]) -> Camp {
  var site = start
  for swing in route { site = site.after(swing) }
  site
}

fn expect_playable(level: Level) {
  recipe = recipe_for(level.number)
  expect level.route.size == recipe.moves and level.start.poles.size == recipe.poles
  expect level.start.poles.all(each => each.squares.any(square => not level.start.bag.has(square)))
  expect level.start.obstacles.count((_, kind) => kind is :tree) == recipe.trees

  // The poles fill the bag exactly, and nothing stands on it or hides its outline.
  packed = end_of(level.start, level.route)
  expect Set.of(packed.poles.flat_map(each => copy each.squares)) == Set.of(packed.bag.squares())
  expect not packed.bag.grown().squares().any(square => packed.obstacles.has(square))
  expect packed.is_packed()
}

test "every recipe makes a level that its route packs" { expect_playable(generate(each(1..=12))) }

test "so does any level number" (number: Number) { expect_playable(generate(number)) }

test "a level depends on its number, and on nothing else" {
  expect generate(12).start.poles == generate(12).start.poles
  expect generate(12).start.poles != generate(13).start.poles
}

// A checksum of all that a player can see of a level, and of its known route.
fn fingerprint(number: Number) -> Text {
  level = generate(number)
  site = level.start
  var text = place(number)
  for square in site.ground.grown().squares() {
    text.add(" {square.x},{square.y},{site.bag.has(square)}")
    if site.obstacles.get(square) is some(kind) { text.add(",{kind.name}") }
  }

  for each in site.poles {
    text.add(" {each.squares.map(square => (square.x, square.y))} {each.hinges}")
  }

  for swing in level.route {
    text.add(" {swing.pole},{swing.hinge},{swing.side.name},{swing.turn.name}")
  }

  Int(crc.crc32(0, text)).hex(8)
}

// Players know a level by its number, so these mustn't change from one version to the next.
test fingerprint {
  1                   => "6550c779"
  2                   => "a8a19cf0"
  3                   => "7d65c260"
  4                   => "32409214"
  5                   => "20144b56"
  6                   => "fbee5442"
  7                   => "f7e70b62"
  8                   => "1136f85f"
  9                   => "436e7f2d"
  10                  => "4c0b5572"
  11                  => "baeed790"
  12                  => "b2c5e082"
  13                  => "52212ca4"
  14                  => "22b97ed8"
  100                 => "bfbaeb10"
  1000000             => "8658903c"
  9223372036854775807 => "5c83c190"
}

// Returns whether each pole starts with some part of itself where the route leaves it.
fn starts_in_place(start: Camp, route: [Swing]) -> Bool {
  packed = end_of(start, route)
  every i in 0..start.poles.size {
    (first, last) = (start.poles[i].squares, packed.poles[i].squares)
    any step in 1..first.size {
      first[step - 1] == last[step - 1] and first[step] == last[step]
    }
  }
}

test "in levels 1 to 8 and 10, part of each pole starts in its place" {
  level = generate(each(1, 2, 3, 4, 5, 6, 7, 8, 10))
  expect starts_in_place(level.start, level.route)
}

test "that comes from their recipes, and not from a lucky seed" (seed: Int) {
  var rng = random.new(seed)
  recipe = recipe_for(each(1, 2, 3, 4, 5, 6, 7, 8, 10))
  if unfold(packed_camp(recipe, edit rng), recipe, edit rng) is some((start, route)) {
    expect starts_in_place(start, route)
  }
}

test "a route doesn't count if it's blocked, stops short or goes on past the end" {
  straight = pole_through([(2, 4), (5, 4), (6, 4), (9, 4)])
  first = Swing { pole: 0, hinge: 3, side: :tail, turn: :clockwise }
  second = Swing { ..first, hinge: 4 }
  expect is_packed_by(camp_with([straight]), [first, second])
  expect not is_packed_by(camp_with([straight], [at(7, 6)]), [first, second])
  expect not is_packed_by(camp_with([straight]), [first])
  expect not is_packed_by(camp_with([straight]), [first, second, second.reversed(), second])
}
