import ./helpers { at, camp_with, pole_through }

// This lies along the bag's top row, and sticks out by three squares.
fn straight() -> Pole { pole_through([(2, 4), (5, 4), (8, 4)]) }

const tail_up = Swing { pole: 0, hinge: 3, side: :tail, turn: :counterclockwise }

test "a swing with clear room moves the pole" {
  expect camp_with([straight()]).after(tail_up).poles == [pole_through([(2, 4), (5, 4), (5, 1)])]
}

test "a tree on the way refuses a swing that would land clear" {
  site = camp_with([straight()], [at(7, 2), at(6, 3), at(8, 1)])
  expect site.after(tail_up) fails Blocked { squares: [at(7, 2), at(6, 3)] }
  expect site.after(tail_up.reversed()) succeeds
}

test "a tree where it would land refuses it" {
  expect camp_with([straight()], [at(5, 1)]).blockers(tail_up) == [at(5, 1)]
}

test "another pole refuses it" {
  site = camp_with([straight(), pole_through([(7, 2), (8, 2), (9, 2)])])
  expect site.blockers(tail_up) == [at(7, 2), at(8, 2)]
}

test "a pole can't fold onto itself" {
  folded_once = camp_with([straight()]).after(tail_up)
  expect folded_once.blockers(tail_up) == [at(2, 4), at(3, 4), at(4, 4)]
}

test "the fence refuses a swing that would start and land inside it" {
  site = camp_with([pole_through([(5, 2), (7, 2), (7, 0), (5, 0)])])
  swing = Swing { pole: 0, hinge: 2, side: :tail, turn: :clockwise }
  expect site.blockers(swing) == [at(6, -1), at(7, -1), at(8, -1)]
}

test "a pole doubles back into the next row" {
  var site = camp_with([pole_through([(2, 4), (5, 4), (6, 4), (9, 4)])])
  site = site.after(Swing { pole: 0, hinge: 3, side: :tail, turn: :clockwise })
  expect not site.is_packed()
  site = site.after(Swing { pole: 0, hinge: 4, side: :tail, turn: :clockwise })
  expect site.poles == [pole_through([(2, 4), (5, 4), (5, 5), (2, 5)])] and site.is_packed()
}

test "one square on the outline isn't packed, on any side or in any pole" {
  inside = pole_through([(3, 4), (4, 4)])
  sticking_out =
    pole_through(each([(2, 5), (1, 5)], [(5, 5), (6, 5)], [(2, 4), (2, 3)], [(5, 5), (5, 6)]))
  expect camp_with([inside]).is_packed()
  expect not camp_with([inside, sticking_out]).is_packed()
}

test "no swings take a pole over the fence, and each can be swung back" (choices: List<u8>) {
  var site = camp_with(
    [
      pole_through([(1, 1), (4, 1), (5, 1), (7, 1), (7, 3)]),
      pole_through([(2, 7), (4, 7), (5, 7), (9, 7)]),
    ],
    [at(9, 3)],
  )
  for choice in choices {
    swings = site.swings()
    swing = swings[choice % swings.size]
    next = site.after(swing) catch _ { continue }
    expect next.poles.all(each => each.squares.all(square => site.ground.has(square)))
    expect next.after(swing.reversed()).poles == site.poles
    site = next
  }
}

test "wherever a corner lies in a small campsite, no swing takes it over the fence" {
  ground = Area.new(at(-2, 3), 6, 4)
  var made = 0, refused = 0
  for hinge in ground.squares() {
    for far in ground.squares() {
      if far.x == hinge.x or far.y == hinge.y { continue }
      var site = Camp.new(ground, ground)
      site.add_pole(pole_through([(far.x, hinge.y), (hinge.x, hinge.y), (hinge.x, far.y)]))
      for swing in site.swings() {
        if site.blockers(swing).is_empty() {
          expect site.after(swing).poles[0].squares.all(square => ground.has(square))
          made += 1
        } else {
          refused += 1
        }
      }
    }
  }

  expect made > 0 and refused > 0
}
