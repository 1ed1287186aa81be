import ./helpers { at, pole_through }

test "everything on one side of the hinge swings, and the other side stays" {
  hook = pole_through([(0, 0), (2, 0), (5, 0), (5, 1)])
  expect hook.swung(2, :tail, :clockwise) == pole_through([(0, 0), (2, 0), (2, 3), (1, 3)])
  expect hook.swung(2, :head, :clockwise) == pole_through([(2, -2), (2, 0), (5, 0), (5, 1)])
  expect hook.swung(5, :tail, :counterclockwise) == pole_through([(0, 0), (2, 0), (5, 0), (6, 0)])
}

test "the opposite turn takes a swing back" {
  hook = pole_through([(0, 0), (2, 0), (5, 0), (5, 1)])
  (hinge, side, turn) = (hook.hinges[each(0..2)], each(Side.all), each(Turn.all))
  expect hook.swung(hinge, side, turn).swung(hinge, side, turn.opposite) == hook
}

test "a hinge belongs to neither side" {
  corner = pole_through([(0, 0), (1, 0), (1, 2)])
  expect corner.part(1, :head) == [at(0, 0)] and corner.part(1, :tail) == [at(1, 1), at(1, 2)]
}

test "a straight hinge isn't a bend" {
  expect bends(pole_through([(0, 0), (2, 0), (5, 0), (5, 1)]).squares) == [5]
}
