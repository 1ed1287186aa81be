// Why the arcs of `passes_over` have no gaps.
//
// Positions here are relative to the pivot, and (a, b) is the square that turns. The work is done
// for a clockwise turn with a and b at least 0, and every other turn is a mirror image of one such.
part of grid

// The squared distances, in half squares, from the pivot to the near and far edges of a row or a
// column.
spec fn near(n: Int) -> Int {
  if n == 0 { 0 } else { (2 * n.abs() - 1) * (2 * n.abs() - 1) }
}

spec fn far(n: Int) -> Int { (2 * n.abs() + 1) * (2 * n.abs() + 1) }

spec fn radius_of(a: Int, b: Int) -> Int { 4 * a * a + 4 * b * b }

spec fn is_on_circle(a: Int, b: Int, x: Int, y: Int) -> Bool {
  near(x) + near(y) < radius_of(a, b) < far(x) + far(y)
}

spec fn is_on_arc(a: Int, b: Int, x: Int, y: Int) -> Bool {
  a * x + b * y >= 0 and a * y - b * x >= 0 and is_on_circle(a, b, x, y)
}

// Walks along `line` from `high` down toward `low`, to the square where the circle crosses it.
spec fn crossing(radius: Int, line: Int, low: Int, high: Int) -> Int {
  require 0 <= low <= high, near(low) + near(line) < radius, radius < far(high) + far(line)
  require line > 0
  decreases high - low
  claim low <= result <= high and near(result) + near(line) < radius < far(result) + far(line)

  if high == low or near(high) + near(line) < radius { return high }
  crossing(radius, line, low, high - 1)
}

// Returns where the arc leaves a box that reaches this far to the left of the pivot and below it.
spec fn way_out(a: Int, b: Int, left: Int, below: Int) -> (Int, Int) {
  require 0 <= a, 0 <= b <= below, 0 <= left, b > left or a > below
  claim is_on_arc(a, b, result.0, result.1)
  claim (result.1 == below + 1 and 0 <= result.0 <= a)
    or (result.0 == -left - 1 and 0 <= result.1 <= below)

  if near(below + 1) < radius_of(a, b) {
    (crossing(radius_of(a, b), below + 1, 0, a), below + 1)
  } else {
    (-left - 1, crossing(radius_of(a, b), left + 1, a, below + 1))
  }
}

// How far an area reaches from the pivot, each way.
spec data Box { left: Int, right: Int, above: Int, below: Int }

spec fn Box.has(self, x: Int, y: Int) -> Bool { -@left <= x <= @right and -@above <= y <= @below }

spec fn Box.is_beside(self, x: Int, y: Int) -> Bool {
  -@left - 1 <= x <= @right + 1 and -@above - 1 <= y <= @below + 1 and not @has(x, y)
}

// The same for a clockwise turn from anywhere in the box.
spec fn clockwise_way_out(a: Int, b: Int, box: Box) -> (Int, Int) {
  require box.has(0, 0), box.has(a, b), not box.has(-b, a)
  claim is_on_arc(a, b, result.0, result.1) and box.is_beside(result.0, result.1)

  if a >= 0 and b >= 0 {
    way_out(a, b, box.left, box.below)
  } else if b >= 0 {
    (x, y) = way_out(b, -a, box.above, box.left)
    (-y, x)
  } else if a <= 0 {
    (x, y) = way_out(-a, -b, box.right, box.above)
    (-x, -y)
  } else {
    (x, y) = way_out(-b, a, box.below, box.right)
    (y, -x)
  }
}

proof fn passes_over_is_the_arc(from: Square, pivot: Square, turn: Turn, other: Square) {
  claim from.passes_over(pivot, turn, other) == is_on_arc(
    from.x - pivot.x,
    turn.sign * (from.y - pivot.y),
    other.x - pivot.x,
    turn.sign * (other.y - pivot.y),
  )
}

// A square can't turn out of an area without passing over the area's outline.
pub spec fn Area.exit(self, from: Square, pivot: Square, turn: Turn, to: Square) -> Square {
  require @can_grow(), @has(from), @has(pivot), lands_on(from, pivot, turn, to), not @has(to)
  claim @is_beside(result) and from.passes_over(pivot, turn, result)

  (up, down) = (pivot.y - @first.y, @last.y - pivot.y)
  (above, below) = if turn is :clockwise { (up, down) } else { (down, up) }
  box = Box { left: pivot.x - @first.x, right: @last.x - pivot.x, above, below }
  (x, y) = clockwise_way_out(from.x - pivot.x, turn.sign * (from.y - pivot.y), box)
  square = Square { x: pivot.x + x, y: pivot.y + turn.sign * y }
  proof passes_over_is_the_arc(from, pivot, turn, square)
  square
}

// Says that (a, b) is over (x, y) once it has turned clockwise by this angle.
spec fn reaches(a: Int, b: Int, angle: Angle, x: Int, y: Int) -> Bool {
  rounds_to(a * angle.adjacent - b * angle.opposite, angle.hypotenuse, x)
    and rounds_to(a * angle.opposite + b * angle.adjacent, angle.hypotenuse, y)
}

proof fn square_is_monotonic(low: Int, high: Int) {
  require 0 <= low <= high
  claim low * low <= high * high
}

proof fn is_between_edges(p: Int, h: Int, n: Int) {
  require h > 0, rounds_to(p, h, n)
  claim near(n) * h * h <= 4 * p * p <= far(n) * h * h

  // Which edge is the nearer depends on which side of the pivot they are.
  if n > 0 {
    square_is_monotonic((2 * n - 1) * h, 2 * p)
  } else if n < 0 {
    square_is_monotonic((-2 * n - 1) * h, -2 * p)
  }
}

// A turn keeps a point's distance from the pivot.
proof fn is_on_circle_at(a: Int, b: Int, angle: Angle, x: Int, y: Int) {
  require a != 0 or b != 0, angle.is_valid(), reaches(a, b, angle, x, y)
  claim is_on_circle(a, b, x, y)

  (c, s, h) = (angle.adjacent, angle.opposite, angle.hypotenuse)
  (p, q) = (a * c - b * s, a * s + b * c)
  is_between_edges(p, h, x)
  is_between_edges(q, h, y)  // The same goes for the other axis.
  prove 4 * p * p + 4 * q * q == radius_of(a, b) * h * h
  prove near(x) + near(y) <= radius_of(a, b) <= far(x) + far(y)
}

// Of two points on a quarter circle, the one that's nearer to one axis is farther from the other.
proof fn is_farther_out(p: Int, q: Int, a: Int, b: Int) {
  require 0 <= p <= a, 0 <= q, p * p + q * q == a * a + b * b
  claim q >= b
}

// The arc from (a, b) to (-b, a) stays between those columns, and bulges away from the pivot.
proof fn is_within_quarter_at(a: Int, b: Int, angle: Angle, x: Int, y: Int) {
  require a >= 0, b >= 0, angle.is_valid(), reaches(a, b, angle, x, y)
  claim a * x + b * y >= 0 and a * y - b * x >= 0

  (c, s, h) = (angle.adjacent, angle.opposite, angle.hypotenuse)
  (p, q) = (a * c - b * s, a * s + b * c)
  if x > 0 {
    is_farther_out(p, q, a * h, b * h)
  } else if x < 0 {
    is_farther_out(-p, q, b * h, a * h)
  }
}

proof fn is_on_arc_at(a: Int, b: Int, angle: Angle, x: Int, y: Int) {
  require a != 0 or b != 0, angle.is_valid(), reaches(a, b, angle, x, y)
  claim is_on_arc(a, b, x, y)

  is_on_circle_at(a, b, angle, x, y)
  if a >= 0 and b >= 0 {
    is_within_quarter_at(a, b, angle, x, y)
  } else if b >= 0 {
    is_within_quarter_at(b, -a, angle, y, -x)
  } else if a <= 0 {
    is_within_quarter_at(-a, -b, angle, -x, -y)
  } else {
    is_within_quarter_at(-b, a, angle, -y, x)
  }
}
