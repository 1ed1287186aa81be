// The squares of the ground, and which of them a quarter turn passes over.
//
// x grows to the right and y grows downward, as on the screen.
part proofs/grid

// This is far larger than any campsite, and small enough that the geometry can't overflow.
pub type Coordinate = Int where -10_000 <= it <= 10_000

pub data Square { x: Coordinate, y: Coordinate }

// The squares from `first` at the top left to `last` at the bottom right, including both.
pub data Area { first: Square, last: Square }

pub table Turn     | sign: Int | opposite: Turn {
  clockwise        | 1         | :counterclockwise
  counterclockwise | -1        | :clockwise
}

pub fn Square.shifted(self, right: Int, down: Int) -> Square {
  Square { x: @x + right, y: @y + down }
}

// The distance in steps along rows and columns.
pub fn Square.steps_to(self, other: Square) -> Int { (@x - other.x).abs() + (@y - other.y).abs() }

// Says that a quarter turn about `pivot` takes `from` to `to`.
pub spec fn lands_on(from: Square, pivot: Square, turn: Turn, to: Square) -> Bool {
  match turn {
    :clockwise => to.x - pivot.x == pivot.y - from.y and to.y - pivot.y == from.x - pivot.x
    :counterclockwise => to.x - pivot.x == from.y - pivot.y and to.y - pivot.y == pivot.x - from.x
  }
}

pub fn Square.turned(self, pivot: Square, turn: Turn) -> Square {
  claim lands_on(self, pivot, turn, result)

  pivot.shifted(-turn.sign * (@y - pivot.y), turn.sign * (@x - pivot.x))
}

// Returns whether the middle of this square passes over `other` during a quarter turn about the
// middle of `pivot`. That includes the squares where it starts and lands.
//
// The answer is exact. Lengths are in half squares, so a middle has even coordinates and a corner
// has odd ones, and an arc can never just graze a corner or an edge.
//
// These arcs are all that a swing needs. Those of a pole's neighboring squares are at most one
// square apart, so no square can hide between them.
pub fn Square.passes_over(self, pivot: Square, turn: Turn, other: Square) -> Bool {
  (from_x, from_y) = (@x - pivot.x, @y - pivot.y)
  (x, y) = (other.x - pivot.x, other.y - pivot.y)
  is_within_quarter = from_x * x + from_y * y >= 0 and turn.sign * (from_x * y - from_y * x) >= 0
  if not is_within_quarter { return false }

  radius = squared_length(2 * from_x, 2 * from_y)
  nearest = squared_length(max(2 * x.abs() - 1, 0), max(2 * y.abs() - 1, 0))
  farthest = squared_length(2 * x.abs() + 1, 2 * y.abs() + 1)
  nearest < radius < farthest
}

fn squared_length(x: Int, y: Int) -> Int { x * x + y * y }

// A square's landing place is always among those that it passes over.
pub proof fn landing_is_swept(from: Square, pivot: Square, turn: Turn, to: Square) {
  require from != pivot, lands_on(from, pivot, turn, to)
  claim from.passes_over(pivot, turn, to)
}

// An angle from nothing to a quarter turn, as the sides of a right triangle. They're whole numbers,
// which is enough to get as close as you like to any such angle.
pub spec data Angle { adjacent: Int, opposite: Int, hypotenuse: Int }

pub spec fn Angle.is_valid(self) -> Bool {
  @adjacent >= 0
    and @opposite >= 0
    and @hypotenuse > 0
    and @adjacent * @adjacent + @opposite * @opposite == @hypotenuse * @hypotenuse
}

// Says that the middle of `from` is on `other`, or on its edge, once it has turned by this angle.
pub spec fn is_over(from: Square, pivot: Square, turn: Turn, angle: Angle, other: Square) -> Bool {
  (right, down) = (from.x - pivot.x, from.y - pivot.y)
  sine = if turn is :clockwise { angle.opposite } else { -angle.opposite }
  rounds_to(right * angle.adjacent - down * sine, angle.hypotenuse, other.x - pivot.x)
    and rounds_to(right * sine + down * angle.adjacent, angle.hypotenuse, other.y - pivot.y)
}

// Says that a fraction is within a half of a whole number.
spec fn rounds_to(numerator: Int, denominator: Int, whole: Int) -> Bool {
  (2 * whole - 1) * denominator <= 2 * numerator <= (2 * whole + 1) * denominator
}

// No square is missed: wherever a square's middle gets to during a turn, it's said to pass over.
pub proof fn no_square_is_missed(
  from: Square,
  pivot: Square,
  turn: Turn,
  angle: Angle,
  other: Square,
) {
  require from != pivot, angle.is_valid(), is_over(from, pivot, turn, angle, other)
  claim from.passes_over(pivot, turn, other)

  if turn is :clockwise {
    is_on_arc_at(from.x - pivot.x, from.y - pivot.y, angle, other.x - pivot.x, other.y - pivot.y)
  } else {
    is_on_arc_at(from.x - pivot.x, pivot.y - from.y, angle, other.x - pivot.x, pivot.y - other.y)
  }
}

// The way back passes over the same squares, which is why an unfolded pole can be folded again.
pub proof fn way_back_is_the_same(
  from: Square,
  pivot: Square,
  turn: Turn,
  to: Square,
  other: Square,
) {
  require lands_on(from, pivot, turn, to)
  claim from.passes_over(pivot, turn, other) == to.passes_over(pivot, turn.opposite, other)
}

pub fn Area.new(first: Square, width: Int, height: Int) -> Area {
  Area { first, last: first.shifted(width - 1, height - 1) }
}

pub fn Area.width(self) -> Int { @last.x - @first.x + 1 }
pub fn Area.height(self) -> Int { @last.y - @first.y + 1 }

pub fn Area.has(self, square: Square) -> Bool {
  @first.x <= square.x <= @last.x and @first.y <= square.y <= @last.y
}

// Lists the squares row by row.
pub fn Area.squares(self) -> List<Square> {
  claim every square: Square { result.has(square) == @has(square) }

  var squares = List<Square>()
  for y in @first.y..@last.y + 1 {
    for x in @first.x..@last.x + 1 {
      invariant every square: Square {
        squares.has(square) == (@has(square) and (square.y < y or (square.y == y and square.x < x)))
      }

      squares.push(Square { x, y })
    }
  }

  squares
}

// This area with one more square on every side.
pub fn Area.grown(self) -> Area {
  Area { first: @first.shifted(-1, -1), last: @last.shifted(1, 1) }
}

// Says that there are coordinates to spare on every side.
pub spec fn Area.can_grow(self) -> Bool {
  -10_000 < @first.x and -10_000 < @first.y and @last.x < 10_000 and @last.y < 10_000
}

// Says that a square is just outside this area, by an edge or a corner.
pub spec fn Area.is_beside(self, square: Square) -> Bool {
  @first.x - 1 <= square.x <= @last.x + 1
    and @first.y - 1 <= square.y <= @last.y + 1
    and not @has(square)
}

// The ring of squares just outside this area.
pub fn Area.outline(self) -> List<Square> {
  claim @can_grow() and every square: Square { result.has(square) == @is_beside(square) }

  @grown().squares().filter(square => not @has(square))
}
