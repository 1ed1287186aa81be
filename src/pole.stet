// A tent pole, which is a chain of straight, stiff segments joined by hinges.
import ./grid { Square, Turn }

// The part of a pole that comes before a hinge, or the part that comes after it.
pub table Side | opposite: Side {
  head         | :tail
  tail         | :head
}

// `squares` are those that the pole lies on, from its head to its tail. `hinges` are positions in
// that list, so a segment's length is the difference between two of them.
pub type Pole { pub readonly squares: List<Square>, pub readonly hinges: List<Size> }
  // It's in one piece.
  claim every at in 1..@squares.size { are_neighbors(@squares[at - 1], @squares[at]) }
  // It bends only at its hinges.
  claim every at in 1..@squares.size - 1 {
    @hinges.has(at) or are_in_line(@squares[at - 1], @squares[at], @squares[at + 1])
  }

fn are_neighbors(a: Square, b: Square) -> Bool { a.steps_to(b) == 1 }

fn are_in_line(a: Square, b: Square, c: Square) -> Bool {
  a.x + c.x == 2 * b.x and a.y + c.y == 2 * b.y
}

// Returns the positions at which a path of squares changes direction.
pub fn bends(path: [Square]) -> List<Size> {
  var found = List<Size>()
  for at in 1..path.size - 1 {
    if not are_in_line(path[at - 1], path[at], path[at + 1]) { found.push(at) }
  }

  found
}

pub fn Pole.new(take squares: List<Square>, take hinges: List<Size>) -> Pole {
  require every at in 1..squares.size { are_neighbors(squares[at - 1], squares[at]) }
  require every at in 1..squares.size - 1 {
    hinges.has(at) or are_in_line(squares[at - 1], squares[at], squares[at + 1])
  }

  require hinges.is_sorted(), every hinge in hinges { 0 < hinge < squares.size - 1 }

  Pole { squares, hinges }
}

// Returns whether the square at position `at` is on this side of the hinge at position `hinge`.
pub fn Side.has(self, hinge: Size, at: Int) -> Bool {
  match self {
    :head => at < hinge
    :tail => at > hinge
  }
}

// Returns the squares on one side of a hinge, without the hinge's own.
pub fn Pole.part(self, hinge: Size, side: Side) -> [Square] {
  require hinge < @squares.size

  match side {
    :head => @squares[..hinge]
    :tail => @squares[hinge + 1..]
  }
}

// Returns the pole as it would lie after a swing, whatever is in the way.
pub fn Pole.swung(self, hinge: Size, side: Side, turn: Turn) -> Pole {
  require @hinges.has(hinge), hinge < @squares.size

  // Every segment keeps its length.
  claim result.hinges == @hinges and result.squares.size == @squares.size

  // All of the chosen side makes a quarter turn, and the rest stays where it is.
  claim every at in 0..@squares.size {
    if side.has(hinge, at) {
      grid.lands_on(@squares[at], @squares[hinge], turn, result.squares[at])
    } else {
      result.squares[at] == @squares[at]
    }
  }

  pivot = @squares[hinge]
  squares = List.filled_by(@squares.size, at => {
    if side.has(hinge, at) { @squares[at].turned(pivot, turn) } else { @squares[at] }
  })

  Pole { squares, hinges: @hinges }
}
