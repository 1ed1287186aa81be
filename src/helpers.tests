import ./grid { Square }
import ./pole { Pole }

pub fn at(x: Int, y: Int) -> Square { Square { x, y } }

// Returns a pole whose ends and hinges are at these (x, y) places.
pub fn pole_through(joints: [(Int, Int)]) -> Pole {
  var here = at(joints[0].0, joints[0].1)
  var squares: List<Square> = [here], hinges = List<Size>()
  for (x, y) in joints[1..] {
    if squares.size > 1 { hinges.push(squares.size - 1) }
    while here != at(x, y) {
      here = here.shifted((x - here.x).sign(), (y - here.y).sign())
      squares.push(here)
    }
  }

  Pole.new(squares, hinges)
}
