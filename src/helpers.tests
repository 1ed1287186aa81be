import ./camp { Camp, Swing }
import ./grid { Area, Square }
import ./level { Level }
import ./pole { Pole }

pub fn at(x: Int, y: Int) -> Square { Square { x, y } }

// Returns a pole whose ends and hinges are at these (x, y) places.
pub fn pole_through(joints: [(Int, Int)]) -> Pole {
  var here = at(joints[0].0, joints[0].1)
  var squares: List<Square> = [here], hinges = List<Size>()
  for (x, y) in joints[1..] {
    if squares.size > 1 { hinges.push(squares.size - 1) }
    while here != at(x, y) {
      here = here.shifted((x - here.x).sign(), (y - here.y).sign())
      squares.push(here)
    }
  }

  Pole.new(squares, hinges)
}

// Returns a campsite that's 12 by 10, with a bag from (2, 4) to (5, 5).
pub fn camp_with(poles: [Pole], trees: [Square] = []) -> Camp {
  var site = Camp.new(Area.new(at(0, 0), 12, 10), Area.new(at(2, 4), 4, 2))
  for each in poles { site.add_pole(each) }
  for square in trees { site.add_obstacle(square, :tree) }
  site
}

pub const first_fold = Swing { pole: 0, hinge: 3, side: :tail, turn: :clockwise }
pub const second_fold = Swing { ..first_fold, hinge: 4 }

// A straight pole that's packed by two folds. A tree stops the first from going the other way.
pub fn two_fold_level() -> Level {
  start = camp_with([pole_through([(2, 4), (5, 4), (6, 4), (9, 4)])], [at(7, 2)])
  Level.new(1, start, [first_fold, second_fold])
}
