import math { pi }

const origin = Square { x: 0, y: 0 }

test "clockwise takes right to down, as on the screen" {
  pivot = Square { x: 5, y: 5 }
  expect pivot.shifted(3, 0).turned(pivot, :clockwise) == pivot.shifted(0, 3)
  expect pivot.shifted(3, 0).turned(pivot, :counterclockwise) == pivot.shifted(0, -3)
}

test "an arc passes over a thin band of squares" {
  tip = origin.shifted(3, 0)
  rows = List.filled_by(4, y => {
    List
      .filled_by(4, x => if tip.passes_over(origin, :clockwise, origin.shifted(x, y)) {
        "x"
      } else {
        "."
      })
      .join("")
  })

  expect rows == ["...x", "...x", "..xx", "xxx."]
}

// Follows a point through a quarter turn in small steps, and returns the squares that it visits.
fn traced(x: F64, y: F64, turn: Turn, steps: Int) -> Set<Square> {
  var visited = Set<Square>()
  for step in 0..=steps {
    angle = F64(step) / F64(steps) * if turn is :clockwise { pi / 2.0 } else { -pi / 2.0 }
    column = (x * angle.cos() - y * angle.sin()).round().to_int() else panic("not a number")
    row = (x * angle.sin() + y * angle.cos()).round().to_int() else panic("not a number")
    visited.add(Square { x: column, y: row })
  }

  visited
}

fn passed_over(from: Square, turn: Turn) -> Set<Square> {
  reach = from.steps_to(origin) + 1
  nearby = Area { first: origin.shifted(-reach, -reach), last: origin.shifted(reach, reach) }
  Set.of(nearby.squares().filter(square => from.passes_over(origin, turn, square)))
}

test "arcs agree with tracing them by trigonometry" {
  turn = each(Turn.all)
  for from in Area.new(origin.shifted(-9, -9), 19, 19).squares() {
    if from == origin { continue }
    expect passed_over(from, turn) == traced(F64(from.x), F64(from.y), turn, 2_000)
  }
}

test "arcs as long as a campsite agree with it too" {
  from = each(origin.shifted(24, 0), origin.shifted(-17, 11), origin.shifted(24, -16))
  turn = each(Turn.all)
  expect passed_over(from, turn) == traced(F64(from.x), F64(from.y), turn, 50_000)
}

test "the pole between two squares passes over nothing that they both miss" {
  (right, down) = each((1, 0), (0, 1))
  for from in Area.new(origin.shifted(-5, -5), 10, 10).squares() {
    var swept =
      passed_over(from, :clockwise).union(passed_over(from.shifted(right, down), :clockwise))
    swept.add(origin)
    for share in [0.13, 0.37, 0.49, 0.51, 0.71, 0.93] {
      (x, y) = (F64(from.x) + share * F64(right), F64(from.y) + share * F64(down))
      expect swept.has_all(traced(x, y, :clockwise, 200))
    }
  }
}

test "an outline is the ring just outside an area" {
  area = Area.new(origin, 3, 2)
  expect area.width() == 3 and area.height() == 2 and area.squares().size == 6
  expect area.outline().size == 14 and not area.outline().any(square => area.has(square))
}
