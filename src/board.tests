import ./helpers { at, camp_with, pole_through }
import ./level

fn drawn(site: Camp, grip: Grip?) -> Frame {
  var frame = Frame.new(size(site))
  draw(edit frame, site, grip)
  frame
}

test "it draws the fence, the bag, the obstacles and the poles" {
  var site = camp_with(
    [pole_through([(2, 4), (5, 4), (8, 4), (8, 2)]), pole_through([(3, 8), (3, 7), (6, 7)])],
    [at(1, 1)],
  )
  for square in [at(9, 7), at(10, 7)] { site.add_obstacle(square, :cooler) }
  expect drawn(site, Grip { pole: 0, hinge: 3, side: :tail }).text().trim_end() == """
    ▒▒▒▒▒▒▒▒▒▒▒▒▒▒▒▒▒▒▒▒▒▒▒▒▒▒▒▒
    ▒▒· · · · · · · · · · · · ▒▒
    ▒▒· /\\· a ──┐ · · · · · · ▒▒
    ▒▒· · · · · │ · · ╥ · · · ▒▒
    ▒▒· ╭╌╌╌╌╌╌╌│ ╮ · ║ · · · ▒▒
    ▒▒· ╎ ┝━━━━━●═════╝ · · · ▒▒
    ▒▒· ╎ · · · │ ╎ · · · · · ▒▒
    ▒▒· ╰╌╌╌╌╌╌╌│ ╯ · · · · · ▒▒
    ▒▒· · · ┏━━━━━┥ d · [==]· ▒▒
    ▒▒· · · ┸ · · · · · · · · ▒▒
    ▒▒· · · · · · · · · · · · ▒▒
    ▒▒▒▒▒▒▒▒▒▒▒▒▒▒▒▒▒▒▒▒▒▒▒▒▒▒▒▒
    """
}

// Returns the squares that are drawn in the red of a blocker.
fn marked(frame: Frame) -> Set<Square> {
  var squares = Set<Square>()
  for row, runs in frame.runs() {
    var column = 0
    for run in runs {
      for _ in run.text.chars {
        if run.style.reverse and run.style.color == :numbered(196) {
          squares.add(at(column / 2 - 1, row - 1))
        }

        column += 1
      }
    }
  }

  squares
}

test "a refusal marks every blocking square, and no other" {
  var kinds = Set<camp.Obstacle?>()
  for number in 1..=12 {
    site = level.generate(number).start
    for swing in site.swings() {
      blockers = site.blockers(swing)
      var frame = Frame.new(size(site))
      draw_refusal(edit frame, site, swing, blockers)
      expect marked(frame) == Set.of(blockers)
      for square in blockers { kinds.add(site.obstacles.get(square)) }
    }
  }

  // Poles and all three kinds of obstacle have had their turn.
  expect kinds.size == 4
}
