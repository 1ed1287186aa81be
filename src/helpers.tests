import colors { ColorSupport }
import extra/tui { Color, Frame, Style }
import ./camp { Camp, Swing }
import ./grid { Area, Square }
import ./level { Level }
import ./pole { Pole }

pub fn at(x: Int, y: Int) -> Square { Square { x, y } }

// Returns a pole whose ends and hinges are at these (x, y) places.
pub fn pole_through(joints: [(Int, Int)]) -> Pole {
  var here = at(joints[0].0, joints[0].1)
  var squares: List<Square> = [here], hinges = List<Size>()
  for (x, y) in joints[1..] {
    if squares.size > 1 { hinges.push(squares.size - 1) }
    while here != at(x, y) {
      here = here.shifted((x - here.x).sign(), (y - here.y).sign())
      squares.push(here)
    }
  }

  Pole.new(squares, hinges)
}

// Returns a campsite that's 12 by 10, with a bag from (2, 4) to (5, 5).
pub fn camp_with(poles: [Pole], trees: [Square] = []) -> Camp {
  var site = Camp.new(Area.new(at(0, 0), 12, 10), Area.new(at(2, 4), 4, 2))
  for each in poles { site.add_pole(each) }
  for square in trees { site.add_obstacle(square, :tree) }
  site
}

pub const first_fold = Swing { pole: 0, hinge: 3, side: :tail, turn: :clockwise }
pub const second_fold = Swing { ..first_fold, hinge: 4 }

// A straight pole that's packed by two folds. A tree stops the first from going the other way.
pub fn two_fold_level() -> Level {
  start = camp_with([pole_through([(2, 4), (5, 4), (6, 4), (9, 4)])], [at(7, 2)])
  Level.new(1, start, [first_fold, second_fold])
}

// What the screen shows for a square, in its two columns.
pub data Shown { text: Text, left: Style, right: Style }

// Reads the campsite back from a screen. It's found by its fence, whose corner is at (-1, -1).
pub fn read_board(frame: Frame) -> Map<Square, Shown> {
  var board = Map<Square, Shown>(), y = -1
  for runs in frame.runs() {
    cells = runs.flat_map(run => run.text.char_list().map(glyph => (glyph, run.style)))
    first = cells.find_where(cell => cell.0 == '▒') else continue
    last = cells.find_last_where(cell => cell.0 == '▒') else continue
    for column in first..last by 2 {
      (left, right) = (cells[column], cells[column + 1])
      board[at((column - first) / 2 - 1, y)] = Shown {
        text: "{left.0}{right.0}",
        left: left.1,
        right: right.1,
      }
    }

    y += 1
  }

  board
}

pub fn squares_where(frame: Frame, is_wanted: fn(Shown) -> Bool) -> Set<Square> {
  var squares = Set<Square>()
  for square, shown in read_board(frame) {
    if is_wanted(shown) { squares.add(square) }
  }

  squares
}

// Returns the squares that are drawn, even in part, in the red of a blocker.
pub fn marked(frame: Frame) -> Set<Square> {
  squares_where(frame, shown => {
    [shown.left, shown.right].any(style => style.reverse and style.color == :numbered(196))
  })
}

// Returns the squares that show a piece of a pole, as opposed to a landing line.
pub fn drawn_as_pole(frame: Frame) -> Set<Square> {
  squares_where(frame, shown => "●━┃┛┓┗┏┥┝┸┰═║╝╗╚╔╡╞╨╥".char_list().has(shown.text.char_list()[0]))
}

pub fn pole_squares(site: Camp) -> Set<Square> {
  Set.of(site.poles.flat_map(each => copy each.squares))
}

// Returns a frame as it comes out on a terminal that has only these colors.
pub fn on_terminal(frame: Frame, palette: ColorSupport) -> Frame {
  var terminal = tui.Pane.new(frame.columns, frame.rows, 0)
  _ = terminal.push(frame.runs().map(runs => tui.format_runs(runs, palette)).join("\r\n"))
  terminal.frame(0)
}

// Returns the squares that have either red of a 16-color terminal in them.
pub fn red_squares(frame: Frame) -> Set<Square> {
  reds: List<Color> = [:red, :numbered(1), :numbered(9)]
  squares_where(on_terminal(frame, :ansi16), shown => {
    [shown.left, shown.right].any(style => reds.has(style.color) or reds.has(style.background))
  })
}

// Returns the squares whose text is the same color as what's behind it.
pub fn invisible_squares(frame: Frame, palette: ColorSupport) -> Set<Square> {
  squares_where(on_terminal(frame, palette), shown => {
    [shown.left, shown.right].any(
      style => style.color is not :usual and style.color == style.background
    )
  })
}
