import colors { ColorSupport }
import ./helpers {
  at, camp_with, drawn_as_pole, invisible_squares, marked, on_terminal, pole_squares, pole_through,
  read_board, red_squares, squares_where,
}
import ./level

fn drawn(site: Camp, grip: Grip?) -> Frame {
  var frame = Frame.new(size(site))
  draw(edit frame, site, grip)
  frame
}

fn drawn_refused(site: Camp, swing: Swing) -> Frame {
  var frame = Frame.new(size(site))
  draw_refusal(edit frame, site, swing, site.blockers(swing))
  frame
}

fn drawn_halfway(site: Camp, swing: Swing) -> Frame {
  var frame = Frame.new(size(site))
  draw_midway(edit frame, site, swing, 0.5)
  frame
}

test "it draws the fence, the bag, the obstacles and the poles" {
  var site = camp_with(
    [pole_through([(2, 4), (5, 4), (8, 4), (8, 2)]), pole_through([(3, 8), (3, 7), (6, 7)])],
    [at(1, 1)],
  )
  for square in [at(9, 7), at(10, 7)] { site.add_obstacle(square, :cooler) }
  expect drawn(site, Grip { pole: 0, hinge: 3, side: :tail }).text().trim_end() == """
    ▒▒▒▒▒▒▒▒▒▒▒▒▒▒▒▒▒▒▒▒▒▒▒▒▒▒▒▒
    ▒▒· · · · · · · · · · · · ▒▒
    ▒▒· /\\· a ──┐ · · · · · · ▒▒
    ▒▒· · · · · │ · · ╥ · · · ▒▒
    ▒▒· ╭╌╌╌╌╌╌╌╌╌╮ · ║ · · · ▒▒
    ▒▒· ╎ ┝━━━━━●═════╝ · · · ▒▒
    ▒▒· ╎ · · · │ ╎ · · · · · ▒▒
    ▒▒· ╰╌╌╌╌╌╌╌╌╌╯ · · · · · ▒▒
    ▒▒· · · ┏━━━━━┥ d · [==]· ▒▒
    ▒▒· · · ┸ · · · · · · · · ▒▒
    ▒▒· · · · · · · · · · · · ▒▒
    ▒▒▒▒▒▒▒▒▒▒▒▒▒▒▒▒▒▒▒▒▒▒▒▒▒▒▒▒
    """
}

test "a refusal marks every blocking square, and no other" {
  var kinds = Set<camp.Obstacle?>()
  for number in 1..=12 {
    site = level.generate(number).start
    for swing in site.swings() {
      blockers = site.blockers(swing)
      expect marked(drawn_refused(site, swing)) == Set.of(blockers)
      for square in blockers { kinds.add(site.obstacles.get(square)) }
    }
  }

  // Poles and all three kinds of obstacle have had their turn.
  expect kinds.size == 4
}

test "a refusal tints the rest of the ground that the swing would sweep, and no other" {
  site = level.generate(each(1, 6, 12)).start
  for swing in site.swings() {
    (frame, blockers) = (drawn_refused(site, swing), site.blockers(swing))
    swept = Set.of(site.ground.squares().filter(square => site.sweeps(swing, square)))
    expect squares_where(frame, shown => shown.right.background == swept_color)
      == swept.difference(Set.of(blockers))
  }
}

// Returns the squares on which a pole that's one square long would win.
fn winning_squares(site: Camp) -> Set<Square> {
  Set.of(site.ground.squares().filter(square => {
    var tiny = Camp.new(site.ground, site.bag)
    tiny.add_pole(Pole.new([square], []))
    tiny.is_packed()
  }))
}

fn painted_as_bag(frame: Frame) -> Set<Square> {
  squares_where(frame, shown => shown.left.background == canvas or shown.right.background == canvas)
}

test "the ground that's painted as the bag is just the ground that wins" {
  known = level.generate(each(1..=12))
  (site, swing) = (known.start, known.route[0])
  winning = winning_squares(site)
  expect canvas != grass and not winning.is_empty()
  expect painted_as_bag(drawn(site, none)) == winning
  expect painted_as_bag(drawn(site, swing.grip())) == winning
  expect painted_as_bag(drawn_halfway(site, swing)) == winning
}

test "the outline runs right around the ground that wins, which shows it without color" {
  site = level.generate(each(1..=12)).start
  winning = winning_squares(site)
  around = site.ground.squares().filter(square => {
    not winning.has(square)
      and winning.any(
        inside => (inside.x - square.x).abs() <= 1 and (inside.y - square.y).abs() <= 1
      )
  })

  frame = drawn(Camp.new(site.ground, site.bag), none)
  expect squares_where(frame, shown => shown.text != "· " and shown.text != "▒▒") == Set.of(around)
}

test "every pole and obstacle is drawn on its own squares, whichever part is held" {
  site = level.generate(each(1, 6, 12)).start
  for swing in site.swings().filter(swing => swing.turn is :clockwise) {
    frame = drawn(site, swing.grip())
    expect drawn_as_pole(frame) == pole_squares(site)
    expect squares_where(frame, shown => ["▒▒", "/\\", "[=", "=]"].has(shown.text))
      == Set.of(site.obstacles.keys())
    expect squares_where(frame, shown => shown.left.reverse) == Set.of([site.pivot(swing.grip())])
  }
}

test "the corners and dots are just the hinges" {
  site = level.generate(each(1..=12)).start
  hinges = site.poles.flat_map(each => each.hinges.map(hinge => each.squares[hinge]))
  expect squares_where(drawn(site, none), shown => "●┛┓┗┏".contains("{shown.text.char_list()[0]}"))
    == Set.of(hinges)
}

// A terminal gets the nearest colors that it has, so two that differ here may not differ there.
const palettes: List<ColorSupport> = [:ansi16, :ansi256]

// Lists each way of drawing each swing, with the squares that it should show as blockers.
fn pictures(site: Camp) -> List<(Frame, List<Square>)> {
  var found = List<(Frame, List<Square>)>()
  for swing in site.swings() {
    blockers = site.blockers(swing)
    frame = if blockers.is_empty() {
      drawn_halfway(site, swing)
    } else {
      drawn_refused(site, swing)
    }

    found.push((frame, blockers))
    if swing.turn is :clockwise { found.push((drawn(site, swing.grip()), [])) }
  }

  found
}

test "on any terminal, nothing is drawn in the color of what's behind it" {
  palette = each(palettes)
  for (frame, _) in pictures(level.generate(each(1, 4, 12)).start) {
    expect invisible_squares(frame, palette).keys() == []
  }
}

test "even with 16 colors, a square is red just when it blocks a swing" {
  for (frame, blockers) in pictures(level.generate(each(1, 4, 12)).start) {
    expect red_squares(frame) == Set.of(blockers)
  }
}

test "on any terminal, the grass, the bag, the swept area and each pole have their own colors" {
  (site, palette) = (level.generate(12).start, each(palettes))
  swing = site.swings().first_where(swing => not site.blockers(swing).is_empty())
    else panic("nothing is blocked")

  var grounds = List<Color>()
  for square, shown in read_board(on_terminal(drawn_refused(site, swing), palette)) {
    if site.is_free(square) { grounds.push_unique(shown.left.background) }
  }

  var poles = List<Color>()
  for square, shown in read_board(on_terminal(drawn(site, swing.grip()), palette)) {
    if pole_squares(site).has(square) { poles.push_unique(shown.left.color) }
  }

  // The part that's held has a color of its own too.
  expect grounds.size == 3 and poles.size == site.poles.size + 1
}

// Returns the camp after those of these swings that have room.
fn wandered(start: Camp, choices: [u8]) -> Camp {
  var site = start
  for choice in choices {
    swings = site.swings()
    site = site.after(swings[choice % swings.size]) catch _ { continue }
  }

  site
}

type RecipeNumber = Int where 1 <= it <= 12

// Lists the squares of the outline that have nothing on them, but show neither it nor a letter.
fn hidden_outline(frame: Frame, site: Camp) -> List<Square> {
  bare = read_board(drawn(Camp.new(site.ground, site.bag), none))
  board = read_board(frame)
  site.bag.outline().filter(square => {
    site.is_free(square) and not [bare.get(square)?.text, "a ", "d "].has(board.get(square)?.text)
  })
}

test "the outline shows wherever nothing stands on it, whatever is held or refused" (
  number: RecipeNumber,
  choices: List<u8>,
  picked: u8,
) {
  set_time_limit(120s)
  site = wandered(level.generate(number).start, choices)
  swings = site.swings()
  swing = swings[picked % swings.size]
  expect hidden_outline(drawn(site, swing.grip()), site) == []
  expect hidden_outline(drawn_refused(site, swing), site) == []
}

// Lists the squares of a landing line that have nothing on them, from the hinge outward.
fn free_line(site: Camp, swing: Swing) -> List<Square> {
  (squares, pivot) = (site.poles[swing.pole].squares, site.pivot(swing.grip()))
  step = if swing.side is :head { -1 } else { 1 }
  var line = List<Square>(), position = swing.hinge + step
  while squares.get(position) is some(square) {
    line.push(square.turned(pivot, swing.turn))
    position += step
  }

  poles = pole_squares(site)
  line.filter(
    square => site.ground.has(square) and not site.obstacles.has(square) and not poles.has(square)
  )
}

fn squares_showing(frame: Frame, text: Str) -> List<Square> {
  squares_where(frame, shown => shown.text == text).keys()
}

fn expect_letters_in_place(site: Camp, grip: Grip) {
  frame = drawn(site, grip)
  for_a = free_line(site, grip.swing(:counterclockwise))
  var for_d = free_line(site, grip.swing(:clockwise))
  if for_d.last() == for_a.last() { _ = for_d.pop() }
  expect squares_showing(frame, "a ") == for_a.last_items(1)
  expect squares_showing(frame, "d ") == for_d.last_items(1)
}

test "each letter is on its line's last free square, whatever is held" (
  number: RecipeNumber,
  choices: List<u8>,
  picked: u8,
) {
  set_time_limit(120s)
  site = wandered(level.generate(number).start, choices)
  swings = site.swings()
  expect_letters_in_place(site, swings[picked % swings.size].grip())
}

// This pole's tail winds around its hinge, so its two landing lines meet, at (8, 4) and (8, 5).
test "the letters are in place wherever trees stand on two lines that meet" {
  set_time_limit(120s)
  grip = Grip { pole: 0, hinge: 1, side: :tail }
  winding = pole_through([(5, 4), (6, 4), (7, 4), (7, 2), (4, 2), (4, 6), (6, 6)])
  spots =
    Set.of(Turn.all.flat_map(turn => free_line(camp_with([winding]), grip.swing(turn)))).keys()
  expect spots.size == 10
  for chosen in 0..1 << spots.size {
    var site = camp_with([winding])
    for i, spot in spots {
      if ((chosen >> i) & 1) == 1 { site.add_obstacle(spot, :tree) }
    }

    expect_letters_in_place(site, grip)
  }
}
