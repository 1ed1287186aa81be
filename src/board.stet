// Draws the campsite. Each square is two columns wide, so that it looks square.
import math { pi }
import extra/tui { Color, Frame, Style }
import ./camp { Camp, Grip, Swing }
import ./grid { Area, Square, Turn }
import ./pole { Pole }

// What one square shows. Its background comes from the ground, unless the style has one.
data Tile { text: Text, style: Style }

// Later tiles cover earlier ones.
type Tiles = Map<Square, Tile>

type Weight = heavy | double | thin

const bare_ground = "· "

// Some terminals have just 16 colors, and get the nearest of those. So choose colors that still
// differ there, and keep all that comes out red for the squares that block a swing.
const grass: Color = :numbered(234)
const canvas: Color = :numbered(58)
const swept_color: Color = :numbered(17)
const pole_colors: List<Color> = [:numbered(81), :numbered(213), :numbered(252), :numbered(141)]
const gripped_color: Color = :numbered(226)
const landing_color: Color = :numbered(244)
const refused_landing_color: Color = :numbered(229)

pub table key_for(turn: Turn) -> Char {
  :counterclockwise => 'a'
  :clockwise        => 'd'
}

// Returns the columns and rows that a campsite takes, with its fence.
pub fn size(site: Camp) -> (Int, Int) {
  (2 * site.ground.grown().width(), site.ground.grown().height())
}

// Draws the camp, with a landing line where each turn would take the part that's held. The line
// has that turn's key on it.
pub fn draw(edit frame: Frame, site: Camp, grip: Grip?) {
  paint(edit frame, site, resting_tiles(site, grip), grip)
}

fn resting_tiles(site: Camp, grip: Grip?) -> Tiles {
  // A landing line never hides the bag's outline, except by its letter.
  claim every square: Square {
    if site.bag.is_beside(square) and site.is_free(square) {
      shows_outline(result, site, square) or shows_letter(result, square)
    }
  }

  var tiles = ground_tiles(site)
  if grip is some(held) {
    for turn in Turn.all {
      add_landing_line(edit tiles, site, held.swing(turn), landing_color)
    }

    add_letters(edit tiles, site, held)
  }

  add_things(edit tiles, site, grip)
  tiles
}

spec fn shows_outline(tiles: Tiles, site: Camp, square: Square) -> Bool {
  tiles.get(square) is some(tile) and tile.text == outline_text(square, site.bag.grown())
}

spec fn shows_letter(tiles: Tiles, square: Square) -> Bool {
  tiles.get(square) is some(tile) and (tile.text == "a " or tile.text == "d ")
}

// Draws the camp with the area that a refused swing would sweep, and the squares that block it.
pub fn draw_refusal(edit frame: Frame, site: Camp, swing: Swing, blockers: [Square]) {
  paint(edit frame, site, refusal_tiles(site, swing, blockers), swing.grip())
}

fn refusal_tiles(site: Camp, swing: Swing, blockers: [Square]) -> Tiles {
  claim every square: Square {
    if site.bag.is_beside(square) and site.is_free(square) { shows_outline(result, site, square) }
  }

  var tiles = ground_tiles(site)
  add_landing_line(edit tiles, site, swing, refused_landing_color)
  add_things(edit tiles, site, swing.grip())
  for square, edit tile in tiles {
    if blockers.has(square) {
      // This is red behind white. Being reversed, it also shows where there's no color.
      tile.style = Style { color: :numbered(196), background: :numbered(231), reverse: true }
    } else if site.sweeps(swing, square) {
      tile.style.background = swept_color
      if tile.text == bare_ground {
        tile = Tile { text: ": ", style: Style { ..tile.style, color: :numbered(110) } }
      }
    }
  }

  tiles
}

// Draws the camp with a swing this share of the way through its quarter turn.
pub fn draw_midway(edit frame: Frame, before: Camp, swing: Swing, share: F64) {
  moving = before.poles[swing.pole].part(swing.hinge, swing.side)
  ground = ground_tiles(before)
  var tiles = ground_tiles(before)
  add_things(edit tiles, before, swing.grip())
  for square in moving {
    tiles[square] = ground.get(square) else panic("a pole is off the ground")
  }

  angle = F64(swing.turn.sign) * share * pi / 2.0
  for square in moving {
    passing = rotated(square, before.pivot(swing.grip()), angle)
    tiles[passing] = Tile { text: "• ", style: Style { color: gripped_color, bold: true } }
  }

  paint(edit frame, before, tiles, swing.grip())
}

fn rotated(square: Square, pivot: Square, angle: F64) -> Square {
  (x, y) = (F64(square.x - pivot.x), F64(square.y - pivot.y))
  right = (x * angle.cos() - y * angle.sin()).round().to_int() else panic("not a number")
  down = (x * angle.sin() + y * angle.cos()).round().to_int() else panic("not a number")
  pivot.shifted(right, down)
}

fn position(site: Camp, square: Square) -> (Int, Int) {
  (2 * (square.x - site.ground.first.x + 1), square.y - site.ground.first.y + 1)
}

fn paint(edit frame: Frame, site: Camp, tiles: Tiles, grip: Grip?) {
  for square, tile in tiles {
    var style = tile.style
    if style.background is :usual {
      style.background = if site.bag.has(square) { canvas } else { grass }
    }

    (column, row) = position(site, square)
    frame.put(column, row, tile.text, style)
  }

  if grip is some(held) { highlight_hinge(edit frame, site, tiles, held) }
}

fn highlight_hinge(edit frame: Frame, site: Camp, tiles: Tiles, grip: Grip) {
  square = site.pivot(grip)
  (column, row) = position(site, square)
  glyph = tiles.get(square)?.text.char_list().first() else panic("a hinge wasn't drawn")
  frame.put(column, row, "{glyph}", Style {
    color: gripped_color,
    background: grass,
    reverse: true,
  })
}

fn ground_tiles(site: Camp) -> Tiles {
  claim every square: Square {
    if site.bag.is_beside(square) { shows_outline(result, site, square) }
  }

  var tiles = Tiles()
  for square in site.ground.squares() {
    shade: u8 = if site.bag.has(square) { 145 } else { 239 }
    tiles[square] = Tile { text: bare_ground, style: Style { color: :numbered(shade) } }
  }

  outline = site.bag.outline()
  for at, square in outline {
    invariant every done in outline[..at] { shows_outline(tiles, site, done) }

    text = outline_text(square, site.bag.grown())
    tiles[square] = Tile { text, style: Style { color: :numbered(179) } }
  }

  tiles
}

fn outline_text(square: Square, ring: Area) -> Text {
  is_top = square.y == ring.first.y
  if not is_top and square.y != ring.last.y { return "╎ " }
  if square.x == ring.first.x {
    return if is_top { "╭╌" } else { "╰╌" }
  }

  if square.x == ring.last.x {
    return if is_top { "╮ " } else { "╯ " }
  }

  "╌╌"
}

// Lists the squares on which a swing would land, from the hinge outward.
fn landing_line(site: Camp, swing: Swing) -> List<Square> {
  landed = site.poles[swing.pole].swung(swing.hinge, swing.side, swing.turn)
  line = landed.part(swing.hinge, swing.side)
  if swing.side is :head { line.reversed() } else { copy line }
}

// Draws a swing's landing line, which is thin. The bag's outline only takes their color.
fn add_landing_line(edit tiles: Tiles, site: Camp, swing: Swing, color: Color) {
  claim every square: Square {
    if site.bag.is_beside(square) and shows_outline(old tiles, site, square) {
      shows_outline(tiles, site, square)
    }
  }

  // The line joins on to the hinge, whose own square is left for the pole.
  path = [site.pivot(swing.grip())] + landing_line(site, swing)
  outline = site.bag.outline()
  for at, square in path {
    if at > 0 and site.ground.has(square) {
      (left, right, up, down) = links(path, at)
      line = "{line_glyph(left, right, up, down)[Int(Weight.thin)]}{if right { "─" } else { " " }}"
      text = if outline.has(square) { outline_text(square, site.bag.grown()) } else { line }
      tiles[square] = Tile { text, style: Style { color } }
    }
  }
}

// Puts each turn's key on the last free square of its landing line. If both want one square, a has
// it.
fn add_letters(edit tiles: Tiles, site: Camp, grip: Grip) {
  claim every square: Square {
    tiles.get(square) == (old tiles).get(square) or shows_letter(tiles, square)
  }

  var taken: Square? = none
  for turn in [Turn.counterclockwise, :clockwise] {
    line = landing_line(site, grip.swing(turn))
    spot = line.last_where(square => site.is_free(square) and square != taken) else continue
    tiles[spot] = Tile { text: "{key_for(turn)} ", style: Style { color: :numbered(187) } }
    taken = spot
  }
}

fn add_things(edit tiles: Tiles, site: Camp, grip: Grip?) {
  add_obstacles(edit tiles, site)
  add_poles(edit tiles, site, grip)
}

fn add_obstacles(edit tiles: Tiles, site: Camp) {
  claim every square: Square {
    if site.is_free(square) { tiles.get(square) == (old tiles).get(square) }
  }

  for square, obstacle in site.obstacles {
    tiles[square] = match obstacle {
      :fence => Tile { text: "▒▒", style: Style { color: :numbered(94) } }
      :tree => Tile {
        text: "/\\",
        style: Style { color: :numbered(120), background: :numbered(22), bold: true },
      }
      :cooler => Tile {
        text: if site.obstacles.get(square.shifted(1, 0)) == :cooler { "[=" } else { "=]" },
        style: Style { color: :numbered(231), background: :numbered(26), bold: true },
      }
    }
  }
}

fn add_poles(edit tiles: Tiles, site: Camp, grip: Grip?) {
  claim every square: Square {
    if site.is_free(square) { tiles.get(square) == (old tiles).get(square) }
  }

  for i, each in site.poles {
    gripped: [Square] = if grip is some(held) and held.pole == i {
      each.part(held.hinge, held.side)
    } else {
      []
    }

    color = pole_colors[i % pole_colors.size]
    for at, square in each.squares { tiles[square] = pole_tile(each, at, gripped, color) }
  }
}

// The part that will swing is drawn in double lines, so that it stands out even without color.
fn pole_tile(each: Pole, at: Size, gripped: [Square], color: Color) -> Tile {
  here = each.squares[at]
  (left, right, up, down) = links(each.squares, at)
  is_gripped = gripped.has(here) or (right and gripped.has(here.shifted(1, 0)))

  is_straight_hinge = each.hinges.has(at) and ((left and right) or (up and down))
  weight: Weight = if gripped.has(here) { :double } else { :heavy }
  glyph = if is_straight_hinge { "●" } else { line_glyph(left, right, up, down)[Int(weight)] }
  link = if not right { " " } else if is_gripped { "═" } else { "━" }
  Tile {
    text: "{glyph}{link}",
    style: Style { color: if is_gripped { gripped_color } else { color } },
  }
}

// Returns whether a path goes on from this position to the left, to the right, up and down.
fn links(path: [Square], at: Size) -> (Bool, Bool, Bool, Bool) {
  joined = path[max(at - 1, 0)..min(at + 2, path.size)]
  here = path[at]
  (
    joined.has(here.shifted(-1, 0)),
    joined.has(here.shifted(1, 0)),
    joined.has(here.shifted(0, -1)),
    joined.has(here.shifted(0, 1)),
  )
}

// The line that joins a square to these neighbors, in each Weight.
table line_glyph(left: Bool, right: Bool, up: Bool, down: Bool) -> [Str; 3] {
  true | true | _    | _    => ["━", "═", "─"]
  _    | _    | true | true => ["┃", "║", "│"]
  true | _    | true | _    => ["┛", "╝", "┘"]
  true | _    | _    | true => ["┓", "╗", "┐"]
  _    | true | true | _    => ["┗", "╚", "└"]
  _    | true | _    | true => ["┏", "╔", "┌"]
  true | _    | _    | _    => ["┥", "╡", "╴"]
  _    | true | _    | _    => ["┝", "╞", "╶"]
  _    | _    | true | _    => ["┸", "╨", "╵"]
  _    | _    | _    | _    => ["┰", "╥", "╷"]
}
