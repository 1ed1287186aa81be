// Draws the campsite. Each square is two columns wide, so that it looks square.
import extra/tui { Color, Frame, Style }
import ./camp { Camp, Grip }
import ./grid { Area, Square }
import ./pole { Pole }

// What one square shows. Its background comes from the ground, unless the style has one.
data Tile { text: Text, style: Style }

// Later tiles cover earlier ones.
type Tiles = Map<Square, Tile>

const grass: Color = :numbered(234)
const canvas: Color = :numbered(58)
const pole_colors: List<Color> = [:numbered(81), :numbered(213), :numbered(252), :numbered(141)]
const gripped_color: Color = :numbered(226)

// Returns the columns and rows that a campsite takes, with its fence.
pub fn size(site: Camp) -> (Int, Int) {
  (2 * site.ground.grown().width(), site.ground.grown().height())
}

pub fn draw(edit frame: Frame, site: Camp, grip: Grip?) {
  var tiles = Tiles()
  add_ground(edit tiles, site)
  add_obstacles(edit tiles, site)
  add_poles(edit tiles, site, grip)
  paint(edit frame, site, tiles)
  if grip is some(held) { highlight_hinge(edit frame, site, tiles, held) }
}

fn position(site: Camp, square: Square) -> (Int, Int) {
  (2 * (square.x - site.ground.first.x + 1), square.y - site.ground.first.y + 1)
}

fn paint(edit frame: Frame, site: Camp, tiles: Tiles) {
  for square, tile in tiles {
    var style = tile.style
    if style.background is :usual {
      style.background = if site.bag.has(square) { canvas } else { grass }
    }

    (column, row) = position(site, square)
    frame.put(column, row, tile.text, style)
  }
}

fn highlight_hinge(edit frame: Frame, site: Camp, tiles: Tiles, grip: Grip) {
  square = site.pivot(grip)
  (column, row) = position(site, square)
  glyph = tiles.get(square)?.text.char_list().first() else panic("a hinge wasn't drawn")
  frame.put(column, row, "{glyph}", Style {
    color: gripped_color,
    background: grass,
    reverse: true,
  })
}

fn add_ground(edit tiles: Tiles, site: Camp) {
  for square in site.ground.squares() {
    shade: u8 = if site.bag.has(square) { 143 } else { 239 }
    tiles[square] = Tile { text: "· ", style: Style { color: :numbered(shade) } }
  }

  for square in site.bag.outline() {
    text = outline_text(square, site.bag.grown())
    tiles[square] = Tile { text, style: Style { color: :numbered(179) } }
  }
}

fn outline_text(square: Square, ring: Area) -> Text {
  is_top = square.y == ring.first.y
  if not is_top and square.y != ring.last.y { return "╎ " }
  if square.x == ring.first.x {
    return if is_top { "╭╌" } else { "╰╌" }
  }

  if square.x == ring.last.x {
    return if is_top { "╮ " } else { "╯ " }
  }

  "╌╌"
}

fn add_obstacles(edit tiles: Tiles, site: Camp) {
  for square, obstacle in site.obstacles {
    tiles[square] = match obstacle {
      :fence => Tile { text: "▒▒", style: Style { color: :numbered(95) } }
      :tree => Tile {
        text: "/\\",
        style: Style { color: :numbered(120), background: :numbered(22), bold: true },
      }
      :cooler => Tile {
        text: if site.obstacles.get(square.shifted(1, 0)) == :cooler { "[=" } else { "=]" },
        style: Style { color: :numbered(231), background: :numbered(26), bold: true },
      }
    }
  }
}

fn add_poles(edit tiles: Tiles, site: Camp, grip: Grip?) {
  for i, each in site.poles {
    gripped: [Square] = if grip is some(held) and held.pole == i {
      each.part(held.hinge, held.side)
    } else {
      []
    }

    color = pole_colors[i % pole_colors.size]
    for at, square in each.squares { tiles[square] = pole_tile(each, at, gripped, color) }
  }
}

// The part that will swing is drawn in double lines, so that it stands out even without color.
fn pole_tile(each: Pole, at: Size, gripped: [Square], color: Color) -> Tile {
  here = each.squares[at]
  joined = each.squares[max(at - 1, 0)..min(at + 2, each.squares.size)]
  (left, right) = (joined.has(here.shifted(-1, 0)), joined.has(here.shifted(1, 0)))
  (up, down) = (joined.has(here.shifted(0, -1)), joined.has(here.shifted(0, 1)))
  is_gripped = gripped.has(here) or (right and gripped.has(here.shifted(1, 0)))

  is_straight_hinge = each.hinges.has(at) and ((left and right) or (up and down))
  weight = if gripped.has(here) { 1 } else { 0 }
  glyph = if is_straight_hinge { "●" } else { line_glyph(left, right, up, down)[weight] }
  link = if not right { " " } else if is_gripped { "═" } else { "━" }
  Tile {
    text: "{glyph}{link}",
    style: Style { color: if is_gripped { gripped_color } else { color } },
  }
}

// The heavy and the double line that join a square to these neighbors.
table line_glyph(left: Bool, right: Bool, up: Bool, down: Bool) -> [Str; 2] {
  true | true | _    | _    => ["━", "═"]
  _    | _    | true | true => ["┃", "║"]
  true | _    | true | _    => ["┛", "╝"]
  true | _    | _    | true => ["┓", "╗"]
  _    | true | true | _    => ["┗", "╚"]
  _    | true | _    | true => ["┏", "╔"]
  true | _    | _    | _    => ["┥", "╡"]
  _    | true | _    | _    => ["┝", "╞"]
  _    | _    | true | _    => ["┸", "╨"]
  _    | _    | _    | _    => ["┰", "╥"]
}
