// Makes levels by unfolding a packed bag. A level depends only on its number.
import random { Rng }
import ./camp { Camp, Swing }
import ./grid { Area, Square }
import ./packing
import ./pole { Pole }

pub type Number = Int where it >= 1

// `route` is the known way to pack `start`.
pub type Level {
  pub readonly number: Number,
  pub readonly start: Camp,
  pub readonly route: List<Swing>,
}

pub fn Level.new(number: Number, take start: Camp, take route: List<Swing>) -> Level {
  require not route.is_empty(), is_packed_by(start, route)

  Level { number, start, route }
}

// Returns whether every swing has room, and the poles are packed by the last one and no sooner.
fn is_packed_by(start: Camp, route: [Swing]) -> Bool {
  var site = start
  for swing in route {
    if site.is_packed() { return false }
    site = site.after(swing) catch _ { return false }
  }

  site.is_packed()
}

// Sizes are (width, height). Unless the poles may `roam`, each keeps a segment where it was packed,
// which tells the player where that pole belongs.
data Recipe {
  ground: (Int, Int),
  bag: (Int, Int),
  poles: Int,
  twists: Int,
  moves: Int,
  may_roam: Bool = false,
}

table recipe_for(number: Number) -> Recipe {
  1    => Recipe { ground: (15, 11), bag: (4, 2), poles: 1, twists: 0, moves: 2 }
  2    => Recipe { ground: (15, 11), bag: (5, 2), poles: 1, twists: 1, moves: 3 }
  3    => Recipe { ground: (17, 13), bag: (4, 3), poles: 1, twists: 0, moves: 4 }
  4    => Recipe { ground: (17, 13), bag: (5, 3), poles: 2, twists: 0, moves: 4 }
  5    => Recipe { ground: (19, 13), bag: (6, 3), poles: 2, twists: 1, moves: 5 }
  6    => Recipe { ground: (19, 15), bag: (6, 3), poles: 2, twists: 2, moves: 6 }
  7    => Recipe { ground: (21, 15), bag: (5, 4), poles: 2, twists: 3, moves: 7 }
  8    => Recipe { ground: (21, 15), bag: (6, 4), poles: 3, twists: 3, moves: 8 }
  9    => Recipe { ground: (21, 15), bag: (6, 3), poles: 2, twists: 2, moves: 6, may_roam: true }
  10   => Recipe { ground: (23, 17), bag: (7, 4), poles: 3, twists: 4, moves: 10 }
  11   => Recipe { ground: (23, 17), bag: (7, 4), poles: 3, twists: 4, moves: 10, may_roam: true }
  else => Recipe { ground: (25, 17), bag: (8, 4), poles: 4, twists: 5, moves: 12, may_roam: true }
}

// How many times likelier it is for an unfolding swing to straighten a bend than to make one.
const straightening_odds = 6

pub fn generate(number: Number) -> Level {
  recipe = recipe_for(number)
  var rng = random.new(number)

  // Some packings are wound too tightly to come out, so this may take several tries.
  loop {
    if unfold(packed_camp(recipe, edit rng), recipe, edit rng) is some((start, route)) {
      return Level.new(number, start, route)
    }
  }
}

fn packed_camp(recipe: Recipe, edit rng: Rng) -> Camp {
  ground = Area.new(Square { x: 0, y: 0 }, recipe.ground.0, recipe.ground.1)
  (width, height) = recipe.bag
  corner = Square {
    x: (ground.width() - width) / 2 + rng.between(-2, 2),
    y: (ground.height() - height) / 2 + rng.between(-1, 1),
  }

  var site = Camp.new(ground, Area.new(corner, width, height))
  for each in packing.pack(site.bag, recipe.poles, recipe.twists, edit rng) { site.add_pole(each) }
  site
}

// Returns the unfolded camp and the route back. It's none if the poles jam, or one stays in the
// bag.
fn unfold(packed: Camp, recipe: Recipe, edit rng: Rng) -> (Camp, List<Swing>)? {
  var site = packed, route = List<Swing>()
  while route.size < recipe.moves {
    (swing, next) = try unfold_once(site, packed, route, recipe.may_roam, edit rng)
    route.insert(0, swing.reversed())
    site = next
  }

  if site.poles.any(each => each.squares.all(square => site.bag.has(square))) { return none }
  (site, route)
}

// Picks a swing at a hinge that the route doesn't use yet, so that no move takes another back.
fn unfold_once(
  site: Camp,
  packed: Camp,
  route: [Swing],
  may_roam: Bool,
  edit rng: Rng,
) -> (Swing, Camp)? {
  var tickets = List<Swing>()
  for swing in site.swings() {
    if route.any(used => used.pole == swing.pole and used.hinge == swing.hinge) { continue }
    is_bent = pole.bends(site.poles[swing.pole].squares).has(swing.hinge)
    tickets.grow_by(if is_bent { straightening_odds } else { 1 }, swing)
  }

  while rng.choice(tickets) is some(swing) {
    tickets.retain(ticket => ticket != swing)
    next = site.after(swing) catch _ { continue }
    if next.is_packed() { continue }
    if may_roam or is_anchored(next.poles[swing.pole], packed.poles[swing.pole]) {
      return (swing, next)
    }
  }

  none
}

// Returns whether any stretch of a pole still lies where it was packed.
fn is_anchored(now: Pole, packed: Pole) -> Bool {
  any at in 1..now.squares.size { now.squares[at - 1..=at] == packed.squares[at - 1..=at] }
}
