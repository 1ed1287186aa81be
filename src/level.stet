// Makes levels by unfolding a packed bag. A level depends only on its number.
import random { Rng }
import ./camp { Camp, Swing }
import ./grid { Area, Square }
import ./packing
import ./pole { Pole }
import ./scenery

pub type Number = Int where it >= 1

// `route` is the known way to pack `start`.
pub type Level {
  pub readonly number: Number,
  pub readonly start: Camp,
  pub readonly route: List<Swing>,
}
  // It starts unpacked, and the route packs it.
  claim not @start.is_packed() and packs(@start, @route)

// The camp after these swings, or none if one of them can't be made.
pub spec fn replayed(start: Camp, swings: [Swing]) -> Camp? {
  claim if result is some(site) { site.is_same_place_as(start) }

  last = swings.last() else return start
  site = try replayed(start, swings[..swings.size - 1])
  site.after_if_possible(last)
}

// Says that every swing has room, and the poles are packed by the last one and no sooner.
spec fn packs(start: Camp, route: [Swing]) -> Bool {
  every count in 0..=route.size {
    replayed(start, route[..count]) is some(site) and site.is_packed() == (count == route.size)
  }
}

pub fn Level.new(number: Number, take start: Camp, take route: List<Swing>) -> Level {
  require not route.is_empty(), is_packed_by(start, route)
  claim result.number == number and identical(result.start, start) and result.route == route

  Level { number, start, route }
}

// Returns whether every swing has room, and the poles are packed by the last one and no sooner.
fn is_packed_by(start: Camp, route: [Swing]) -> Bool {
  claim if result { packs(start, route) }

  var site = start
  for step, swing in route {
    invariant identical(replayed(start, route[..step]), some(site))
    invariant every count in 0..step {
      replayed(start, route[..count]) is some(earlier) and not earlier.is_packed()
    }

    if site.is_packed() { return false }
    site = site.after_if_possible(swing) else return false
  }

  site.is_packed()
}

// Says that the poles lie as they do after this many of the known route's swings.
pub spec fn Level.is_at(self, here: Camp, step: Int) -> Bool {
  0 <= step < @route.size
    and replayed(@start, @route[..step]) is some(site)
    and site.poles == here.poles
}

pub spec fn Level.is_on_route(self, here: Camp) -> Bool {
  any step in 0..@route.size { @is_at(here, step) }
}

// Returns the known route's next swing from here, or none if the route doesn't come this way.
pub fn Level.next_swing(self, here: Camp) -> Swing? {
  claim (result is not none) == @is_on_route(here)
  claim if result is some(swing) {
    any step in 0..@route.size { @is_at(here, step) and @route[step] == swing }
  }

  claim if result is some(swing) and here.is_same_place_as(@start) {
    here.after_if_possible(swing) is not none
  }

  var site = @start
  for step, swing in @route {
    invariant identical(replayed(@start, @route[..step]), some(site))

    if site.poles == here.poles {
      prove replayed(@start, @route[..step + 1]) is not none
      return swing
    }

    site = site.after_if_possible(swing) else panic("the route is blocked")
  }

  none
}

// Sizes are (width, height). Unless the poles `roam`, each keeps a segment where it was packed,
// which tells the player where that pole belongs. Levels take these in order, and repeat the last.
table Recipe | ground: (Int, Int) | bag: (Int, Int) | poles: Int | twists: Int | moves: Int
    | trees: Size | roams: Bool {
  backyard   | (13, 9)  | (4, 2)  | 1 | 0 | 2  | 4  | false
  meadow     | (15, 11) | (5, 2)  | 1 | 0 | 3  | 7  | false
  orchard    | (17, 13) | (4, 3)  | 1 | 0 | 4  | 10 | false
  lakeside   | (17, 11) | (6, 3)  | 2 | 0 | 4  | 10 | false
  riverbank  | (17, 13) | (6, 3)  | 2 | 1 | 5  | 12 | false
  clearing   | (19, 13) | (7, 3)  | 2 | 2 | 6  | 14 | false
  hillside   | (19, 15) | (6, 4)  | 2 | 3 | 7  | 16 | false
  grove      | (19, 15) | (7, 4)  | 3 | 3 | 8  | 18 | false
  ridge      | (19, 13) | (6, 3)  | 2 | 2 | 6  | 14 | true
  hollow     | (21, 15) | (8, 4)  | 3 | 4 | 10 | 20 | false
  thicket    | (21, 15) | (7, 4)  | 3 | 4 | 10 | 22 | true
  wilderness | (25, 17) | (10, 4) | 4 | 5 | 12 | 30 | true
}

fn recipe_for(number: Number) -> Recipe { Recipe.all[min(number, Recipe.all.size) - 1] }

// What the level's campsite is called.
pub fn place(number: Number) -> Text { "the {recipe_for(number).name}" }

// The length of the level's known route, which is much quicker than making the level.
pub fn route_length(number: Number) -> Int { recipe_for(number).moves }

// How many times likelier it is for an unfolding swing to straighten a bend than to make one.
const straightening_odds = 6

// Says that every pole is at least partly outside the bag.
spec fn sticks_out(site: Camp) -> Bool {
  every each in site.poles {
    any square in each.squares { not site.bag.has(square) }
  }
}

pub fn generate(number: Number) -> Level {
  claim result.number == number and sticks_out(result.start)
  claim result.route.size == route_length(number)

  recipe = recipe_for(number)
  var rng = random.new(number)

  // Some packings are wound too tightly to come out, so this may take several tries.
  loop {
    (bare, route) = unfold(packed_camp(recipe, edit rng), recipe, edit rng) else continue
    start = scenery.furnish(bare, route, recipe.trees, edit rng) else continue
    return Level.new(number, start, route)
  }
}

fn packed_camp(recipe: Recipe, edit rng: Rng) -> Camp {
  ground = Area.new(Square { x: 0, y: 0 }, recipe.ground.0, recipe.ground.1)
  (width, height) = recipe.bag
  corner = Square {
    x: (ground.width() - width) / 2 + rng.between(-2, 2),
    y: (ground.height() - height) / 2 + rng.between(-1, 1),
  }

  var site = Camp.new(ground, Area.new(corner, width, height))

  // allow(slow-guard): a bag has a few dozen squares.
  for each in packing.pack(site.bag, recipe.poles, recipe.twists, edit rng) { site.add_pole(each) }
  site
}

// Returns the unfolded camp and the route back. It's none if the poles jam, or one stays in the
// bag.
fn unfold(packed: Camp, recipe: Recipe, edit rng: Rng) -> (Camp, List<Swing>)? {
  claim if result is some((start, route)) { sticks_out(start) and route.size == recipe.moves }

  var site = packed, route = List<Swing>()
  while route.size < recipe.moves {
    (swing, next) = try unfold_once(site, packed, route, recipe.roams, edit rng)
    route.insert(0, swing.reversed())
    site = next
  }

  if site.poles.any(each => each.squares.all(square => site.bag.has(square))) { return none }
  (site, route)
}

// Picks a swing at a hinge that the route doesn't use yet, so that no move takes another back.
fn unfold_once(
  site: Camp,
  packed: Camp,
  route: [Swing],
  may_roam: Bool,
  edit rng: Rng,
) -> (Swing, Camp)? {
  var tickets = List<Swing>()
  for swing in site.swings() {
    if route.any(used => used.pole == swing.pole and used.hinge == swing.hinge) { continue }
    is_bent = pole.bends(site.poles[swing.pole].squares).has(swing.hinge)
    tickets.grow_by(if is_bent { straightening_odds } else { 1 }, swing)
  }

  while rng.choice(tickets) is some(swing) {
    tickets.retain(ticket => ticket != swing)
    next = site.after(swing) catch _ { continue }
    if next.is_packed() { continue }
    if may_roam or is_anchored(next.poles[swing.pole], packed.poles[swing.pole]) {
      return (swing, next)
    }
  }

  none
}

// Returns whether any stretch of a pole still lies where it was packed.
fn is_anchored(now: Pole, packed: Pole) -> Bool {
  any at in 1..now.squares.size { now.squares[at - 1..=at] == packed.squares[at - 1..=at] }
}
