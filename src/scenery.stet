// Places the cooler and the trees, clear of the known route but in the way of tempting swings.
import random { Rng }
import ./camp { Camp, Swing }
import ./grid { Area, Square }

// The more spots that are compared, the closer the trees crowd around the bag.
const spots_compared = 4

// A swing that a player might try at some point on the route.
data Temptation { site: Camp, swing: Swing }

// Returns the camp with a cooler and this many trees, or none if there's no room for them.
pub fn furnish(start: Camp, route: [Swing], tree_count: Size, edit rng: Rng) -> Camp? {
  claim if result is some(site) { site.poles == start.poles and site.bag == start.bag }

  var spare = spare_squares(start, route), tempting = temptations(start, route), site = start
  rng.shuffle(edit tempting)

  // Those that can't be blocked would be searched again for each tree. A start makes every saved
  // level, so it has to be quick.
  tempting.retain(each => spare.any(square => each.site.sweeps(each.swing, square)))

  // The cooler is two squares wide.
  cooler_spots = spare.filter(square => spare.has(square.shifted(1, 0)))
  cooler = try choose_spot(cooler_spots, tempting, start.bag, edit rng)
  for square in [cooler, cooler.shifted(1, 0)] {
    // allow(slow-guard): the poles have a few dozen squares.
    site.add_obstacle(square, :cooler)
    rule_out(square, edit spare, edit tempting)
  }

  for _ in 0..tree_count {
    tree = try choose_spot(spare, tempting, start.bag, edit rng)

    // allow(slow-guard): the poles have a few dozen squares.
    site.add_obstacle(tree, :tree)
    rule_out(tree, edit spare, edit tempting)
  }

  site
}

// Lists the free squares that the route never sweeps, apart from the bag and its outline.
fn spare_squares(start: Camp, route: [Swing]) -> List<Square> {
  var spare = start.ground.squares(), site = start
  spare.retain(square => start.is_free(square) and not start.bag.grown().has(square))
  for swing in route {
    spare.retain(square => not site.sweeps(swing, square))
    site = site.after(swing) catch _ { panic("the route is blocked") }
  }

  spare
}

// Lists the swings that have room, but come too early or go the wrong way. Blocking those is what
// makes the order of the moves matter.
fn temptations(start: Camp, route: [Swing]) -> List<Temptation> {
  var found = List<Temptation>(), site = start
  for step, right in route {
    wrong_side = Swing { ..right.reversed(), side: right.side.opposite }
    for swing in route[step + 1..] + [wrong_side, right.reversed()] {
      if site.blockers(swing).is_empty() { found.push(Temptation { site, swing }) }
    }

    site = site.after(right) catch _ { panic("the route is blocked") }
  }

  found
}

// Picks a spot in the way of the first temptation that can be blocked, or else one near the bag.
fn choose_spot(spots: [Square], tempting: [Temptation], bag: Area, edit rng: Rng) -> Square? {
  for each in tempting {
    in_the_way = spots.filter(square => each.site.sweeps(each.swing, square))
    if in_the_way.is_empty() { continue }

    // The best trap leaves room to land.
    swing = each.swing
    landed = each.site.poles[swing.pole].swung(swing.hinge, swing.side, swing.turn)
    return rng.choice(in_the_way.filter(square => not landed.squares.has(square)))
      else rng.choice(in_the_way)
  }

  middle = bag.first.shifted(bag.width() / 2, bag.height() / 2)
  rng.sample(spots, spots_compared).min_by(square => square.steps_to(middle))
}

// Once a square is taken, the squares beside it stay empty so that obstacles don't clump.
fn rule_out(taken: Square, edit spare: List<Square>, edit tempting: List<Temptation>) {
  spare.retain(square => square.steps_to(taken) > 1)
  tempting.retain(each => not each.site.sweeps(each.swing, taken))
}
