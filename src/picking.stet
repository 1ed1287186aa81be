// Which hinge and side the player holds when a level opens, and after an arrow or Tab.
import ./camp { Camp, Grip }
import ./grid { Square }
import ./pole { Side }

pub table Direction | x: Int | y: Int {
  left              | -1     | 0
  right             | 1      | 0
  up                | 0      | -1
  down              | 0      | 1
}

// Lists every hinge, each held by the side that has less of itself in the bag.
fn grips(site: Camp) -> List<Grip> {
  claim every grip in result { site.has_hinge(grip) }

  var found = List<Grip>()
  for i, each in site.poles {
    for hinge in each.hinges {
      head = each.part(hinge, :head).count(square => site.bag.has(square))
      tail = each.part(hinge, :tail).count(square => site.bag.has(square))
      found.push(Grip { pole: i, hinge, side: if head < tail { Side.head } else { :tail } })
    }
  }

  found
}

pub fn first(site: Camp) -> Grip { grips(site)[0] }

// Returns the nearest hinge in this direction, and prefers those that are straight ahead.
pub fn nearest(site: Camp, held: Grip, direction: Direction) -> Grip? {
  from = site.pivot(held)
  ahead = grips(site).filter(grip => offset(from, site.pivot(grip), direction).0 > 0)
  ahead.min_by(grip => {
    (forward, sideways) = offset(from, site.pivot(grip), direction)
    forward + 2 * sideways
  })
}

// Returns how far `to` is ahead of `from`, and how far off to either side.
fn offset(from: Square, to: Square, direction: Direction) -> (Int, Int) {
  (x, y) = (to.x - from.x, to.y - from.y)
  (x * direction.x + y * direction.y, (x * direction.y + y * direction.x).abs())
}

// Steps along the hinges of each pole in turn, which is sure to reach them all.
pub fn along(site: Camp, held: Grip, steps: Int) -> Grip {
  all = grips(site)
  at = all.find_where(grip => grip.pole == held.pole and grip.hinge == held.hinge)
    else panic("the grip isn't on a hinge")
  all[(at + steps).floor_mod(all.size)]
}
