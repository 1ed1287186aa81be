// Packs a bag, by winding one path through all of its squares and cutting that into poles.
import random { Rng }
import ./grid { Area, Square }
import ./pole { Pole }

// A straight stretch of this many steps or more gets a hinge in it.
const long_stretch = 4

// Returns poles that fill the bag. With no twists they lie in neat rows, and with more they coil.
pub fn pack(bag: Area, pole_count: Int, twists: Int, edit rng: Rng) -> List<Pole> {
  require 1 <= pole_count, 6 * pole_count <= bag.width() * bag.height()

  var path = zigzag(bag, rng.chance(0.5))
  for _ in 0..twists { twist(edit path, edit rng) }

  var poles = List<Pole>(), start = 0
  for count in 1..=pole_count {
    end = if count == pole_count {
      path.size
    } else {
      path.size * count / pole_count + rng.between(-1, 1)
    }

    poles.push(hinged(path[start..end], edit rng))
    start = end
  }

  poles
}

fn zigzag(bag: Area, starts_on_left: Bool) -> List<Square> {
  var path = bag.squares()
  for row in 0..bag.height() {
    if (row % 2 == 1) == starts_on_left {
      path[row * bag.width()..(row + 1) * bag.width()].reverse()
    }
  }

  path
}

// Joins one end of the path to a square beside it, and cuts the loop that this makes. The path
// still visits every square once.
fn twist(edit path: List<Square>, edit rng: Rng) {
  if rng.chance(0.5) { path.reverse() }
  var neighbors = List<Size>()
  for at in 2..path.size {
    if path[at].steps_to(path[0]) == 1 { neighbors.push(at) }
  }

  if rng.choice(neighbors) is some(at) { path[..at].reverse() }
}

// Makes a pole with a hinge at each bend, and another in each long stretch.
fn hinged(path: [Square], edit rng: Rng) -> Pole {
  var hinges = List<Size>(), start = 0
  for end in pole.bends(path) + [path.size - 1] {
    if end - start >= long_stretch { hinges.push(rng.between(start + 2, end - 2)) }
    if end < path.size - 1 { hinges.push(end) }
    start = end
  }

  Pole.new(path, hinges)
}
