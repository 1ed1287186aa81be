// The campsite, and the rules for swinging a pole in it.
import ./grid { Area, Square, Turn }
import ./pole { Pole, Side }

pub type Obstacle = fence | tree | cooler

// `pole` is a position in the camp's poles, and `hinge` is one of that pole's hinges.
pub data Swing { pole: Size, hinge: Size, side: Side, turn: Turn }

// A hinge and one side of it, which could swing either way.
pub data Grip { pole: Size, hinge: Size, side: Side }

// Why a swing was refused: these squares are in its way.
pub data Blocked { squares: List<Square> }

// The bag lies flat, so poles swing over it freely.
pub type Camp {
  pub readonly ground: Area,
  pub readonly bag: Area,
  pub readonly obstacles: Map<Square, Obstacle>,
  pub readonly poles: List<Pole>,
}
  // No pole lies on an obstacle, on another pole or on itself.
  claim is_uncrowded(@obstacles, @poles)
  // No pole leaves the campsite.
  claim every each in @poles {
    every square in each.squares { @ground.has(square) }
  }
  // The fence has no gaps.
  claim @ground.can_grow() and every square: Square {
    if @ground.is_beside(square) { @obstacles.get(square) == :fence }
  }

spec fn is_uncrowded(obstacles: Map<Square, Obstacle>, poles: [Pole]) -> Bool {
  every i in 0..poles.size, at in 0..poles[i].squares.size {
    not obstacles.has(poles[i].squares[at])
      and every j in 0..poles.size, other in 0..poles[j].squares.size {
        poles[i].squares[at] != poles[j].squares[other] or (i == j and at == other)
      }
  }
}

// Makes an empty campsite, with a fence around its ground.
pub fn Camp.new(ground: Area, bag: Area) -> Camp {
  obstacles = Map.of(ground.outline(), square => (square, Obstacle.fence))
  Camp { ground, bag, obstacles, poles: [] }
}

// Says that two camps differ in nothing but their poles.
pub spec fn Camp.is_same_place_as(self, other: Camp) -> Bool {
  @ground == other.ground and @bag == other.bag and identical(@obstacles, other.obstacles)
}

pub fn Camp.is_free(self, square: Square) -> Bool {
  @ground.has(square)
    and not @obstacles.has(square)
    and not @poles.any(each => each.squares.has(square))
}

pub fn Camp.add_obstacle(edit self, square: Square, obstacle: Obstacle) {
  require @is_free(square)

  @obstacles[square] = obstacle
}

pub fn Camp.add_pole(edit self, take added: Pole) {
  require every square in added.squares { @is_free(square) }
  require every at in 0..added.squares.size, other in 0..at {
    added.squares[at] != added.squares[other]
  }

  @poles.push(added)
}

pub fn Swing.reversed(self) -> Swing { Swing { ..self, turn: @turn.opposite } }

pub fn Swing.grip(self) -> Grip { Grip { pole: @pole, hinge: @hinge, side: @side } }

pub fn Grip.swing(self, turn: Turn) -> Swing {
  Swing { pole: @pole, hinge: @hinge, side: @side, turn }
}

pub fn Camp.pivot(self, grip: Grip) -> Square { @poles[grip.pole].squares[grip.hinge] }

// Returns whether a grip is on one of this camp's hinges.
pub fn Camp.has_hinge(self, grip: Grip) -> Bool {
  grip.pole < @poles.size
    and @poles[grip.pole].hinges.has(grip.hinge)
    and grip.hinge < @poles[grip.pole].squares.size
}

// Says that something is on this square, and doesn't move in this swing.
pub spec fn Camp.stands_on(self, swing: Swing, square: Square) -> Bool {
  @obstacles.has(square) or any i in 0..@poles.size {
    any at in 0..@poles[i].squares.size {
      @poles[i].squares[at] == square and not (i == swing.pole and swing.side.has(swing.hinge, at))
    }
  }
}

// Returns whether any of the moving part passes over this square.
pub fn Camp.sweeps(self, swing: Swing, square: Square) -> Bool {
  require @has_hinge(swing.grip())
  spec squares = @poles[swing.pole].squares
  claim result == any at in 0..squares.size {
    swing.side.has(swing.hinge, at)
      and squares[at].passes_over(squares[swing.hinge], swing.turn, square)
  }

  moving = @poles[swing.pole]
  pivot = moving.squares[swing.hinge]
  moving.part(swing.hinge, swing.side).any(from => from.passes_over(pivot, swing.turn, square))
}

// Lists the squares of everything that doesn't move in this swing.
fn Camp.standing(self, swing: Swing) -> List<Square> {
  claim every square: Square { result.has(square) == @stands_on(swing, square) }

  var squares = @obstacles.keys()
  for i, each in @poles {
    for at, square in each.squares {
      if not (i == swing.pole and swing.side.has(swing.hinge, at)) { squares.push(square) }
    }
  }

  squares
}

// Lists the squares that are in this swing's way.
pub fn Camp.blockers(self, swing: Swing) -> List<Square> {
  require @has_hinge(swing.grip())
  claim every square: Square {
    result.has(square) == (@stands_on(swing, square) and @sweeps(swing, square))
  }

  @standing(swing).filter(square => @sweeps(swing, square))
}

// Returns the camp as it is after a swing, or fails if anything is in the way.
pub fn Camp.after(self, swing: Swing) -> Camp {
  require @has_hinge(swing.grip())
  claim succeeds == @blockers(swing).is_empty()
  claim if fails Blocked { squares } { squares == @blockers(swing) }

  // Only the chosen pole moves.
  claim if succeeds {
    identical(result, Camp { ..self, poles: result.poles })
      and result.poles.size == @poles.size
      and every i in 0..@poles.size {
        result.poles[i]
          == if i == swing.pole {
            @poles[i].swung(swing.hinge, swing.side, swing.turn)
          } else {
            @poles[i]
          }
      }
  }

  squares = @blockers(swing)
  if not squares.is_empty() { fail Blocked { squares } }

  before = @poles[swing.pole]
  moved = before.swung(swing.hinge, swing.side, swing.turn)

  // Each square that moves lands on one that was swept, and so on one that was free.
  prove every at in 0..moved.squares.size {
    if swing.side.has(swing.hinge, at) { not @stands_on(swing, moved.squares[at]) }
  } by {
    if swing.side.has(swing.hinge, at) {
      grid.landing_is_swept(
        before.squares[at],
        before.squares[swing.hinge],
        swing.turn,
        moved.squares[at],
      )
      prove not squares.has(moved.squares[at])
    }
  }

  // To land outside the campsite, it would have had to sweep the fence.
  prove every at in 0..moved.squares.size { @ground.has(moved.squares[at]) } by {
    if swing.side.has(swing.hinge, at) and not @ground.has(moved.squares[at]) {
      spec fence =
        @ground.exit(before.squares[at], before.squares[swing.hinge], swing.turn, moved.squares[at])
      prove squares.has(fence)
    }
  }

  var poles = copy @poles
  poles[swing.pole] = moved
  Camp { ..copy self, poles }
}

// Returns the camp as it is after a swing, or none if that names no hinge or is blocked.
pub fn Camp.after_if_possible(self, swing: Swing) -> Camp? {
  claim (result is not none) == (@has_hinge(swing.grip()) and @blockers(swing).is_empty())
  claim if result is some(next) {
    identical(next, @after(swing)) and next.is_same_place_as(self)
  }

  if not @has_hinge(swing.grip()) { return none }
  @after(swing) catch _ { none }
}

// Lists every swing that could be tried, whether or not it's blocked.
pub fn Camp.swings(self) -> List<Swing> {
  var swings = List<Swing>()
  for i, each in @poles {
    for hinge in each.hinges {
      for side in Side.all {
        for turn in Turn.all { swings.push(Swing { pole: i, hinge, side, turn }) }
      }
    }
  }

  swings
}

pub fn Camp.is_packed(self) -> Bool {
  claim result == every each in @poles {
    every square in each.squares {
      @bag.first.x <= square.x <= @bag.last.x and @bag.first.y <= square.y <= @bag.last.y
    }
  }

  @poles.all(each => each.squares.all(square => @bag.has(square)))
}
