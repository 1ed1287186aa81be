// What the player is doing: the game, the hinge that they hold, and what their last key did.
import ./camp { Blocked, Camp, Grip, Swing }
import ./game { Game, Hint }
import ./grid { Square, Turn }
import ./level { Level }
import ./pole { Side }

// A swing is shown in this many steps. It has already been made, so no key has to wait for them.
pub const swing_steps = 6

// What the last key did, if there's anything to show for it.
pub type News =
  | nothing
  | swinging(step: Int)
  | refused(Swing, List<Square>)
  | nothing_to_undo
  | hint(Hint)

pub table Direction | x: Int | y: Int {
  left              | -1     | 0
  right             | 1      | 0
  up                | 0      | -1
  down              | 0      | 1
}

pub type App {
  pub readonly game: Game,
  pub readonly grip: Grip,
  pub readonly news: News = :nothing,
  // The games on other levels, as the player left them.
  set_aside: Map<level.Number, Frozen<Game>> = Map(),
}
  // The player always holds a hinge.
  claim @game.camp.has_hinge(@grip.swing(:clockwise))
  // A refusal is never out of date, and has all of the blocking squares and no others.
  claim if @news is :refused(swing, squares) {
    swing.grip() == @grip and not squares.is_empty() and squares == @game.camp.blockers(swing)
  }
  // There's a move to show while one is being shown.
  claim if @news is :swinging(_) { not @game.moves.is_empty() }
  claim every number, left in @set_aside { left.level.number == number }
  // Nothing that the player does on one level touches another.
  claim every method except [change_level] {
    identical(@set_aside, old @set_aside) and identical(@game.level, old @game.level)
  }

pub fn App.new(take level: Level) -> App {
  App { grip: grips(level.start)[0], game: Game.new(level) }
}

// Lists every hinge, each held by the side that has less of itself in the bag.
fn grips(site: Camp) -> List<Grip> {
  claim every grip in result { site.has_hinge(grip.swing(:clockwise)) }

  var found = List<Grip>()
  for i, each in site.poles {
    for hinge in each.hinges {
      head = each.part(hinge, :head).count(square => site.bag.has(square))
      tail = each.part(hinge, :tail).count(square => site.bag.has(square))
      found.push(Grip { pole: i, hinge, side: if head < tail { Side.head } else { :tail } })
    }
  }

  found
}

fn App.hold(edit self, grip: Grip) {
  proved require @game.camp.has_hinge(grip.swing(:clockwise))

  @grip = grip
  @news = :nothing
}

// Picks the nearest hinge in this direction, and prefers those that are straight ahead.
pub fn App.pick_toward(edit self, direction: Direction) {
  claim identical(@game, old @game)

  site = @game.camp
  from = site.pivot(@grip)
  ahead = grips(site).filter(grip => offset(from, site.pivot(grip), direction).0 > 0)
  nearest = ahead.min_by(grip => {
    (forward, sideways) = offset(from, site.pivot(grip), direction)
    forward + 2 * sideways
  }) else return

  @hold(nearest)
}

// Returns how far `to` is ahead of `from`, and how far off to either side.
fn offset(from: Square, to: Square, direction: Direction) -> (Int, Int) {
  (x, y) = (to.x - from.x, to.y - from.y)
  (x * direction.x + y * direction.y, (x * direction.y + y * direction.x).abs())
}

// Steps along the hinges of each pole in turn, which is sure to reach them all.
pub fn App.pick_along(edit self, steps: Int) {
  claim identical(@game, old @game)

  all = grips(@game.camp)
  at = all.find_where(grip => grip.pole == @grip.pole and grip.hinge == @grip.hinge)
    else panic("the grip isn't on a hinge")
  @hold(all[(at + steps).floor_mod(all.size)])
}

pub fn App.switch_side(edit self) {
  claim identical(@game, old @game)

  @hold(Grip { ..@grip, side: @grip.side.opposite })
}

pub fn App.swing(edit self, turn: Turn) {
  spec before = old @game
  spec held = old @grip
  spec asked = Swing { pole: held.pole, hinge: held.hinge, side: held.side, turn }
  claim if before.camp.is_packed() {
    identical(self, old self)
  } else if before.camp.blockers(asked).is_empty() {
    identical(@game.camp, before.camp.after(asked))
      and @game.moves.size == before.moves.size + 1
      and @news is :swinging(_)
  } else {
    identical(@game, before) and @news == :refused(asked, before.camp.blockers(asked))
  }

  if @game.camp.is_packed() { return }

  swing = @grip.swing(turn)
  @news = :swinging(1)

  // allow(slow-guard): a pole has only a few hinges.
  @game.swing(swing) catch Blocked { squares } { @news = :refused(swing, squares) }
}

pub fn App.advance_swing(edit self) {
  claim identical(@game, old @game)

  if @news is :swinging(step) {
    @news = if step + 1 < swing_steps { :swinging(step + 1) } else { :nothing }
  }
}

pub fn App.undo(edit self) {
  spec before = old @game
  claim match before.moves.last() {
    some(last) =>
      identical(@game.camp, last.before.value) and @game.moves.size == before.moves.size - 1
    none => identical(@game, before)
  }

  if @game.undo() is some(swing) {
    @grip = swing.grip()
    @news = :nothing
  } else {
    @news = :nothing_to_undo
  }
}

// Picks the hinge and side for the known route's next swing, and leaves the swing to the player.
pub fn App.ask_for_hint(edit self) {
  claim identical(@game, old @game)
  claim if @game.hint() is some(hint) { @news == :hint(hint) }
  claim if @game.hint() is some(:swing(swing)) { @grip.swing(swing.turn) == swing }

  hint = @game.hint() else return
  if hint is :swing(swing) { @grip = swing.grip() }
  @news = :hint(hint)
}

pub fn App.restart(edit self) {
  claim @game.moves.is_empty() and identical(@game.camp, (old @game).level.start)

  @game.restart()
  @grip = grips(@game.camp)[0]
  @news = :nothing
}

// Goes this many levels forward or back, if there's a level there.
pub fn App.change_level(edit self, steps: Int) {
  spec before = old @game
  spec wanted = before.level.number + steps
  claim if 1 <= wanted <= Int.max_value() {
    @game.level.number == wanted
  } else {
    identical(self, old self)
  }

  // The new level is as the player left it, or else at its start.
  claim if @game.level.number != before.level.number {
    match (old @set_aside).get(@game.level.number) {
      some(left) => identical(@game, left.value)
      none => @game.moves.is_empty()
    }
  }

  // The level that's left keeps its moves, and so do all the others.
  claim if @game.level.number != before.level.number and not before.moves.is_empty() {
    @set_aside.get(before.level.number) is some(left) and identical(left.value, before)
  }

  claim every number, left in old @set_aside {
    number == wanted
      or number == before.level.number
      or (@set_aside.get(number) is some(kept) and identical(kept.value, left.value))
  }

  sum = @game.level.number.checked_add(steps) else return
  number = level.Number.of(sum) else return
  if not @game.moves.is_empty() { @set_aside[@game.level.number] = Frozen.of(@game) }
  @game = if @set_aside.swap_remove(number) is some(left) {
    left.into_owned()
  } else {
    Game.new(level.generate(number))
  }

  @grip = grips(@game.camp)[0]
  @news = :nothing
}
