// What the player is doing: the game, the hinge that they hold, and what their last key did.
//
// This file has the state, and the rules that every action keeps. The actions are in its parts.
part app/play, app/undo, app/levels, app/list, app/resuming

import ./best { Best }
import ./camp { Blocked, Camp, Grip, Swing }
import ./game { Game, Hint, camp_after }
import ./grid { Square, Turn }
import ./level { Level }
import ./level_list { Row }
import ./picking { Direction }
import ./progress { Progress }
import ./save { Save, SavedLevel }

// A swing is shown in this many steps. It has already been made, so no key has to wait for them.
pub const swing_steps = 6

// What the last key did, if there's anything to show for it.
pub type News =
  | nothing
  | swinging(step: Int)
  | refused(Swing, List<Square>)
  | nothing_to_undo
  | nothing_to_redo
  | hint(Hint)

pub type App {
  // The level that the player is on. Any others that they have touched are in `set_aside`.
  pub readonly progress: Progress,
  pub readonly grip: Grip,
  pub readonly news: News = :nothing,
  // The swings that wait to be redone, with the next one last. While an attempt is kept, they
  // follow on from that, and not from the restarted game.
  undone: List<Swing> = [],
  // The level that's chosen in the list, while that's open.
  pub readonly chosen: level.Number? = none,
  set_aside: Map<level.Number, Frozen<Progress>> = Map(),
}
  // The player always holds a hinge.
  claim @progress.game.camp.has_hinge(@grip)
  // A refusal is never out of date, and has all of the blocking squares and no others.
  claim if @news is :refused(swing, squares) {
    swing.grip() == @grip
      and not squares.is_empty()
      and squares == @progress.game.camp.blockers(swing)
  }
  // There's a move to show while one is being shown.
  claim if @news is :swinging(_) { not @progress.game.moves.is_empty() }
  // A redo is never refused.
  claim can_redo(game_to_redo_in(@progress).camp, @undone)
  // A swing that was made in a hinted game never waits to be redone in an unhinted one.
  claim every method {
    if game_to_redo_in(old @progress).is_hinted and not @undone.is_empty() {
      game_to_redo_in(@progress).is_hinted
    }
  }
  claim every number, left in @set_aside {
    number != @progress.game.level.number and left.game.level.number == number
  }
  // Nothing that the player does on one level touches another.
  claim every method except [change_level, open_level, open_chosen] {
    identical(@set_aside, old @set_aside)
      and identical(@progress.game.level, old @progress.game.level)
  }
  // Picking a hinge or a side, or asking for a hint, never loses a kept attempt.
  claim every method except [swing, undo, restart, change_level, open_level, open_chosen] {
    identical(@progress.kept, old @progress.kept)
  }
  // Undone swings wait through all else that's done on their level, and are lost on leaving it.
  claim every method except [swing, undo, redo, restart] {
    if @progress.game.level.number == (old @progress.game).level.number {
      @undone == old @undone
    } else {
      @undone.is_empty()
    }
  }
  // Play never leaves the levels that a start can make again.
  claim every method {
    if (old self).has_generated_levels() { @has_generated_levels() }
  }
  // Only a swing, new or redone, can change a level's best.
  claim every method except [swing, redo, change_level, open_level, open_chosen] {
    @progress.best == old @progress.best
  }

// The game that the undone swings follow on from.
spec fn game_to_redo_in(progress: Progress) -> Game {
  if progress.kept is some(attempt) { attempt.game.value } else { progress.game }
}

// Says that each of these swings has room in its turn, from the last of them to the first.
spec fn can_redo(site: Camp, undone: [Swing]) -> Bool {
  next = undone.last() else return true
  site.has_hinge(next.grip())
    and site.after(next) returns after
    and can_redo(after, undone[..undone.size - 1])
}

pub fn App.new(take level: Level) -> App {
  App { grip: picking.first(level.start), progress: Progress.new(level) }
}
