// All that a level remembers of the player: its game, the attempt that a restart kept, and its
// best.
import ./best { Best, after_packing }
import ./camp { Grip, Swing }
import ./game { Game, Hint }
import ./level { Level }
import ./level_list { Row }
import ./save { SavedAttempt, SavedLevel }

// A game that a restart dropped, and the hinge and side that were held in it.
pub data Attempt { game: Frozen<Game>, grip: Grip }

pub type Progress {
  pub readonly game: Game,
  // What an undo would bring back, after a restart of this level.
  pub readonly kept: Attempt? = none,
  pub readonly best: Best? = none,
}
  // Any kept attempt is one at this level, and bringing it back wouldn't replace any newer moves.
  claim if @kept is some(attempt) {
    identical(attempt.game.level, @game.level)
      and attempt.game.camp.has_hinge(attempt.grip)
      and not attempt.game.moves.is_empty()
      and @game.moves.is_empty()
  }

pub fn Progress.new(take level: Level) -> Progress { Progress { game: Game.new(level) } }

// A swing that has room ends the kept attempt, and may set the best. Any other changes nothing.
pub fn Progress.swing(edit self, swing: Swing) {
  proved require @game.camp.has_hinge(swing.grip())

  // allow(slow-guard): a pole has only a few hinges.
  @game.swing(swing)
  @kept = none
  if @game.camp.is_packed() {
    @best = after_packing(@best, Best { moves: @game.moves.size, is_hinted: @game.is_hinted })
  }
}

pub fn Progress.undo_swing(edit self) -> Swing? { @game.undo() }

pub fn Progress.take_hint(edit self) -> Hint? { @game.take_hint() }

// Keeps the game as an attempt, with what was held in it, unless it has no moves.
pub fn Progress.restart(edit self, held: Grip) {
  proved require @game.camp.has_hinge(held)

  if not @game.moves.is_empty() { @kept = Attempt { game: Frozen.of(@game), grip: held } }
  @game.restart()
}

// Brings back the kept attempt, if there is one, and returns what was held in it.
pub fn Progress.undo_restart(edit self) -> Grip? {
  attempt = try @kept.take()
  @game = attempt.game.value
  attempt.grip
}

pub fn Progress.is_untouched(self) -> Bool { not @is_played() and not @game.is_hinted }

pub fn Progress.is_played(self) -> Bool {
  not @game.moves.is_empty() or @kept is not none or @best is not none
}

pub fn Progress.row(self) -> Row {
  is_under_way = not @game.moves.is_empty() and not @game.camp.is_packed()
  Row {
    number: @game.level.number,
    best: @best,
    moves: if is_under_way { @game.moves.size } else { none },
  }
}

pub spec fn Progress.is_saved_as(self, saved: SavedLevel) -> Bool {
  @game.is_saved_as(saved.game) and @best == saved.best and match @kept {
    some(attempt) =>
      saved.kept is some(kept) and attempt.game.is_saved_as(kept.game) and attempt.grip == kept.grip
    none => saved.kept is none
  }
}

pub fn Progress.saved(self) -> SavedLevel {
  claim @is_saved_as(result)

  kept = @kept.map(attempt => SavedAttempt { game: attempt.game.saved(), grip: attempt.grip })
  SavedLevel { game: @game.saved(), kept, best: @best }
}

// Returns none if the saved level has something that the rules don't allow.
pub fn Progress.resume(level: Level, saved: SavedLevel) -> Progress? {
  claim if result is some(progress) { identical(progress.game.level, level) }

  claim every original: Progress {
    if identical(original.game.level, level) and original.is_saved_as(saved) {
      identical(result, some(original))
    }
  }

  game = try Game.resume(level, saved.game)
  kept = saved.kept else return Progress { game, best: saved.best }

  dropped = try Game.resume(level, kept.game)
  if dropped.moves.is_empty() or not game.moves.is_empty() { return none }
  if not dropped.camp.has_hinge(kept.grip) { return none }
  Progress { game, kept: Attempt { game: Frozen.of(dropped), grip: kept.grip }, best: saved.best }
}
