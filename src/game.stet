// One attempt at a level: the swings made so far, and how they compare with the known route.
import ./camp { Blocked, Camp, Swing }
import ./level { Level }
import ./save { SavedGame }

// A swing that was made, and the camp as it was before. The screen copies the whole game at each
// key, so old camps are shared.
pub data Move { swing: Swing, before: Frozen<Camp> }

pub type Game {
  pub readonly level: Level,
  pub readonly camp: Camp,
  pub readonly moves: List<Move> = [],
  pub readonly is_hinted: Bool = false,
}
  // The moves that are counted are just those that lead from the level's start to this camp.
  claim identical(camp_after(@moves, @camp, 0), @level.start)
  claim every count in 0..@moves.size {
    leads_to(@moves[count].before, @moves[count].swing, camp_after(@moves, @camp, count + 1))
  }
  // Nothing but the poles ever moves.
  claim @camp.is_same_place_as(@level.start)
  claim every move in @moves { move.before.is_same_place_as(@level.start) }
  claim every method { identical(@level, old @level) }
  // Swinging and undoing neither set the hinted mark nor clear it.
  claim every method except [take_hint, restart] { @is_hinted == old @is_hinted }

// The camp as it was after the first `count` moves.
pub spec fn camp_after(moves: [Move], now: Camp, count: Int) -> Camp {
  if 0 <= count < moves.size { moves[count].before.value } else { now }
}

spec fn leads_to(before: Camp, swing: Swing, after: Camp) -> Bool {
  before.has_hinge(swing.grip()) and before.after(swing) returns next and identical(next, after)
}

// How the move count compares with the known route's.
pub type Score = shorter_by(Int) | same | longer_by(Int)

// How to get on along the known route: make a swing, or undo this many to get back to it.
pub type Hint = swing(Swing) | undo(Int)

pub fn Game.new(take level: Level) -> Game {
  claim identical(result.level, level) and result.moves.is_empty() and not result.is_hinted

  Game { camp: level.start, level }
}

// Says that a save has this game's swings and its mark.
pub spec fn Game.is_saved_as(self, saved: SavedGame) -> Bool {
  saved.is_hinted == @is_hinted
    and saved.swings.size == @moves.size
    and every at in 0..@moves.size { saved.swings[at] == @moves[at].swing }
}

pub fn Game.saved(self) -> SavedGame {
  claim @is_saved_as(result)

  SavedGame { swings: @moves.map(move => move.swing), is_hinted: @is_hinted }
}

// Plays a saved game again by the usual rules. Returns none if one of its swings can't be made.
pub fn Game.resume(level: Level, saved: SavedGame) -> Game? {
  claim if result is some(game) { identical(game.level, level) and game.is_saved_as(saved) }

  // Any game comes back from its save exactly as it was, with all that there is to undo.
  claim every original: Game {
    if identical(original.level, level) and original.is_saved_as(saved) {
      identical(result, some(original))
    }
  }

  var game = Game { level, camp: level.start, is_hinted: saved.is_hinted }
  for at, swing in saved.swings {
    invariant game.moves.size == at and every i in 0..at { game.moves[i].swing == saved.swings[i] }
    invariant every original: Game {
      if identical(original.level, level) and original.is_saved_as(saved) {
        identical(game.moves, original.moves[..at])
          and identical(game.camp, camp_after(original.moves, original.camp, at))
      }
    }

    if not game.camp.has_hinge(swing.grip()) { return none }

    // allow(slow-guard): a pole has only a few hinges.
    game.swing(swing) catch _ { return none }
  }

  game
}

pub fn Game.swing(edit self, swing: Swing) {
  require @camp.has_hinge(swing.grip())
  claim succeeds == (old @camp).blockers(swing).is_empty()
  claim if succeeds { @moves.size == (old @moves).size + 1 }
  claim if succeeds { identical(@camp, (old @camp).after(swing)) }

  // A refused swing changes nothing, and so isn't counted.
  claim if fails Blocked { squares } {
    identical(self, old self) and squares == @camp.blockers(swing)
  }

  after = @camp.after(swing)
  @moves.push(Move { swing, before: Frozen.of(replace(edit @camp, after)) })
}

// Takes back the last swing and returns it, or returns none if there hasn't been one.
pub fn Game.undo(edit self) -> Swing? {
  spec before = old @moves
  claim match before.last() {
    some(last) => result == last.swing and identical(@moves, before[..before.size - 1])
    none => result is none and identical(self, old self)
  }

  last = try @moves.pop()
  @camp = last.before.value
  last.swing
}

// Undoing a swing leaves the game, with its move count, exactly as it was.
pub fn undo_takes_a_swing_back(game: Game, swing: Swing) -> ProofOnly<Bool> {
  require game.camp.has_hinge(swing.grip())
  claim if succeeds { result }

  var played = game
  played.swing(swing)
  undone = played.undo()
  proof_only(undone == swing and identical(played, game))
}

pub fn Game.restart(edit self) {
  claim @moves.is_empty() and identical(@camp, (old @level).start) and not @is_hinted

  @camp = @level.start
  @moves.clear()
  @is_hinted = false
}

// This is none until the bag is packed.
pub fn Game.score(self) -> Score? {
  claim (result is not none) == @camp.is_packed()
  claim match result {
    some(:shorter_by(count)) => count > 0 and @moves.size + count == @level.route.size
    some(:same) => @moves.size == @level.route.size
    some(:longer_by(count)) => count > 0 and @moves.size == @level.route.size + count
    none => true
  }

  if not @camp.is_packed() { return none }
  extra = @moves.size - @level.route.size
  if extra < 0 { :shorter_by(-extra) } else if extra == 0 { :same } else { :longer_by(extra) }
}

// This is none once the bag is packed.
pub fn Game.hint(self) -> Hint? {
  claim (result is none) == @camp.is_packed()

  // A hinted swing is the one that the known route makes from here, and it has room.
  claim if result is some(:swing(swing)) {
    any step in 0..@level.route.size { @level.is_at(@camp, step) and @level.route[step] == swing }
  }

  claim if result is some(:swing(swing)) { @camp.after_if_possible(swing) is not none }

  // Undoing this many moves gets back to the known route, and undoing fewer doesn't.
  claim if result is some(:undo(count)) {
    1 <= count <= @moves.size and every undone in 0..=count {
      @level.is_on_route(camp_after(@moves, @camp, @moves.size - undone)) == (undone == count)
    }
  }

  if @camp.is_packed() { return none }
  if @level.next_swing(@camp) is some(swing) { return :swing(swing) }

  for at, move in reverse @moves {
    if @level.next_swing(move.before) is not none { return :undo(@moves.size - at) }
  }

  panic("the game didn't start on the route")
}

// Returns the hint to show to the player, if there is one, and marks the game as hinted by it.
pub fn Game.take_hint(edit self) -> Hint? {
  claim result == (old self).hint()
  claim @is_hinted == (old @is_hinted or result is not none)
  claim identical(@camp, old @camp) and identical(@moves, old @moves)

  hint = try @hint()
  @is_hinted = true
  hint
}
