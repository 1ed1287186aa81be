// What the player is doing: the game, the hinge that they hold, and what their last key did.
import ./best { Best, after_packing }
import ./camp { Blocked, Camp, Grip, Swing }
import ./game { Game, Hint, camp_after }
import ./grid { Square, Turn }
import ./level { Level }
import ./level_list { Row }
import ./picking { Direction }
import ./save { Save, SavedAttempt, SavedLevel }

// A swing is shown in this many steps. It has already been made, so no key has to wait for them.
pub const swing_steps = 6

// The list has this many levels from the first, whether or not they've been played.
const always_listed = 12

// What the last key did, if there's anything to show for it.
pub type News =
  | nothing
  | swinging(step: Int)
  | refused(Swing, List<Square>)
  | nothing_to_undo
  | nothing_to_redo
  | hint(Hint)

// A game that a restart dropped, and the hinge and side that were held in it.
pub data Attempt { game: Frozen<Game>, grip: Grip }

// A level as the player left it.
data Progress { game: Game, kept: Attempt? = none, best: Best? = none }

fn Progress.is_untouched(self) -> Bool { not @is_played() and not @game.is_hinted }

fn Progress.is_played(self) -> Bool {
  not @game.moves.is_empty() or @kept is not none or @best is not none
}

fn Progress.row(self) -> Row {
  is_under_way = not @game.moves.is_empty() and not @game.camp.is_packed()
  Row {
    number: @game.level.number,
    best: @best,
    moves: if is_under_way { @game.moves.size } else { none },
  }
}

pub type App {
  pub readonly game: Game,
  pub readonly grip: Grip,
  pub readonly news: News = :nothing,
  // What an undo would bring back, after a restart of this level.
  pub readonly kept: Attempt? = none,
  pub readonly best: Best? = none,
  // The swings that wait to be redone, with the next one last. While an attempt is kept, they
  // follow on from that, and not from the restarted game.
  undone: List<Swing> = [],
  // The level that's chosen in the list, while that's open.
  pub readonly chosen: level.Number? = none,
  set_aside: Map<level.Number, Frozen<Progress>> = Map(),
}
  // The player always holds a hinge.
  claim @game.camp.has_hinge(@grip)
  // A refusal is never out of date, and has all of the blocking squares and no others.
  claim if @news is :refused(swing, squares) {
    swing.grip() == @grip and not squares.is_empty() and squares == @game.camp.blockers(swing)
  }
  // There's a move to show while one is being shown.
  claim if @news is :swinging(_) { not @game.moves.is_empty() }
  claim can_bring_back(@kept, @game)
  // A redo is never refused.
  claim can_redo(if @kept is some(attempt) { attempt.game.camp } else { @game.camp }, @undone)
  // A swing that was made in a hinted game never waits to be redone in an unhinted one.
  claim every method {
    if (old self).game_to_redo_in().is_hinted and not @undone.is_empty() {
      @game_to_redo_in().is_hinted
    }
  }
  claim every number, left in @set_aside { number != @game.level.number and left.is_on(number) }
  // Nothing that the player does on one level touches another.
  claim every method except [change_level, open_level, open_chosen] {
    identical(@set_aside, old @set_aside) and identical(@game.level, old @game.level)
  }
  // Picking a hinge or a side, or asking for a hint, never loses a kept attempt.
  claim every method except [swing, undo, restart, change_level, open_level, open_chosen] {
    identical(@kept, old @kept)
  }
  // Undone swings wait through all else that's done on their level, and are lost on leaving it.
  claim every method except [swing, undo, redo, restart] {
    if @game.level.number == (old @game).level.number {
      @undone == old @undone
    } else {
      @undone.is_empty()
    }
  }
  // Play never leaves the levels that a start can make again.
  claim every method {
    if (old self).has_generated_levels() { @has_generated_levels() }
  }
  // Only a swing, new or redone, can change a level's best.
  claim every method except [swing, redo, change_level, open_level, open_chosen] {
    @best == old @best
  }

// The game that the undone swings follow on from.
spec fn App.game_to_redo_in(self) -> Game {
  if @kept is some(attempt) { attempt.game.value } else { @game }
}

spec fn Progress.is_on(self, number: level.Number) -> Bool {
  @game.level.number == number and can_bring_back(@kept, @game)
}

// Says that any kept attempt is one at this level, and that it wouldn't replace any newer moves.
spec fn can_bring_back(kept: Attempt?, game: Game) -> Bool {
  if kept is some(attempt) {
    identical(attempt.game.level, game.level)
      and attempt.game.camp.has_hinge(attempt.grip)
      and not attempt.game.moves.is_empty()
      and game.moves.is_empty()
  }
}

// Says that each of these swings has room in its turn, from the last of them to the first.
spec fn can_redo(site: Camp, undone: [Swing]) -> Bool {
  next = undone.last() else return true
  site.has_hinge(next.grip())
    and site.after(next) returns after
    and can_redo(after, undone[..undone.size - 1])
}

pub fn App.new(take level: Level) -> App {
  App { grip: picking.first(level.start), game: Game.new(level) }
}

fn App.hold(edit self, grip: Grip) {
  proved require @game.camp.has_hinge(grip)

  @grip = grip
  @news = :nothing
}

pub fn App.pick_toward(edit self, direction: Direction) {
  claim identical(@game, old @game)

  @hold(picking.nearest(@game.camp, @grip, direction) else return)
}

pub fn App.pick_along(edit self, steps: Int) {
  claim identical(@game, old @game)

  @hold(picking.along(@game.camp, @grip, steps))
}

pub fn App.switch_side(edit self) {
  claim identical(@game, old @game)

  @hold(Grip { ..@grip, side: @grip.side.opposite })
}

pub fn App.swing(edit self, turn: Turn) {
  spec before = old @game
  spec held = old @grip
  spec asked = Swing { pole: held.pole, hinge: held.hinge, side: held.side, turn }
  claim if before.camp.is_packed() {
    identical(self, old self)
  } else if before.camp.blockers(asked).is_empty() {
    identical(@game.camp, before.camp.after(asked))
      and @game.moves.size == before.moves.size + 1
      and @game.is_hinted == before.is_hinted
      and @news is :swinging(_)
      and @kept is none
      and @undone.is_empty()
  } else {
    identical(@game, before)
      and identical(@kept, old @kept)
      and @undone == old @undone
      and @news == :refused(asked, before.camp.blockers(asked))
  }

  // The swing that packs the bag sets the best, unless the old one is as good.
  claim if @game.camp.is_packed() and not before.camp.is_packed() {
    is_best_after(@best, old @best, @game)
  } else {
    @best == old @best
  }

  if @game.camp.is_packed() { return }

  swing = @grip.swing(turn)

  // allow(slow-guard): a pole has only a few hinges.
  @game.swing(swing) catch Blocked { squares } {
    @news = :refused(swing, squares)
    return
  }

  @news = :swinging(1)
  @kept = none
  @undone.clear()
  @best = best_after_swing(@best, @game)
}

// Says that a level's best is now the better of this game's packing and any earlier best.
spec fn is_best_after(now: Best?, earlier: Best?, packed: Game) -> Bool {
  made = Best { moves: packed.moves.size, is_hinted: packed.is_hinted }
  now is some(best)
    and (best == made or best == earlier)
    and best.is_as_good_as(made)
    and if earlier is some(other) { best.is_as_good_as(other) }
}

// Returns a level's best, once a swing has left its game like this.
fn best_after_swing(best: Best?, game: Game) -> Best? {
  if not game.camp.is_packed() { return best }
  after_packing(best, Best { moves: game.moves.size, is_hinted: game.is_hinted })
}

pub fn App.advance_swing(edit self) {
  claim identical(@game, old @game)

  if @news is :swinging(step) {
    @news = if step + 1 < swing_steps { :swinging(step + 1) } else { :nothing }
  }
}

// Takes back the last swing, or else the restart that dropped the kept attempt.
pub fn App.undo(edit self) {
  spec before = old @game
  claim if before.moves.last() is some(last) {
    identical(@game.camp, last.before.value)
      and @game.moves.size == before.moves.size - 1
      and @game.is_hinted == before.is_hinted
  } else if old @kept is some(attempt) {
    identical(@game, attempt.game.value) and @grip == attempt.grip
  } else {
    identical(@game, before) and @news is :nothing_to_undo
  }

  claim @kept is none
  claim @undone
    == if before.moves.last() is some(last) { old @undone + [last.swing] } else { old @undone }

  if @kept.take() is some(attempt) {
    @game = attempt.game.value
    @grip = attempt.grip
    @news = :nothing
  } else if @game.undo() is some(swing) {
    @undone.push(swing)
    @grip = swing.grip()
    @news = :nothing
  } else {
    @news = :nothing_to_undo
  }
}

// Makes again the last swing that was undone, and holds its hinge and side.
pub fn App.redo(edit self) {
  spec before = old @game
  spec waiting = old @undone
  claim if old @kept is none and waiting.last() is some(swing) {
    identical(@game.camp, before.camp.after(swing))
      and @game.moves.size == before.moves.size + 1
      and @game.is_hinted == before.is_hinted
      and @grip == Grip { pole: swing.pole, hinge: swing.hinge, side: swing.side }
      and @news is :swinging(_)
      and @undone == waiting[..waiting.size - 1]
  } else if before.camp.is_packed() {
    identical(self, old self)
  } else {
    identical(self, App { ..old self, news: :nothing_to_redo })
  }

  claim if @game.camp.is_packed() and @game.moves.size > before.moves.size {
    is_best_after(@best, old @best, @game)
  } else {
    @best == old @best
  }

  if @kept is none and @undone.pop() is some(swing) {
    // allow(slow-guard): a pole has only a few hinges.
    @game.swing(swing) catch _ { panic("an undone swing has no room") }
    @grip = swing.grip()
    @news = :swinging(1)
    @best = best_after_swing(@best, @game)
  } else if not @game.camp.is_packed() {
    @news = :nothing_to_redo
  }
}

// Undoing any number of swings and then redoing as many leaves the game, with its poles and its
// move count, exactly as it was. Any swings that were waiting already still are.
pub fn redo_takes_undos_back(before: App, count: Size) -> ProofOnly<Bool> {
  require count <= before.game.moves.size
  claim result

  var after = before
  for done in 0..count {
    invariant after.is_undone_from(before, done)

    after.undo()
  }

  for done in 0..count {
    invariant after.is_undone_from(before, count - done)

    after.redo()
  }

  proof_only(identical(after.game, before.game) and after.undone == before.undone)
}

// Says that this has the game of `before`, but with its last `count` swings waiting to be redone.
spec fn App.is_undone_from(self, before: App, count: Int) -> Bool {
  (moves, waiting) = (before.game.moves, before.undone.size)
  0 <= count <= moves.size
    and identical(@game.level, before.game.level)
    and @game.is_hinted == before.game.is_hinted
    and identical(@game.moves, moves[..moves.size - count])
    and identical(@game.camp, camp_after(moves, before.game.camp, moves.size - count))
    and identical(@kept, before.kept)
    and @undone.size == waiting + count
    and @undone[..waiting] == before.undone
    and every at in 0..count { @undone[waiting + at] == moves[moves.size - 1 - at].swing }
}

// Picks the hinge and side for the known route's next swing, and leaves the swing to the player.
pub fn App.ask_for_hint(edit self) {
  spec before = old @game
  claim identical(@game.camp, before.camp) and identical(@game.moves, before.moves)
  claim @game.is_hinted == (before.is_hinted or not before.camp.is_packed())
  claim if before.hint() is some(hint) { @news == :hint(hint) }
  claim if before.hint() is some(:swing(swing)) { @grip.swing(swing.turn) == swing }

  hint = @game.take_hint() else return
  if hint is :swing(swing) { @grip = swing.grip() }
  @news = :hint(hint)
}

pub fn App.restart(edit self) {
  spec before = old @game
  claim @game.moves.is_empty() and identical(@game.camp, before.level.start) and not @game.is_hinted
  claim if before.moves.is_empty() {
    identical(@kept, old @kept)
  } else {
    @kept is some(attempt) and identical(attempt.game.value, before) and attempt.grip == old @grip
  }

  // Undone swings go on waiting only behind a kept attempt.
  claim if before.moves.is_empty() and old @kept is none {
    @undone.is_empty()
  } else {
    @undone == old @undone
  }

  if not @game.moves.is_empty() { @kept = Attempt { game: Frozen.of(@game), grip: @grip } }
  if @kept is none { @undone.clear() }
  @game.restart()
  @grip = picking.first(@game.camp)
  @news = :nothing
}

// Restarting a game that has moves and then undoing leaves everything as it was, but for the news.
pub fn undo_takes_a_restart_back(before: App) -> ProofOnly<Bool> {
  require not before.game.moves.is_empty()
  claim result

  var after = before
  after.restart()
  after.undo()
  proof_only(identical(after, App { ..before, news: :nothing }))
}

// Goes this many levels forward or back, if there's a level there.
pub fn App.change_level(edit self, steps: Int) {
  spec wanted = (old @game).level.number + steps
  claim if 1 <= wanted <= Int.max_value() {
    @game.level.number == wanted
  } else {
    identical(self, old self)
  }

  claim @has_same_progress_as(old self)

  sum = @game.level.number.checked_add(steps) else return
  @open_level(level.Number.of(sum) else return)
}

// Goes to a level, which is as the player left it, or else at its start.
pub fn App.open_level(edit self, number: level.Number) {
  claim @game.level.number == number and @has_same_progress_as(old self)
  claim if number == (old @game).level.number { identical(self, old self) }

  if number == @game.level.number { return }

  leaving = @progress()
  if not leaving.is_untouched() { @set_aside[@game.level.number] = Frozen.of(leaving) }

  Progress { game, kept, best } = if @set_aside.swap_remove(number) is some(left) {
    left.into_owned()
  } else {
    Progress { game: Game.new(level.generate(number)) }
  }

  (@game, @kept, @best) = (game, kept, best)
  @undone.clear()
  @grip = picking.first(@game.camp)
  @news = :nothing
}

fn App.progress(self) -> Progress { Progress { game: @game, kept: @kept, best: @best } }

// All that the player has done on a level, or none if it's untouched. This shares no helper with
// the code, so that a slip in one of those can't hide a loss.
spec fn App.progress_on(self, number: level.Number) -> Progress? {
  found = if number == @game.level.number {
    Progress { game: @game, kept: @kept, best: @best }
  } else {
    (try @set_aside.get(number)).value
  }

  is_fresh = found.game.moves.is_empty() and not found.game.is_hinted
  if is_fresh and found.kept is none and found.best is none { none } else { found }
}

// Says that every level has the same game, kept attempt and best in both.
pub spec fn App.has_same_progress_as(self, other: App) -> Bool {
  every number: level.Number { identical(@progress_on(number), other.progress_on(number)) }
}

// Returns the rows of the list of levels, in order.
pub fn App.rows(self) -> List<Row> {
  var rows = Map<level.Number, Row>()
  for number in 1..=always_listed { rows[number] = Row { number } }
  for number, left in @set_aside {
    if left.is_played() { rows[number] = left.row() }
  }

  rows[@game.level.number] = @progress().row()
  rows.values().sorted_by(row => row.number)
}

pub fn App.open_list(edit self) {
  claim identical(self, App { ..old self, chosen: (old @game).level.number })

  @chosen = @game.level.number
}

// Moves the choice this many rows down the list, if there's a row there.
pub fn App.choose_along(edit self, steps: Int) {
  claim identical(self, App { ..old self, chosen: @chosen })

  rows = @rows()
  at = rows.find_where(row => row.number == @chosen) else panic("the choice isn't in the list")
  if rows.get(at + steps) is some(row) { @chosen = row.number }
}

pub fn App.close_list(edit self) {
  claim identical(self, App { ..old self, chosen: none })

  @chosen = none
}

pub fn App.open_chosen(edit self) {
  claim @game.level.number == old @chosen and @has_same_progress_as(old self)

  @open_level(@chosen.take() else panic("the list isn't open"))
}

// Says that a save has the level that the player is on, what they hold, and just their levels.
pub spec fn App.is_saved_as(self, saved: Save) -> Bool {
  saved.current == @game.level.number
    and saved.grip == @grip
    and (saved.levels.get(saved.current) is some(here) and @progress().is_saved_as(here))
    and (every number, left in @set_aside {
      saved.levels.get(number) is some(each) and left.is_saved_as(each)
    })
    and every number, _ in saved.levels { number == saved.current or @set_aside.has(number) }
}

// Says that each level is the one that its number gives. Only tests make others.
pub spec fn App.has_generated_levels(self) -> Bool {
  identical(@game.level, level.generate(@game.level.number))
    and every number, left in @set_aside { identical(left.game.level, level.generate(number)) }
}

pub fn App.saved(self) -> Save {
  claim @is_saved_as(result)

  var levels = Map<level.Number, SavedLevel>()
  for number, left in @set_aside { levels[number] = left.saved() }
  levels[@game.level.number] = @progress().saved()
  Save { current: @game.level.number, grip: @grip, levels }
}

spec fn Progress.is_saved_as(self, saved: SavedLevel) -> Bool {
  @game.is_saved_as(saved.game) and @best == saved.best and match @kept {
    some(attempt) =>
      saved.kept is some(kept) and attempt.game.is_saved_as(kept.game) and attempt.grip == kept.grip
    none => saved.kept is none
  }
}

fn Progress.saved(self) -> SavedLevel {
  claim @is_saved_as(result)

  kept = @kept.map(attempt => SavedAttempt { game: attempt.game.saved(), grip: attempt.grip })
  SavedLevel { game: @game.saved(), kept, best: @best }
}

// Returns none if the save has something that the rules don't allow.
pub fn App.resume(saved: Save) -> App? {
  claim if result is some(app) { app.has_generated_levels() }

  // Quitting and starting again leaves every level's game, kept attempt and best as they were.
  claim every original: App {
    if original.has_generated_levels() and original.is_saved_as(saved) {
      result is some(app)
        and app.has_same_progress_as(original)
        and app.game.level.number == original.game.level.number
        and app.grip == original.grip
    }
  }

  var set_aside = Map<level.Number, Frozen<Progress>>()
  for number, each in saved.levels {
    invariant every done, left in set_aside {
      left.is_on(done) and identical(left.game.level, level.generate(done))
    }

    invariant every done: level.Number {
      set_aside.has(done) == (saved.levels.has(done) and not _rest.has(done))
    }

    invariant every original: App {
      if original.has_generated_levels() and original.is_saved_as(saved) {
        every done, left in set_aside {
          identical(
            left.value,
            if done == saved.current {
              original.progress()
            } else {
              original.set_aside[done].value
            },
          )
        }
      }
    }

    set_aside[number] = Frozen.of(try Progress.resume(level.generate(number), each))
  }

  Progress { game, kept, best } = (try set_aside.swap_remove(saved.current)).into_owned()
  if not game.camp.has_hinge(saved.grip) { return none }
  App { game, grip: saved.grip, kept, best, set_aside }
}

fn Progress.resume(level: Level, saved: SavedLevel) -> Progress? {
  claim if result is some(progress) {
    progress.is_on(level.number) and identical(progress.game.level, level)
  }

  claim every original: Progress {
    if identical(original.game.level, level)
        and original.is_on(level.number)
        and original.is_saved_as(saved) {
      identical(result, some(original))
    }
  }

  game = try Game.resume(level, saved.game)
  kept = saved.kept else return Progress { game, best: saved.best }

  dropped = try Game.resume(level, kept.game)
  if dropped.moves.is_empty() or not game.moves.is_empty() { return none }
  if not dropped.camp.has_hinge(kept.grip) { return none }
  Progress { game, kept: Attempt { game: Frozen.of(dropped), grip: kept.grip }, best: saved.best }
}
