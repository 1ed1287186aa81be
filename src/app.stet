// What the player is doing: the game, the hinge that they hold, and what their last key did.
import ./best { Best }
import ./camp { Blocked, Camp, Grip, Swing }
import ./game { Game, Hint, camp_after }
import ./grid { Square, Turn }
import ./level { Level }
import ./level_list { Row }
import ./picking { Direction }
import ./progress { Progress }
import ./save { Save, SavedLevel }

// A swing is shown in this many steps. It has already been made, so no key has to wait for them.
pub const swing_steps = 6

// The list has this many levels from the first, whether or not they've been played.
const always_listed = 12

// What the last key did, if there's anything to show for it.
pub type News =
  | nothing
  | swinging(step: Int)
  | refused(Swing, List<Square>)
  | nothing_to_undo
  | nothing_to_redo
  | hint(Hint)

pub type App {
  // The level that the player is on. Any others that they have touched are in `set_aside`.
  pub readonly progress: Progress,
  pub readonly grip: Grip,
  pub readonly news: News = :nothing,
  // The swings that wait to be redone, with the next one last. While an attempt is kept, they
  // follow on from that, and not from the restarted game.
  undone: List<Swing> = [],
  // The level that's chosen in the list, while that's open.
  pub readonly chosen: level.Number? = none,
  set_aside: Map<level.Number, Frozen<Progress>> = Map(),
}
  // The player always holds a hinge.
  claim @progress.game.camp.has_hinge(@grip)
  // A refusal is never out of date, and has all of the blocking squares and no others.
  claim if @news is :refused(swing, squares) {
    swing.grip() == @grip
      and not squares.is_empty()
      and squares == @progress.game.camp.blockers(swing)
  }
  // There's a move to show while one is being shown.
  claim if @news is :swinging(_) { not @progress.game.moves.is_empty() }
  // A redo is never refused.
  claim can_redo(
    if @progress.kept is some(attempt) { attempt.game.camp } else { @progress.game.camp },
    @undone,
  )
  // A swing that was made in a hinted game never waits to be redone in an unhinted one.
  claim every method {
    if (old self).game_to_redo_in().is_hinted and not @undone.is_empty() {
      @game_to_redo_in().is_hinted
    }
  }
  claim every number, left in @set_aside {
    number != @progress.game.level.number and left.game.level.number == number
  }
  // Nothing that the player does on one level touches another.
  claim every method except [change_level, open_level, open_chosen] {
    identical(@set_aside, old @set_aside)
      and identical(@progress.game.level, old @progress.game.level)
  }
  // Picking a hinge or a side, or asking for a hint, never loses a kept attempt.
  claim every method except [swing, undo, restart, change_level, open_level, open_chosen] {
    identical(@progress.kept, old @progress.kept)
  }
  // Undone swings wait through all else that's done on their level, and are lost on leaving it.
  claim every method except [swing, undo, redo, restart] {
    if @progress.game.level.number == (old @progress.game).level.number {
      @undone == old @undone
    } else {
      @undone.is_empty()
    }
  }
  // Play never leaves the levels that a start can make again.
  claim every method {
    if (old self).has_generated_levels() { @has_generated_levels() }
  }
  // Only a swing, new or redone, can change a level's best.
  claim every method except [swing, redo, change_level, open_level, open_chosen] {
    @progress.best == old @progress.best
  }

// The game that the undone swings follow on from.
spec fn App.game_to_redo_in(self) -> Game {
  if @progress.kept is some(attempt) { attempt.game.value } else { @progress.game }
}

// Says that each of these swings has room in its turn, from the last of them to the first.
spec fn can_redo(site: Camp, undone: [Swing]) -> Bool {
  next = undone.last() else return true
  site.has_hinge(next.grip())
    and site.after(next) returns after
    and can_redo(after, undone[..undone.size - 1])
}

pub fn App.new(take level: Level) -> App {
  App { grip: picking.first(level.start), progress: Progress.new(level) }
}

fn App.hold(edit self, grip: Grip) {
  proved require @progress.game.camp.has_hinge(grip)

  @grip = grip
  @news = :nothing
}

pub fn App.pick_toward(edit self, direction: Direction) {
  claim identical(@progress, old @progress)

  @hold(picking.nearest(@progress.game.camp, @grip, direction) else return)
}

pub fn App.pick_along(edit self, steps: Int) {
  claim identical(@progress, old @progress)

  @hold(picking.along(@progress.game.camp, @grip, steps))
}

pub fn App.switch_side(edit self) {
  claim identical(@progress, old @progress)

  @hold(Grip { ..@grip, side: @grip.side.opposite })
}

pub fn App.swing(edit self, turn: Turn) {
  spec before = old @progress.game
  spec held = old @grip
  spec asked = Swing { pole: held.pole, hinge: held.hinge, side: held.side, turn }
  claim if before.camp.is_packed() {
    identical(self, old self)
  } else if before.camp.blockers(asked).is_empty() {
    identical(@progress.game.camp, before.camp.after(asked))
      and @progress.game.moves.size == before.moves.size + 1
      and @progress.game.is_hinted == before.is_hinted
      and @news is :swinging(_)
      and @progress.kept is none
      and @undone.is_empty()
  } else {
    identical(@progress.game, before)
      and identical(@progress.kept, old @progress.kept)
      and @undone == old @undone
      and @news == :refused(asked, before.camp.blockers(asked))
  }

  // The swing that packs the bag sets the best, unless the old one is as good.
  claim if @progress.game.camp.is_packed() and not before.camp.is_packed() {
    is_best_after(@progress.best, old @progress.best, @progress.game)
  } else {
    @progress.best == old @progress.best
  }

  if @progress.game.camp.is_packed() { return }

  swing = @grip.swing(turn)

  @progress.swing(swing) catch Blocked { squares } {
    @news = :refused(swing, squares)
    return
  }

  @news = :swinging(1)
  @undone.clear()
}

// Says that a level's best is now the better of this game's packing and any earlier best.
spec fn is_best_after(now: Best?, earlier: Best?, packed: Game) -> Bool {
  made = Best { moves: packed.moves.size, is_hinted: packed.is_hinted }
  now is some(best)
    and (best == made or best == earlier)
    and best.is_as_good_as(made)
    and if earlier is some(other) { best.is_as_good_as(other) }
}

pub fn App.advance_swing(edit self) {
  claim identical(@progress, old @progress)

  if @news is :swinging(step) {
    @news = if step + 1 < swing_steps { :swinging(step + 1) } else { :nothing }
  }
}

// Takes back the last swing, or else the restart that dropped the kept attempt.
pub fn App.undo(edit self) {
  spec before = old @progress.game
  claim if before.moves.last() is some(last) {
    identical(@progress.game.camp, last.before.value)
      and @progress.game.moves.size == before.moves.size - 1
      and @progress.game.is_hinted == before.is_hinted
  } else if old @progress.kept is some(attempt) {
    identical(@progress.game, attempt.game.value) and @grip == attempt.grip
  } else {
    identical(@progress.game, before) and @news is :nothing_to_undo
  }

  claim @progress.kept is none
  claim @undone
    == if before.moves.last() is some(last) { old @undone + [last.swing] } else { old @undone }

  if @progress.undo_restart() is some(held) {
    @grip = held
    @news = :nothing
  } else if @progress.undo_swing() is some(swing) {
    @undone.push(swing)
    @grip = swing.grip()
    @news = :nothing
  } else {
    @news = :nothing_to_undo
  }
}

// Makes again the last swing that was undone, and holds its hinge and side.
pub fn App.redo(edit self) {
  spec before = old @progress.game
  spec waiting = old @undone
  claim if old @progress.kept is none and waiting.last() is some(swing) {
    identical(@progress.game.camp, before.camp.after(swing))
      and @progress.game.moves.size == before.moves.size + 1
      and @progress.game.is_hinted == before.is_hinted
      and @grip == Grip { pole: swing.pole, hinge: swing.hinge, side: swing.side }
      and @news is :swinging(_)
      and @undone == waiting[..waiting.size - 1]
  } else if before.camp.is_packed() {
    identical(self, old self)
  } else {
    identical(self, App { ..old self, news: :nothing_to_redo })
  }

  claim if @progress.game.camp.is_packed() and @progress.game.moves.size > before.moves.size {
    is_best_after(@progress.best, old @progress.best, @progress.game)
  } else {
    @progress.best == old @progress.best
  }

  if @progress.kept is none and @undone.pop() is some(swing) {
    @progress.swing(swing) catch _ { panic("an undone swing has no room") }
    @grip = swing.grip()
    @news = :swinging(1)
  } else if not @progress.game.camp.is_packed() {
    @news = :nothing_to_redo
  }
}

// Undoing any number of swings and then redoing as many leaves the game, with its poles and its
// move count, exactly as it was. Any swings that were waiting already still are.
pub fn redo_takes_undos_back(before: App, count: Size) -> ProofOnly<Bool> {
  require count <= before.progress.game.moves.size
  claim result

  var after = before
  for done in 0..count {
    invariant after.is_undone_from(before, done)

    after.undo()
  }

  for done in 0..count {
    invariant after.is_undone_from(before, count - done)

    after.redo()
  }

  proof_only(identical(after.progress.game, before.progress.game) and after.undone == before.undone)
}

// Says that this has the game of `before`, but with its last `count` swings waiting to be redone.
spec fn App.is_undone_from(self, before: App, count: Int) -> Bool {
  (moves, waiting) = (before.progress.game.moves, before.undone.size)
  0 <= count <= moves.size
    and identical(@progress.game.level, before.progress.game.level)
    and @progress.game.is_hinted == before.progress.game.is_hinted
    and identical(@progress.game.moves, moves[..moves.size - count])
    and identical(
      @progress.game.camp,
      camp_after(moves, before.progress.game.camp, moves.size - count),
    )
    and identical(@progress.kept, before.progress.kept)
    and @undone.size == waiting + count
    and @undone[..waiting] == before.undone
    and every at in 0..count { @undone[waiting + at] == moves[moves.size - 1 - at].swing }
}

// Picks the hinge and side for the known route's next swing, and leaves the swing to the player.
pub fn App.ask_for_hint(edit self) {
  spec before = old @progress.game
  claim identical(@progress.game.camp, before.camp)
    and identical(@progress.game.moves, before.moves)
  claim @progress.game.is_hinted == (before.is_hinted or not before.camp.is_packed())
  claim if before.hint() is some(hint) { @news == :hint(hint) }
  claim if before.hint() is some(:swing(swing)) { @grip.swing(swing.turn) == swing }

  hint = @progress.take_hint() else return
  if hint is :swing(swing) { @grip = swing.grip() }
  @news = :hint(hint)
}

pub fn App.restart(edit self) {
  spec before = old @progress.game
  claim @progress.game.moves.is_empty()
    and identical(@progress.game.camp, before.level.start)
    and not @progress.game.is_hinted
  claim if before.moves.is_empty() {
    identical(@progress.kept, old @progress.kept)
  } else {
    @progress.kept is some(attempt)
      and identical(attempt.game.value, before)
      and attempt.grip == old @grip
  }

  // Undone swings go on waiting only behind a kept attempt.
  claim if before.moves.is_empty() and old @progress.kept is none {
    @undone.is_empty()
  } else {
    @undone == old @undone
  }

  @progress.restart(@grip)
  if @progress.kept is none { @undone.clear() }
  @grip = picking.first(@progress.game.camp)
  @news = :nothing
}

// Restarting a game that has moves and then undoing leaves everything as it was, but for the news.
pub fn undo_takes_a_restart_back(before: App) -> ProofOnly<Bool> {
  require not before.progress.game.moves.is_empty()
  claim result

  var after = before
  after.restart()
  after.undo()
  proof_only(identical(after, App { ..before, news: :nothing }))
}

// Goes this many levels forward or back, if there's a level there.
pub fn App.change_level(edit self, steps: Int) {
  spec wanted = (old @progress.game).level.number + steps
  claim if 1 <= wanted <= Int.max_value() {
    @progress.game.level.number == wanted
  } else {
    identical(self, old self)
  }

  claim @has_same_progress_as(old self)

  sum = @progress.game.level.number.checked_add(steps) else return
  @open_level(level.Number.of(sum) else return)
}

// Goes to a level, which is as the player left it, or else at its start.
pub fn App.open_level(edit self, number: level.Number) {
  claim @progress.game.level.number == number and @has_same_progress_as(old self)
  claim if number == (old @progress.game).level.number { identical(self, old self) }

  if number == @progress.game.level.number { return }

  if not @progress.is_untouched() {
    @set_aside[@progress.game.level.number] = Frozen.of(@progress)
  }

  @progress = if @set_aside.swap_remove(number) is some(left) {
    left.into_owned()
  } else {
    Progress.new(level.generate(number))
  }

  @undone.clear()
  @grip = picking.first(@progress.game.camp)
  @news = :nothing
}

// All that the player has done on a level, or none if it's untouched. This shares no helper with
// the code, so that a slip in one of those can't hide a loss.
spec fn App.progress_on(self, number: level.Number) -> Progress? {
  found = if number == @progress.game.level.number {
    @progress
  } else {
    (try @set_aside.get(number)).value
  }

  is_fresh = found.game.moves.is_empty() and not found.game.is_hinted
  if is_fresh and found.kept is none and found.best is none { none } else { found }
}

// Says that every level has the same game, kept attempt and best in both.
pub spec fn App.has_same_progress_as(self, other: App) -> Bool {
  every number: level.Number { identical(@progress_on(number), other.progress_on(number)) }
}

// Returns the rows of the list of levels, in order.
pub fn App.rows(self) -> List<Row> {
  var rows = Map<level.Number, Row>()
  for number in 1..=always_listed { rows[number] = Row { number } }
  for number, left in @set_aside {
    if left.is_played() { rows[number] = left.row() }
  }

  rows[@progress.game.level.number] = @progress.row()
  rows.values().sorted_by(row => row.number)
}

pub fn App.open_list(edit self) {
  claim identical(self, App { ..old self, chosen: (old @progress.game).level.number })

  @chosen = @progress.game.level.number
}

// Moves the choice this many rows down the list, if there's a row there.
pub fn App.choose_along(edit self, steps: Int) {
  claim identical(self, App { ..old self, chosen: @chosen })

  rows = @rows()
  at = rows.find_where(row => row.number == @chosen) else panic("the choice isn't in the list")
  if rows.get(at + steps) is some(row) { @chosen = row.number }
}

pub fn App.close_list(edit self) {
  claim identical(self, App { ..old self, chosen: none })

  @chosen = none
}

pub fn App.open_chosen(edit self) {
  claim @progress.game.level.number == old @chosen and @has_same_progress_as(old self)

  @open_level(@chosen.take() else panic("the list isn't open"))
}

// Says that a save has the level that the player is on, what they hold, and just their levels.
pub spec fn App.is_saved_as(self, saved: Save) -> Bool {
  saved.current == @progress.game.level.number
    and saved.grip == @grip
    and (saved.levels.get(saved.current) is some(here) and @progress.is_saved_as(here))
    and (every number, left in @set_aside {
      saved.levels.get(number) is some(each) and left.is_saved_as(each)
    })
    and every number, _ in saved.levels { number == saved.current or @set_aside.has(number) }
}

// Says that each level is the one that its number gives. Only tests make others.
pub spec fn App.has_generated_levels(self) -> Bool {
  identical(@progress.game.level, level.generate(@progress.game.level.number))
    and every number, left in @set_aside { identical(left.game.level, level.generate(number)) }
}

pub fn App.saved(self) -> Save {
  claim @is_saved_as(result)

  var levels = Map<level.Number, SavedLevel>()
  for number, left in @set_aside { levels[number] = left.saved() }
  levels[@progress.game.level.number] = @progress.saved()
  Save { current: @progress.game.level.number, grip: @grip, levels }
}

// Returns none if the save has something that the rules don't allow.
pub fn App.resume(saved: Save) -> App? {
  claim if result is some(app) { app.has_generated_levels() }

  // Quitting and starting again leaves every level's game, kept attempt and best as they were.
  claim every original: App {
    if original.has_generated_levels() and original.is_saved_as(saved) {
      result is some(app)
        and app.has_same_progress_as(original)
        and app.progress.game.level.number == original.progress.game.level.number
        and app.grip == original.grip
    }
  }

  var set_aside = Map<level.Number, Frozen<Progress>>()
  for number, each in saved.levels {
    invariant every done, left in set_aside {
      left.game.level.number == done and identical(left.game.level, level.generate(done))
    }

    invariant every done: level.Number {
      set_aside.has(done) == (saved.levels.has(done) and not _rest.has(done))
    }

    invariant every original: App {
      if original.has_generated_levels() and original.is_saved_as(saved) {
        every done, left in set_aside {
          identical(
            left.value,
            if done == saved.current { original.progress } else { original.set_aside[done].value },
          )
        }
      }
    }

    set_aside[number] = Frozen.of(try Progress.resume(level.generate(number), each))
  }

  progress = (try set_aside.swap_remove(saved.current)).into_owned()
  if not progress.game.camp.has_hinge(saved.grip) { return none }
  App { progress, grip: saved.grip, set_aside }
}
