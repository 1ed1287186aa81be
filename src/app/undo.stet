// Undoing, redoing and restarting.
part of app

// Takes back the last swing, or else the restart that dropped the kept attempt.
pub fn App.undo(edit self) {
  spec before = old @progress.game
  claim if before.moves.last() is some(last) {
    identical(@progress.game.camp, last.before.value)
      and @progress.game.moves.size == before.moves.size - 1
      and @progress.game.is_hinted == before.is_hinted
  } else if old @progress.kept is some(attempt) {
    identical(@progress.game, attempt.game.value) and @grip == attempt.grip
  } else {
    identical(@progress.game, before) and @news is :nothing_to_undo
  }

  claim @progress.kept is none
  claim @undone
    == if before.moves.last() is some(last) { old @undone + [last.swing] } else { old @undone }

  if @progress.undo_restart() is some(held) {
    @grip = held
    @news = :nothing
  } else if @progress.undo_swing() is some(swing) {
    @undone.push(swing)
    @grip = swing.grip()
    @news = :nothing
  } else {
    @news = :nothing_to_undo
  }
}

// Makes again the last swing that was undone, and holds its hinge and side.
pub fn App.redo(edit self) {
  spec before = old @progress.game
  spec waiting = old @undone
  claim if old @progress.kept is none and waiting.last() is some(swing) {
    identical(@progress.game.camp, before.camp.after(swing))
      and @progress.game.moves.size == before.moves.size + 1
      and @progress.game.is_hinted == before.is_hinted
      and @grip == Grip { pole: swing.pole, hinge: swing.hinge, side: swing.side }
      and @news is :swinging(_)
      and @undone == waiting[..waiting.size - 1]
  } else if before.camp.is_packed() {
    identical(self, old self)
  } else {
    identical(self, App { ..old self, news: :nothing_to_redo })
  }

  claim if @progress.game.camp.is_packed() and @progress.game.moves.size > before.moves.size {
    is_best_after(@progress.best, old @progress.best, @progress.game)
  } else {
    @progress.best == old @progress.best
  }

  if @progress.kept is none and @undone.pop() is some(swing) {
    @progress.swing(swing) catch _ { panic("an undone swing has no room") }
    @grip = swing.grip()
    @news = :swinging(1)
  } else if not @progress.game.camp.is_packed() {
    @news = :nothing_to_redo
  }
}

// Undoing any number of swings and then redoing as many leaves the game, with its poles and its
// move count, exactly as it was. Any swings that were waiting already still are.
pub fn redo_takes_undos_back(before: App, count: Size) -> ProofOnly<Bool> {
  require count <= before.progress.game.moves.size
  claim result

  var after = before
  for done in 0..count {
    invariant after.is_undone_from(before, done)

    after.undo()
  }

  for done in 0..count {
    invariant after.is_undone_from(before, count - done)

    after.redo()
  }

  proof_only(identical(after.progress.game, before.progress.game) and after.undone == before.undone)
}

// Says that this has the game of `before`, but with its last `count` swings waiting to be redone.
spec fn App.is_undone_from(self, before: App, count: Int) -> Bool {
  (moves, waiting) = (before.progress.game.moves, before.undone.size)
  0 <= count <= moves.size
    and identical(@progress.game.level, before.progress.game.level)
    and @progress.game.is_hinted == before.progress.game.is_hinted
    and identical(@progress.game.moves, moves[..moves.size - count])
    and identical(
      @progress.game.camp,
      camp_after(moves, before.progress.game.camp, moves.size - count),
    )
    and identical(@progress.kept, before.progress.kept)
    and @undone.size == waiting + count
    and @undone[..waiting] == before.undone
    and every at in 0..count { @undone[waiting + at] == moves[moves.size - 1 - at].swing }
}

pub fn App.restart(edit self) {
  spec before = old @progress.game
  claim @progress.game.moves.is_empty()
    and identical(@progress.game.camp, before.level.start)
    and not @progress.game.is_hinted
  claim if before.moves.is_empty() {
    identical(@progress.kept, old @progress.kept)
  } else {
    @progress.kept is some(attempt)
      and identical(attempt.game.value, before)
      and attempt.grip == old @grip
  }

  // Undone swings go on waiting only behind a kept attempt.
  claim if before.moves.is_empty() and old @progress.kept is none {
    @undone.is_empty()
  } else {
    @undone == old @undone
  }

  @progress.restart(@grip)
  if @progress.kept is none { @undone.clear() }
  @grip = picking.first(@progress.game.camp)
  @news = :nothing
}

// Restarting a game that has moves and then undoing leaves everything as it was, but for the news.
pub fn undo_takes_a_restart_back(before: App) -> ProofOnly<Bool> {
  require not before.progress.game.moves.is_empty()
  claim result

  var after = before
  after.restart()
  after.undo()
  proof_only(identical(after, App { ..before, news: :nothing }))
}
