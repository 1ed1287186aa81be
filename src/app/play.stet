// Picking a hinge and a side, swinging, and asking for a hint.
part of app

fn App.hold(edit self, grip: Grip) {
  proved require @progress.game.camp.has_hinge(grip)

  @grip = grip
  @news = :nothing
}

pub fn App.pick_toward(edit self, direction: Direction) {
  claim identical(@progress, old @progress)

  @hold(picking.nearest(@progress.game.camp, @grip, direction) else return)
}

pub fn App.pick_along(edit self, steps: Int) {
  claim identical(@progress, old @progress)

  @hold(picking.along(@progress.game.camp, @grip, steps))
}

pub fn App.switch_side(edit self) {
  claim identical(@progress, old @progress)

  @hold(Grip { ..@grip, side: @grip.side.opposite })
}

pub fn App.swing(edit self, turn: Turn) {
  spec before = old @progress.game
  spec held = old @grip
  spec asked = Swing { pole: held.pole, hinge: held.hinge, side: held.side, turn }
  claim if before.camp.is_packed() {
    identical(self, old self)
  } else if before.camp.blockers(asked).is_empty() {
    identical(@progress.game.camp, before.camp.after(asked))
      and @progress.game.moves.size == before.moves.size + 1
      and @progress.game.is_hinted == before.is_hinted
      and @news is :swinging(_)
      and @progress.kept is none
      and @undone.is_empty()
  } else {
    identical(@progress.game, before)
      and identical(@progress.kept, old @progress.kept)
      and @undone == old @undone
      and @news == :refused(asked, before.camp.blockers(asked))
  }

  // The swing that packs the bag sets the best, unless the old one is as good.
  claim if @progress.game.camp.is_packed() and not before.camp.is_packed() {
    is_best_after(@progress.best, old @progress.best, @progress.game)
  } else {
    @progress.best == old @progress.best
  }

  if @progress.game.camp.is_packed() { return }

  swing = @grip.swing(turn)
  @progress.swing(swing) catch Blocked { squares } {
    @news = :refused(swing, squares)
    return
  }

  @news = :swinging(1)
  @undone.clear()
}

// Says that a level's best is now the better of this game's packing and any earlier best.
spec fn is_best_after(now: Best?, earlier: Best?, packed: Game) -> Bool {
  made = Best { moves: packed.moves.size, is_hinted: packed.is_hinted }
  now is some(best)
    and (best == made or best == earlier)
    and best.is_as_good_as(made)
    and if earlier is some(other) { best.is_as_good_as(other) }
}

pub fn App.advance_swing(edit self) {
  claim identical(@progress, old @progress)

  if @news is :swinging(step) {
    @news = if step + 1 < swing_steps { :swinging(step + 1) } else { :nothing }
  }
}

// Picks the hinge and side for the known route's next swing, and leaves the swing to the player.
pub fn App.ask_for_hint(edit self) {
  spec before = old @progress.game
  claim identical(@progress.game.camp, before.camp)
    and identical(@progress.game.moves, before.moves)
  claim @progress.game.is_hinted == (before.is_hinted or not before.camp.is_packed())
  claim if before.hint() is some(hint) { @news == :hint(hint) }
  claim if before.hint() is some(:swing(swing)) { @grip.swing(swing.turn) == swing }

  hint = @progress.take_hint() else return
  if hint is :swing(swing) { @grip = swing.grip() }
  @news = :hint(hint)
}
