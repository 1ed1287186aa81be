// Going to another level.
part of app

// Goes this many levels forward or back, if there's a level there.
pub fn App.change_level(edit self, steps: Int) {
  spec wanted = (old @progress.game).level.number + steps
  claim if 1 <= wanted <= Int.max_value() {
    @progress.game.level.number == wanted
  } else {
    identical(self, old self)
  }

  claim @has_same_progress_as(old self)

  sum = @progress.game.level.number.checked_add(steps) else return
  @open_level(level.Number.of(sum) else return)
}

// Goes to a level, which is as the player left it, or else at its start.
pub fn App.open_level(edit self, number: level.Number) {
  claim @progress.game.level.number == number and @has_same_progress_as(old self)
  claim if number == (old @progress.game).level.number { identical(self, old self) }

  if number == @progress.game.level.number { return }

  if not @progress.is_untouched() {
    @set_aside[@progress.game.level.number] = Frozen.of(@progress)
  }

  @progress = if @set_aside.swap_remove(number) is some(left) {
    left.into_owned()
  } else {
    Progress.new(level.generate(number))
  }

  @undone.clear()
  @grip = picking.first(@progress.game.camp)
  @news = :nothing
}

// All that the player has done on a level, or none if it's untouched. This shares no helper with
// the code, so that a slip in one of those can't hide a loss.
spec fn App.progress_on(self, number: level.Number) -> Progress? {
  found = if number == @progress.game.level.number {
    @progress
  } else {
    (try @set_aside.get(number)).value
  }

  is_fresh = found.game.moves.is_empty() and not found.game.is_hinted
  if is_fresh and found.kept is none and found.best is none { none } else { found }
}

// Says that every level has the same game, kept attempt and best in both.
pub spec fn App.has_same_progress_as(self, other: App) -> Bool {
  every number: level.Number { identical(@progress_on(number), other.progress_on(number)) }
}
