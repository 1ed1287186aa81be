import ./helpers { at, camp_with, first_fold, pole_through, second_fold, two_fold_level }
import ./pole { Pole }
import ./save { SavedAttempt }

test "the arrows pick the next hinge that way, and stop at the last" {
  var app = App.new(two_fold_level())
  expect app.grip == first_fold.grip()
  app.pick_toward(each(Direction.left, :up, :down))
  expect app.grip.hinge == 3
  app.pick_toward(:right)
  expect app.grip.hinge == 4
  app.pick_toward(:left)
  app.swing(:clockwise)
  app.pick_toward(:down)
  expect app.grip.hinge == 4
  app.pick_toward(:up)
  expect app.grip.hinge == 3
}

// Returns how far a square is ahead of another in this direction, and how far off to the side.
fn seen_from(from: Square, to: Square, direction: Direction) -> (Int, Int) {
  (right, down) = (to.x - from.x, to.y - from.y)
  match direction {
    :left => (-right, down.abs())
    :right => (right, down.abs())
    :up => (-down, right.abs())
    :down => (down, right.abs())
  }
}

test "an arrow picks a hinge that way, and no other is both as near and as much in line" {
  var app = App.new(level.generate(12))
  (site, direction) = (app.progress.game.level.start, each(Direction.all))
  hinges = site.poles.flat_map(each => each.hinges.map(hinge => each.squares[hinge]))
  for _ in hinges {
    app.pick_along(1)
    var moved = copy app
    moved.pick_toward(direction)
    from = site.pivot(app.grip)
    picked = seen_from(from, site.pivot(moved.grip), direction)
    ahead = hinges.map(to => seen_from(from, to, direction)).filter(other => other.0 > 0)
    expect if ahead.is_empty() { moved.grip == app.grip } else { ahead.has(picked) }
    expect ahead.all(other => other == picked or other.0 > picked.0 or other.1 > picked.1)
  }
}

test "stepping along reaches every hinge of every pole, either way round" {
  var app = App.new(level.generate(12)), seen = Set<Square>()
  (steps, count) = (each(1, -1), app.progress.game.camp.poles.sum(pole => pole.hinges.size))
  for _ in 0..count {
    app.pick_along(steps)
    seen.add(app.progress.game.camp.pivot(app.grip))
  }

  expect seen.size == count
}

test "a refusal is remembered until the next action" {
  var app = App.new(two_fold_level())
  app.swing(:counterclockwise)
  expect app.news == :refused(first_fold.reversed(), [at(7, 2)])
  app.switch_side()
  expect app.news is :nothing and app.grip.side is :head
}

test "a packed bag stays packed, until a move is undone" {
  var app = App.new(two_fold_level())
  app.swing(:clockwise)
  app.pick_along(1)
  app.swing(:clockwise)
  app.swing(:counterclockwise)
  expect app.progress.game.score() == :same
  app.undo()
  app.undo()
  expect app.grip == first_fold.grip() and app.progress.game.moves.is_empty()
  app.undo()
  expect app.news is :nothing_to_undo
}

test "a refusal has every square that blocked the swing" {
  var app = App.new(two_fold_level())
  app.swing(:clockwise)
  app.swing(:clockwise)
  expect app.news == :refused(first_fold, [at(2, 4), at(3, 4), at(4, 4)])
  expect app.progress.game.moves.size == 1
}

test "a newly picked hinge is held by the side that has less of itself in the bag" {
  // This is the usual pole, but with its head and not its tail sticking out.
  start = camp_with([pole_through([(9, 4), (6, 4), (5, 4), (2, 4)])])
  route = [Swing { ..second_fold, side: :head }, Swing { ..first_fold, side: :head }]
  var app = App.new(Level.new(1, start, route))
  expect app.grip.side is :head and App.new(two_fold_level()).grip.side is :tail
  app.switch_side()
  app.pick_along(1)
  expect app.grip == Grip { pole: 0, hinge: 4, side: :head }
}

test "undo and restart clear a refusal" {
  var app = App.new(two_fold_level())
  app.swing(:clockwise)
  app.swing(:clockwise)
  if each(true, false) { app.undo() } else { app.restart() }
  expect app.news is :nothing and app.progress.game.moves.is_empty()
}

type Action =
  | fold
  | swing(Turn)
  | pick
  | switch_side
  | hint
  | undo
  | redo
  | restart
  | other_level
  | resume

// One level's history in a plain form: how the poles lay after each move and each undone one, what
// r last dropped, and every packing that was made.
data History {
  positions: List<List<Pole>>,
  undone: List<List<Pole>> = [],
  is_hinted: Bool = false,
  dropped: (List<List<Pole>>, Grip, Bool)? = none,
  packings: List<Best> = [],
}

fn History.best(self) -> Best? {
  unhinted = @packings.filter(packing => not packing.is_hinted)
  unhinted.min_by(packing => packing.moves) else @packings.min_by(packing => packing.moves)
}

fn after_quitting(app: App) -> App {
  App.resume(save.decode(save.encode(app.saved())) else panic("it's damaged"))
    else panic("it was refused")
}

test "play on two levels, with quits between, agrees with a plain history of each" (
  actions: List<Action>,
) {
  set_time_limit(120s)
  var app = App.new(level.generate(1)), current = 0
  var histories = [1, 2].map(number => History { positions: [level.generate(number).start.poles] })
  for action in actions {
    edit history = histories[current]
    counted = history.positions.size
    if action is :fold | :hint and not app.progress.game.camp.is_packed() {
      history.is_hinted = true
    }

    match action {
      :fold => {
        app.ask_for_hint()
        if app.news is :hint(:swing(swing)) { app.swing(swing.turn) }
      }
      :swing(turn) => app.swing(turn)
      :pick => app.pick_along(1)
      :switch_side => app.switch_side()
      :hint => app.ask_for_hint()
      :undo => {
        app.undo()
        if history.dropped.take() is some((positions, grip, is_hinted)) {
          (history.positions, history.is_hinted) = (positions, is_hinted)
          expect app.grip == grip and app.news is :nothing
        } else if history.positions.size > 1 {
          history.undone.insert(0, history.positions.remove(history.positions.size - 1))
        } else {
          expect app.news is :nothing_to_undo
        }
      }
      :redo => {
        app.redo()
        if history.dropped is none and not history.undone.is_empty() {
          history.positions.push(history.undone.remove(0))
          expect app.news == :swinging(1)
            and app.grip == app.progress.game.moves.last()?.swing.grip()
        } else {
          expect (app.news is :nothing_to_redo) != app.progress.game.camp.is_packed()
        }
      }
      :restart => {
        if history.positions.size > 1 {
          history.dropped = (history.positions, app.grip, history.is_hinted)
        } else if history.dropped is none {
          history.undone.clear()
        }

        history.is_hinted = false
        history.positions.truncate(1)
        app.restart()
      }
      :other_level => {
        app.change_level(if current == 0 { 1 } else { -1 })
        history.undone.clear()
        current = 1 - current
      }
      :resume => {
        held = app.grip
        app = after_quitting(app)
        history.undone.clear()
        expect app.grip == held
      }
    }

    edit now = histories[current]
    if action is :fold | :swing(_) and now.positions.last() != app.progress.game.camp.poles {
      now.positions.push(app.progress.game.camp.poles)
      now.dropped = none
      now.undone.clear()
    }

    if action is :fold | :swing(_) | :redo
        and now.positions.size > counted
        and app.progress.game.camp.is_packed() {
      now.packings.push(Best { moves: now.positions.size - 1, is_hinted: now.is_hinted })
    }

    expect app.progress.game.moves.map(move => move.before.poles) + [app.progress.game.camp.poles]
      == now.positions
    expect (app.progress.kept is none) == (now.dropped is none)
    expect app.progress.game.is_hinted == now.is_hinted and app.progress.best == now.best()
  }
}

test "undoing any number of swings and redoing as many changes nothing" (
  swings: List<(u8, Turn)>,
  undos: u8,
) {
  set_time_limit(120s)
  var app = App.new(level.generate(4))
  for (steps, turn) in swings {
    app.pick_along(steps)
    if steps % 2 == 0 { app.switch_side() }
    app.swing(turn)
  }

  // This may be a few more than there are swings.
  count = undos % (app.progress.game.moves.size + 3)
  before = copy app.progress.game
  for _ in 0..count { app.undo() }
  expect app.progress.game.moves.size == max(before.moves.size - count, 0)
  for _ in 0..count { app.redo() }
  expect app.progress.game.camp.poles == before.camp.poles
    and app.progress.game.saved() == before.saved()
}

test "any level opens as it was left, and opening the present one changes nothing" {
  var app = App.new(level.generate(1))
  app.swing(:clockwise)
  app.switch_side()
  held = app.grip
  app.open_level(1)
  expect app.grip == held
  app.open_level(40)
  expect app.progress.game.level.number == 40 and app.progress.game.moves.is_empty()
  app.open_level(1)
  expect app.progress.game.moves.size == 1
}

test "a save with something that the rules don't allow isn't resumed" {
  var app = App.new(level.generate(1))
  app.swing(:clockwise)
  (good, swing) = (app.saved(), app.progress.game.moves[0].swing)
  played = good.levels[1].game
  fresh = save.SavedGame { ..played, swings: [] }
  nowhere = Grip { ..app.grip, hinge: 99 }
  (game, kept) = each<(save.SavedGame, SavedAttempt?)>(
    (save.SavedGame { ..played, swings: [swing.reversed()] }, none),
    (save.SavedGame { ..played, swings: [Swing { ..swing, pole: 1 }] }, none),
    (played, SavedAttempt { game: played, grip: app.grip }),
    (fresh, SavedAttempt { game: fresh, grip: app.grip }),
    (fresh, SavedAttempt { game: played, grip: nowhere }),
  )
  bad = SavedLevel { game, kept, best: none }
  expect App.resume(Save { ..good, levels: Map.of_pairs([(1, bad)]) }) is none
  expect App.resume(Save { ..good, grip: nowhere }) is none
  expect App.resume(Save { ..good, current: 2 }) is none
  expect App.resume(good) is not none
}
