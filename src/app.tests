import ./helpers { at, first_fold, two_fold_level }

test "the arrows pick the next hinge that way, and stop at the last" {
  var app = App.new(two_fold_level())
  expect app.grip == first_fold.grip()
  app.pick_toward(each(Direction.left, :up, :down))
  expect app.grip.hinge == 3
  app.pick_toward(:right)
  expect app.grip.hinge == 4
  app.pick_toward(:left)
  app.swing(:clockwise)
  app.pick_toward(:down)
  expect app.grip.hinge == 4
  app.pick_toward(:up)
  expect app.grip.hinge == 3
}

test "stepping along reaches every hinge of every pole, either way round" {
  var app = App.new(level.generate(12)), seen = Set<Square>()
  (steps, count) = (each(1, -1), app.game.camp.poles.sum(pole => pole.hinges.size))
  for _ in 0..count {
    app.pick_along(steps)
    seen.add(app.game.camp.pivot(app.grip))
  }

  expect seen.size == count
}

test "a refusal is remembered until the next action" {
  var app = App.new(two_fold_level())
  app.swing(:counterclockwise)
  expect app.news == :refused(first_fold.reversed(), [at(7, 2)])
  app.switch_side()
  expect app.news is :nothing and app.grip.side is :head
}

test "a packed bag stays packed, until a move is undone" {
  var app = App.new(two_fold_level())
  app.swing(:clockwise)
  app.pick_along(1)
  app.swing(:clockwise)
  app.swing(:counterclockwise)
  expect app.game.score() == :same
  app.undo()
  app.undo()
  expect app.grip == first_fold.grip() and app.game.moves.is_empty()
  app.undo()
  expect app.news is :nothing_to_undo
}
