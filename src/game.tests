import ./helpers { at, first_fold, second_fold, two_fold_level }

fn game_after(swings: [Swing], level: Level = two_fold_level()) -> Game {
  var game = Game.new(level)
  for swing in swings { game.swing(swing) }
  game
}

test "the move count is compared with the known route" {
  detour = [first_fold, first_fold.reversed(), first_fold, second_fold]
  expect game_after([first_fold]).score() is none
  expect game_after([first_fold, second_fold]).score() == :same
  expect game_after(detour).score() == :longer_by(2)

  roundabout = Level.new(1, two_fold_level().start, detour)
  expect game_after([first_fold, second_fold], roundabout).score() == :shorter_by(2)
}

test "a refused swing isn't counted" {
  var game = game_after([])
  expect game.swing(first_fold.reversed()) fails Blocked { squares: [at(7, 2)] }
  expect game.moves.is_empty() and game.camp.poles == game.level.start.poles
}

test "undo goes back one swing at a time, as far as the start" {
  var game = game_after([first_fold, second_fold])
  expect game.undo() == second_fold and game.camp.poles == game_after([first_fold]).camp.poles
  expect game.undo() == first_fold and game.undo() is none
  expect game.moves.is_empty() and game.camp.poles == game.level.start.poles
}

test "restart goes all the way back" {
  var game = game_after([first_fold, second_fold])
  game.restart()
  expect game.moves.is_empty() and game.camp.poles == game.level.start.poles
}

test "hints lead back to the known route, and then along it" (choices: List<u8>) {
  var game = Game.new(level.generate(5))
  for choice in choices {
    swings = game.camp.swings()
    game.swing(swings[choice % swings.size]) catch _ {}
  }

  if game.hint() is :undo(count) {
    for _ in 0..count { _ = game.undo() }
  }

  for _ in 0..game.level.route.size {
    if game.hint() is :swing(swing) { game.swing(swing) }
  }

  expect game.camp.is_packed() and game.hint() is none
}

test "a hint undoes no more moves than it takes to get back to the known route" {
  astray = Swing { ..second_fold, turn: :counterclockwise }
  further = Swing { ..first_fold, side: :head }
  expect game_after([first_fold, astray]).hint() == :undo(1)
  expect game_after([first_fold, astray, further]).hint() == :undo(2)

  // The player has been off the route before, and has come back by swinging.
  expect game_after([first_fold, astray, astray.reversed()]).hint() == :swing(second_fold)
  expect game_after([first_fold, astray, astray.reversed(), astray]).hint() == :undo(1)
}
