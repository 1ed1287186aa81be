fn alone(moves: Size) -> Best { Best { moves, is_hinted: false } }
fn hinted(moves: Size) -> Best { Best { moves, is_hinted: true } }

test "the first packing is the best" { expect after_packing(none, hinted(9)) == hinted(9) }

test "unhinted beats hinted, and then fewer moves win, whichever came first" {
  (winner, loser) = each(
    (alone(10_002), hinted(2)),
    (alone(2), hinted(2)),
    (alone(2), alone(3)),
    (hinted(2), hinted(3)),
  )
  expect after_packing(loser, winner) == winner and after_packing(winner, loser) == winner
}
