import ./helpers { first_fold, second_fold }

fn sample() -> Save {
  game = SavedGame { swings: [first_fold, second_fold], is_hinted: true }
  played = SavedLevel { game, kept: none, best: Best { moves: 2, is_hinted: true } }
  restarted = SavedLevel {
    game: SavedGame { swings: [], is_hinted: false },
    kept: SavedAttempt { game, grip: second_fold.grip() },
    best: none,
  }

  Save {
    current: 40,
    grip: first_fold.grip(),
    levels: Map.of_pairs([(1, played), (40, restarted)]),
  }
}

test "any save reads back as it was written" (save: Save) { expect decode(encode(save)) == save }

test "a save that's cut short or added to is damaged" {
  contents = encode(sample())
  for size in 0..contents.size { expect decode(contents[..size]) is none }
  expect decode(concat([contents, "\n"])) is none
}

test "so is one with any change to any byte" {
  var contents = encode(sample())
  for at in 0..contents.size {
    for flipped in 1..=255 {
      contents[at] ^= u8(flipped)
      expect decode(contents) is none
      contents[at] ^= u8(flipped)
    }
  }
}
