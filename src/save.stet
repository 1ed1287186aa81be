// What's remembered from one start to the next, and its bytes.
//
// A level is made again from its number, and a game from its swings.
import bytes { Bytes }
import crc
import ./best { Best }
import ./camp { Grip, Swing }
import ./level

pub data SavedGame { swings: List<Swing>, is_hinted: Bool }
pub data SavedAttempt { game: SavedGame, grip: Grip }
pub data SavedLevel { game: SavedGame, kept: SavedAttempt?, best: Best? }

// `current` is the level that the player is on, and `grip` is what they hold there.
pub data Save { current: level.Number, grip: Grip, levels: Map<level.Number, SavedLevel> }

pub Save is Bytes { is_saved = true }

// A checksum comes first, so that a save that's cut short or altered isn't taken for another game.
pub fn encode(save: Save) -> List<u8> {
  claim decode(result) == save

  body = bytes.encode(save)
  concat([crc.crc32(0, body).be_bytes(), body])
}

// Returns none if the bytes are damaged.
pub fn decode(contents: [u8]) -> Save? {
  checksum = try contents.be32(0)
  body = contents[4..]
  if checksum == crc.crc32(0, body) { bytes.try_decode<Save>(body) } else { none }
}
