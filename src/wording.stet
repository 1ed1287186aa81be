// Puts counts, hints, verdicts and refusals into words for the player.
import ./board
import ./camp { Camp }
import ./game { Game, Hint, Score }
import ./grid { Square }

// A count of moves, as the list and the sidebar write it.
pub fn count_text(count: Int, is_hinted: Bool) -> Text {
  "{count.with_commas()}{if is_hinted { " hinted" } else { "" }}"
}

pub fn advice(hint: Hint) -> Text {
  match hint {
    :swing(swing) =>
      "The known route swings this part {swing.turn.name}.\nPress {board.key_for(swing.turn)}."
    :undo(count) =>
      "You've left the known route, though yours may work.\nUndo {moves(count)} to get back to it."
  }
}

fn moves(count: Int) -> Text { count.with_noun("move", "moves") }

pub fn verdict(game: Game, score: Score) -> Text {
  comparison = match score {
    :shorter_by(count) => "{count.with_commas()} fewer than the known route!"
    :same => "the same as the known route."
    :longer_by(count) => "{count.with_commas()} more than the known route."
  }

  "Packed in {moves(game.moves.size)}{if game.is_hinted { " with hints" } else { "" }}, {comparison}"
}

pub fn refusal(site: Camp, held_pole: Size, blockers: [Square]) -> Text {
  "No room: that swing would hit {culprits(site, held_pole, blockers)}."
}

// Names each kind of thing on these squares, as in "a tree and the cooler".
fn culprits(site: Camp, held_pole: Size, squares: [Square]) -> Text {
  var names = List<Text>()
  for square in squares { names.push_unique(name_of(site, held_pole, square)) }

  last = names.pop() else panic("nothing blocked the swing")
  if names.is_empty() { last } else { "{names.join(", ")} and {last}" }
}

fn name_of(site: Camp, held_pole: Size, square: Square) -> Text {
  match site.obstacles.get(square) {
    some(:fence) => "the fence"
    some(:tree) => "a tree"
    some(:cooler) => "the cooler"
    none => if site.poles[held_pole].squares.has(square) { "its own pole" } else { "another pole" }
  }
}
