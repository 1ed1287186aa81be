// Which levels the list has, and choosing among them.
part of app

// The list has this many levels from the first, whether or not they've been played.
const always_listed = 12

// Returns the rows of the list of levels, in order.
pub fn App.rows(self) -> List<Row> {
  var rows = Map<level.Number, Row>()
  for number in 1..=always_listed { rows[number] = Row { number } }
  for number, left in @set_aside {
    if left.is_played() { rows[number] = left.row() }
  }

  rows[@progress.game.level.number] = @progress.row()
  rows.values().sorted_by(row => row.number)
}

pub fn App.open_list(edit self) {
  claim identical(self, App { ..old self, chosen: (old @progress.game).level.number })

  @chosen = @progress.game.level.number
}

// Moves the choice this many rows down the list, if there's a row there.
pub fn App.choose_along(edit self, steps: Int) {
  claim identical(self, App { ..old self, chosen: @chosen })

  rows = @rows()
  at = rows.find_where(row => row.number == @chosen) else panic("the choice isn't in the list")
  if rows.get(at + steps) is some(row) { @chosen = row.number }
}

pub fn App.close_list(edit self) {
  claim identical(self, App { ..old self, chosen: none })

  @chosen = none
}

pub fn App.open_chosen(edit self) {
  claim @progress.game.level.number == old @chosen and @has_same_progress_as(old self)

  @open_level(@chosen.take() else panic("the list isn't open"))
}
