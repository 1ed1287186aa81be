// The list of levels: what it says of each, and which of its rows are in view.
import unicode
import extra/tui { Run, Style }
import ./best { Best }
import ./level
import ./wording

// `moves` are those of a game that's begun and isn't packed.
pub data Row { number: level.Number, best: Best? = none, moves: Size? = none }

pub fn heading(rows: [Row]) -> Text {
  with_best = rows.count(row => row.best is not none)
  matched = rows.count(row => {
    row.best is some(best) and not best.is_hinted and best.moves <= level.route_length(row.number)
  })

  """
    Levels with a best: {with_best.with_commas()}
    Unhinted and no longer than the known route: {matched.with_commas()}
    """
}

// Draws the columns' titles, and below them as many rows as fit around the chosen one.
pub fn draw(edit frame: tui.Frame, rows: [Row], chosen: Size) {
  entries = laid_out(rows, frame.columns)
  var y = 0
  put(edit frame, edit y, entries[0], "  ", Style { bold: true })

  room = (frame.rows - y) / entries[0].size
  first = max(min(chosen - room / 2, rows.size - room), 0)
  for at in first..min(first + room, rows.size) {
    marker = if at == chosen { "> " } else { "  " }
    put(edit frame, edit y, entries[at + 1], marker, Style { reverse: at == chosen })
  }
}

fn put(edit frame: tui.Frame, edit y: Int, lines: [Text], marker: Str, style: Style) {
  for at, line in lines {
    frame.put(0, y, "{if at == 0 { marker } else { "  " }}{line}".pad_end(frame.columns), style)
    y += 1
  }
}

// Returns the lines for the titles, and then for each row. A level's number can have 19 digits, so
// if the rows are too wide, it has a line of its own.
fn laid_out(rows: [Row], columns: Int) -> List<List<Text>> {
  var table: List<List<Text>> = [["Level", "Place", "Route", "Best", "Moves"]]
  for row in rows { table.push(cells(row)) }

  whole = unicode.format_table(table, [])
  if whole.lines().all(line => line.size + 2 <= columns) {
    return whole.lines().map(line => List<Text>.filled(1, line))
  }

  rests = unicode.format_table(table.map(each => copy each[1..]), [])
  var entries = List<List<Text>>()
  for at, rest in rests.lines() { entries.push([table[at][0], rest]) }
  entries
}

fn cells(row: Row) -> List<Text> {
  [
    "{row.number}",
    level.place(row.number),
    "{level.route_length(row.number)}",
    if row.best is some(best) { wording.count_text(best.moves, best.is_hinted) } else { "-" },
    if row.moves is some(moves) { moves.with_commas() } else { "-" },
  ]
}
