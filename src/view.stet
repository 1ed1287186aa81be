// What the screen shows, and where.
import extra/term_ui as ui
import extra/tui { Style }
import ./app { App, swing_steps }
import ./best { Best }
import ./board
import ./camp { Camp }
import ./game { Game }
import ./keys
import ./level
import ./level_list { Row }
import ./wording

const heading_rows = 2  // the title and the warning
const message_gap = 1   // the blank row above the message
const message_rows = 2

const sidebar_gap = 2  // the columns between the campsite and the sidebar
const sidebar_width = 22
const count_rows = 3     // the moves, the known route and the best, above the list of keys
const count_column = 13  // where those counts begin
const action_column = 6  // where the list says what each key does

const list_width = 54
const list_height = 17

const step_time = 35ms

const bold = Style { bold: true }
const good = Style { color: :green, bold: true }
const bad = Style { color: :red, bold: true }

const key_list: List<(Str, Str)> = [
  ("←↑↓→", "pick a hinge"),
  ("Tab", "next hinge"),
  ("Space", "other side"),
  ("a", "counterclockwise"),
  ("d", "clockwise"),
  ("u y", "undo, redo"),
  ("h l", "hint, level list"),
  ("n p", "next, previous"),
  ("r q", "restart, quit"),
]

// This runs again after every key or timer, so change the state only inside a handler.
pub fn show(edit app: App, is_unsaved: Bool = false) {
  keys.handle_quitting()
  if app.news is :swinging(_) and ui.every("swing", step_time) { app.advance_swing() }

  if app.chosen is none {
    show_level(edit app, is_unsaved)
  } else {
    show_list(edit app, is_unsaved)
  }
}

fn show_level(edit app: App, is_unsaved: Bool) {
  // These work even if the campsite doesn't fit the window, so that nobody is stuck on one.
  keys.handle_leaving_level(edit app)

  ui.with_size((columns, rows) => {
    layout = Layout.new(app.progress.game.camp, columns, rows)
    if columns < layout.width or rows < layout.height {
      ways_out = "p goes back a level, and q quits.\nl lists the levels."
      return draw_too_small(layout.width, layout.height, ways_out, is_unsaved)
    }

    keys.handle_play(edit app)
    draw_level(app, layout, is_unsaved)
  })
}

// Once a key has closed the list, the view's next run draws the level.
fn show_list(edit app: App, is_unsaved: Bool) {
  keys.handle_leaving_list(edit app)
  if app.chosen is none { return }

  ui.with_size((columns, rows) => {
    if columns < list_width or rows < list_height {
      return draw_too_small(list_width, list_height, "l goes back, and q quits.", is_unsaved)
    }

    keys.handle_choosing(edit app)
    if app.chosen is some(chosen) { draw_list(app.rows(), chosen, columns, is_unsaved) }
  })
}

fn draw_too_small(width: Int, height: Int, ways_out: Str, is_unsaved: Bool) {
  // This screen has no row to spare for a blank one.
  if is_unsaved { warning_row(is_unsaved) }
  ui.text("This needs a window of {width} by {height}.\n{ways_out}")
}

// This is blank while the game is saved, so that nothing moves when the warning comes or goes.
fn warning_row(is_unsaved: Bool) {
  ui.label(if is_unsaved { "Not saved" } else { "" }, style: bad)
}

fn draw_list(rows: [Row], chosen: level.Number, columns: Int, is_unsaved: Bool) {
  at = rows.find_where(row => row.number == chosen) else panic("nothing is chosen")
  ui.column(height: :fill, padding: ((columns - list_width) / 2, 0), () => {
    ui.text(level_list.heading(rows), style: bold)
    warning_row(is_unsaved)
    ui.canvas((edit frame) => level_list.draw(edit frame, rows, at))
    ui.label("↑↓ choose   Enter open   l or Esc back   q quit")
  })
}

// Where a level's screen goes, which is in the middle of the window. From the top, it has the title
// and the warning, the campsite with the sidebar beside it, a gap, and the message.
data Layout {
  columns: Size,
  rows: Size,
  board_width: Int,
  middle_height: Int,
  width: Int,
  height: Int,
}

fn Layout.new(site: Camp, columns: Size, rows: Size) -> Layout {
  (board_width, board_height) = board.size(site)
  middle_height = max(board_height, count_rows + key_list.size)
  width = board_width + sidebar_gap + sidebar_width
  height = heading_rows + middle_height + message_gap + message_rows
  Layout { columns, rows, board_width, middle_height, width, height }
}

fn Layout.left(self) -> Int { (@columns - @width) / 2 }

fn Layout.top(self) -> Int { (@rows - @height) / 2 }

// Counts the rows from the message's first to the bottom of the window.
fn Layout.rows_from_message(self) -> Int { message_rows + @rows - @top() - @height }

fn draw_level(app: App, layout: Layout, is_unsaved: Bool) {
  game = app.progress.game
  ui.column(height: :fixed(layout.top()), () => {})
  ui.column(gap: message_gap, () => {
    ui.column(padding: (layout.left(), 0), () => {
      title(game.level.number)
      warning_row(is_unsaved)
      ui.row(height: :fixed(layout.middle_height), gap: sidebar_gap, () => {
        ui.canvas(width: :fixed(layout.board_width), (edit frame) => draw_board(edit frame, app))
        ui.column(width: :fixed(sidebar_width), () => sidebar(game, app.progress.best))
      })
    })

    if game.score() is some(score) {
      draw_verdict(wording.verdict(game, score), layout)
    } else {
      (text, style) = message(app)
      ui.column(padding: (layout.left(), 0), () => ui.text(text, style: style))
    }
  })
}

fn draw_board(edit frame: tui.Frame, app: App) {
  site = app.progress.game.camp
  match app.news {
    :refused(swing, blockers) => board.draw_refusal(edit frame, site, swing, blockers)
    :swinging(step) => {
      move = app.progress.game.moves.last() else panic("no swing was made")
      board.draw_midway(edit frame, move.before, move.swing, F64(step) / F64(swing_steps))
    }
    else => board.draw(edit frame, site, if site.is_packed() { none } else { app.grip })
  }
}

fn title(number: level.Number) {
  ui.styled_text(
    [
      tui.Run { text: "Back in the Tent Bag", style: bold },
      tui.Run { text: "   Level {number}, {level.place(number)}" },
    ],
    wraps: false,
  )
}

fn sidebar(game: Game, best: Best?) {
  ui.label(count_row("Moves", game.moves.size, game.is_hinted), style: bold)
  ui.label(count_row("Known route", game.level.route.size, is_hinted: false))
  ui.label(if best is some(set) { count_row("Best", set.moves, set.is_hinted) } else { "" })
  for (names, action) in key_list {
    ui.styled_text([
      tui.Run { text: names.pad_end(action_column), style: bold },
      tui.Run { text: action },
    ])
  }
}

// Counts line up, but a long one moves left so as not to be cut off.
fn count_row(name: Str, count: Int, is_hinted: Bool) -> Text {
  text = wording.count_text(count, is_hinted)
  "{name} ".pad_end(min(count_column, sidebar_width - text.size)) + text
}

fn message(app: App) -> (Text, Style) {
  offer = "u brings your attempt back, until you make a swing."
  match app.news {
    :nothing if app.progress.kept is not none => ("You restarted this level.\n{offer}", Style {})
    :nothing | :swinging(_) =>
      ("Fold every pole into the bag's outline.\nEach corner and ● is a hinge.", Style {})
    :refused(_, squares) => (wording.refusal(app.progress.game.camp, app.grip.pole, squares), bad)
    :nothing_to_undo => ("There's nothing to undo.", Style {})
    :nothing_to_redo if app.progress.kept is not none =>
      ("There's nothing to redo.\n{offer}", Style {})
    :nothing_to_redo => ("There's nothing to redo.", Style {})
    :hint(hint) => (wording.advice(hint), bold)
  }
}

// A long game's verdict is wider than the campsite, so it may run into the margins. Words are
// dropped only if the rest of the window is too small for them.
fn draw_verdict(summary: Str, layout: Layout) {
  (columns, rows) = (layout.columns, layout.rows_from_message())
  next = "Enter goes to the next level, and r tries again."
  in_full = ["{summary}\n{next}", "{summary} {next}"]
  text = in_full.first_where(text => tui.wrap([tui.Run { text }], columns).size <= rows)
    else "{summary} Enter: next level. r: try again."

  spare = columns - tui.display_width(summary)
  ui.column(padding: ((spare / 2).clamp(0, layout.left()), 0), () => ui.text(text, style: good))
}
