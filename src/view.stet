// What the screen shows, and where.
import extra/term_ui as ui
import extra/tui { Style }
import ./app { App, swing_steps }
import ./best { Best }
import ./board
import ./game { Game }
import ./keys
import ./level
import ./level_list
import ./wording

const sidebar_width = 22
const count_rows = 3  // above the sidebar's list of keys
const count_column = 13
const message_rows = 2
const list_width = 54
const list_height = 17
const step_time = 35ms

const bold = Style { bold: true }
const good = Style { color: :green, bold: true }
const bad = Style { color: :red, bold: true }

const key_list: List<(Str, Str)> = [
  ("←↑↓→", "pick a hinge"),
  ("Tab", "next hinge"),
  ("Space", "other side"),
  ("a", "counterclockwise"),
  ("d", "clockwise"),
  ("u y", "undo, redo"),
  ("h l", "hint, level list"),
  ("n p", "next, previous"),
  ("r q", "restart, quit"),
]

// This runs again after every key or timer, so change the state only inside a handler.
pub fn show(edit app: App, is_unsaved: Bool = false) {
  keys.handle_quitting()
  if app.news is :swinging(_) and ui.every("swing", step_time) { app.advance_swing() }

  warning = if is_unsaved { "Not saved" } else { "" }
  if app.chosen is none { show_level(edit app, warning) } else { show_list(edit app, warning) }
}

fn show_list(edit app: App, warning: Str) {
  keys.handle_leaving_list(edit app)
  if app.chosen is none { return }

  ui.with_size((columns, rows) => {
    if columns < list_width or rows < list_height {
      if not warning.is_empty() { ui.label(warning, style: bad) }
      return ui.text(
        "This needs a window of {list_width} by {list_height}.\nl goes back, and q quits."
      )
    }

    keys.handle_choosing(edit app)
    if app.chosen is none { return }

    listed = app.rows()
    chosen = listed.find_where(row => row.number == app.chosen) else panic("nothing is chosen")
    ui.column(height: :fill, padding: ((columns - list_width) / 2, 0), () => {
      ui.text(level_list.heading(listed), style: bold)
      ui.label(warning, style: bad)
      ui.canvas((edit frame) => level_list.draw(edit frame, listed, chosen))
      ui.label("↑↓ choose   Enter open   l or Esc back   q quit")
    })
  })
}

fn show_level(edit app: App, warning: Str) {
  // These work even if the campsite doesn't fit the window, so that nobody is stuck on one.
  keys.handle_leaving_level(edit app)

  ui.with_size((columns, rows) => {
    (board_width, board_height) = board.size(app.progress.game.camp)
    middle_height = max(board_height, count_rows + key_list.size)
    (width, height) = (board_width + 2 + sidebar_width, middle_height + 3 + message_rows)
    if columns < width or rows < height {
      if not warning.is_empty() { ui.label(warning, style: bad) }
      return ui.text(
        "This needs a window of {width} by {height}.\np goes back a level, and q quits.\nl lists the levels."
      )
    }

    keys.handle_play(edit app)
    (left, top) = ((columns - width) / 2, (rows - height) / 2)
    ui.column(height: :fixed(top), () => {})
    ui.column(gap: 1, () => {
      ui.column(padding: (left, 0), () => {
        title(app.progress.game.level.number)
        ui.label(warning, style: bad)
        ui.row(height: :fixed(middle_height), gap: 2, () => {
          ui.canvas(width: :fixed(board_width), (edit frame) => draw_board(edit frame, app))
          ui.column(
            width: :fixed(sidebar_width),
            () => sidebar(app.progress.game, app.progress.best),
          )
        })
      })

      if app.progress.game.score() is some(score) {
        show_verdict(
          wording.verdict(app.progress.game, score),
          left,
          columns,
          message_rows + rows - top - height,
        )
      } else {
        (text, style) = message(app)
        ui.column(padding: (left, 0), () => ui.text(text, style: style))
      }
    })
  })
}

fn draw_board(edit frame: tui.Frame, app: App) {
  site = app.progress.game.camp
  match app.news {
    :refused(swing, blockers) => board.draw_refusal(edit frame, site, swing, blockers)
    :swinging(step) => {
      move = app.progress.game.moves.last() else panic("no swing was made")
      board.draw_midway(edit frame, move.before, move.swing, F64(step) / F64(swing_steps))
    }
    else => board.draw(edit frame, site, if site.is_packed() { none } else { app.grip })
  }
}

fn title(number: level.Number) {
  ui.styled_text(
    [
      tui.Run { text: "Back in the Tent Bag", style: bold },
      tui.Run { text: "   Level {number}, {level.place(number)}" },
    ],
    wraps: false,
  )
}

fn sidebar(game: Game, best: Best?) {
  ui.label(count_row("Moves", game.moves.size, game.is_hinted), style: bold)
  ui.label(count_row("Known route", game.level.route.size, is_hinted: false))
  ui.label(if best is some(set) { count_row("Best", set.moves, set.is_hinted) } else { "" })
  for (names, action) in key_list {
    ui.styled_text([tui.Run { text: names.pad_end(6), style: bold }, tui.Run { text: action }])
  }
}

// Counts line up, but a long one moves left so as not to be cut off.
fn count_row(name: Str, count: Int, is_hinted: Bool) -> Text {
  text = wording.count_text(count, is_hinted)
  "{name} ".pad_end(min(count_column, sidebar_width - text.size)) + text
}

fn message(app: App) -> (Text, Style) {
  offer = "u brings your attempt back, until you make a swing."
  match app.news {
    :nothing if app.progress.kept is not none => ("You restarted this level.\n{offer}", Style {})
    :nothing | :swinging(_) =>
      ("Fold every pole into the bag's outline.\nEach corner and ● is a hinge.", Style {})
    :refused(_, squares) => (wording.refusal(app.progress.game.camp, app.grip.pole, squares), bad)
    :nothing_to_undo => ("There's nothing to undo.", Style {})
    :nothing_to_redo if app.progress.kept is not none =>
      ("There's nothing to redo.\n{offer}", Style {})
    :nothing_to_redo => ("There's nothing to redo.", Style {})
    :hint(hint) => (wording.advice(hint), bold)
  }
}

// A long game's verdict is wider than the campsite, so it may run into the margins. These columns
// and rows are all that the window has left, and words are dropped only if they're too few.
fn show_verdict(summary: Str, margin: Size, columns: Size, rows: Int) {
  next = "Enter goes to the next level, and r tries again."
  in_full = ["{summary}\n{next}", "{summary} {next}"]
  text = in_full.first_where(text => tui.wrap([tui.Run { text }], columns).size <= rows)
    else "{summary} Enter: next level. r: try again."

  spare = columns - tui.display_width(summary)
  ui.column(padding: ((spare / 2).clamp(0, margin), 0), () => ui.text(text, style: good))
}
