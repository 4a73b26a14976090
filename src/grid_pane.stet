// The grid of results that's on show: a row for each home team, and a column for each away team.
import extra/term_ui as ui
import extra/tui { Frame, Style }
import ./app { App }
import ./layout
import ./league { GridId, League, TeamId }
import ./moves { Move }
import ./notes

const heading_rows = 2
const min_cell_width = 5

// The columns that a panel's corners and the spaces around its title take.
const title_margins = 4

pub fn show(state: App) {
  ui.with_size(
    (columns, _) => ui.panel(
      title(state, columns),
      width: :fill,
      height: :fill,
      border_style: layout.border(state.pane is :grid),
      () => {
        if state.has_teams() {
          ui.canvas((edit frame) => draw(edit frame, state))
        } else {
          ui.text("There are no teams yet. Press a to add some.")
        }
      },
    )
  )
}

// A title that doesn't fit loses its end, so a narrow pane's has just the grid.
fn title(state: App, pane_width: Size) -> Text {
  if not state.book.season.has_several_grids() { return "Results: home ↓  away →" }

  shown = "grid {state.grid + 1} of {state.book.season.results.size}"
  full = "Results, {shown}: home ↓  away →"
  if tui.display_width(full) + title_margins <= pane_width { full } else { shown }
}

fn draw(edit frame: Frame, state: App) {
  season = state.book.season
  count = season.teams.size
  label_width = min(label_width_of(season), max(frame.columns / 3, 6))

  // The last column of the frame is for the arrows that say there's more.
  room = max(frame.columns - label_width - 1, min_cell_width)
  cell_width = min(cell_width_of(state), room)
  (rows, columns) = (frame.rows - heading_rows, room / cell_width)
  top = layout.first_shown(count, rows, state.team)
  left = layout.first_shown(count, columns, state.opponent)
  (bottom, right) = (min(top + rows, count), min(left + columns, count))

  for away in left..right {
    x = label_width + (away - left) * cell_width
    style = name_style(season, away, away == state.opponent)
    short_name = layout.abbreviated(state.name_of(away), cell_width - 1)
    layout.put(edit frame, x, 0, layout.centered("{away + 1}", cell_width), style)
    layout.put(edit frame, x, 1, layout.centered(short_name, cell_width), style)
  }

  labels = row_labels(season, label_width - 1)
  for home in top..bottom {
    y = heading_rows + home - top
    layout.put(edit frame, 0, y, labels[home], name_style(season, home, home == state.team))
    for away in left..right {
      draw_cell(
        edit frame,
        state,
        home,
        away,
        (label_width + (away - left) * cell_width, y),
        cell_width,
      )
    }
  }

  if left > 0 { frame.put(label_width - 1, 0, "◂", layout.accent) }
  if right < count { frame.put(frame.columns - 1, 0, "▸", layout.accent) }
  if top > 0 {
    frame.put(frame.columns - 1, heading_rows, "▴", layout.accent)
  }

  if bottom < count {
    frame.put(frame.columns - 1, frame.rows - 1, "▾", layout.accent)
  }
}

fn draw_cell(
  edit frame: Frame,
  state: App,
  home: TeamId,
  away: TeamId,
  at: (Int, Int),
  width: Size,
) {
  is_cursor = state.pane is :grid and home == state.team and away == state.opponent
  if is_cursor and state.draft is some(draft) {
    return layout.put_draft(edit frame, at.0, at.1, draft.text, width)
  }

  season = state.book.season
  text = notes.cell(season, state.grid, home, away)
  style = if is_cursor {
    Style { reverse: true }
  } else {
    cell_style(season, state.grid, home, away)
  }

  layout.put(edit frame, at.0, at.1, layout.centered(text, width), style)
}

fn cell_style(season: League, grid: GridId, home: TeamId, away: TeamId) -> Style {
  outcome = season.results[grid][home][away] else return layout.muted
  if season.teams[home].is_withdrawn or season.teams[away].is_withdrawn {
    return Style { dim: true, strike: true }
  }

  if outcome is :score(_, _) { Style {} } else { Style { color: :magenta } }
}

fn name_style(season: League, team: TeamId, is_selected: Bool) -> Style {
  is_withdrawn = season.teams[team].is_withdrawn
  if is_selected {
    Style { ..layout.accent, strike: is_withdrawn }
  } else {
    Style { dim: is_withdrawn, strike: is_withdrawn }
  }
}

// Each team's number and name, in at most this many columns.
fn row_labels(season: League, width: Size) -> List<Text> {
  digits = "{season.teams.size}".size
  names = layout.short_names(season, (width - digits - 1).clamp(1, layout.max_name_width))
  List.filled_by(
    names.size,
    team => tui.truncate("{"{team + 1}".pad_start(digits)} {names[team]}", width),
  )
}

fn label_width_of(season: League) -> Size {
  var widest = 0
  for label in row_labels(season, Size.largest()) { widest = max(widest, tui.display_width(label)) }

  widest + 1
}

// Every cell has room for the longest score, including one that's being typed.
fn cell_width_of(state: App) -> Size {
  var width = max(min_cell_width, tui.display_width(state.draft?.text else "") + 2)
  for row in state.book.season.results[state.grid] {
    for cell in row {
      if cell is some(:score(home, away)) and max(home, away) > 9 {
        width = max(width, notes.short_result(cell).size + 1)
      }
    }
  }

  width
}

pub fn handle_move(edit state: App, move: Move) {
  count = state.book.season.teams.size
  match move {
    :rows(rows) => state.move_cursor(rows, 0)
    :columns(columns) => state.move_cursor(0, columns)
    :to_start => state.move_cursor(0, -count)
    :to_end => state.move_cursor(0, count)
  }
}

pub fn handle_keys(edit state: App) {
  if ui.is_pressed(:tab, help: "standings") { state.pane = :standings }
  hint = if state.book.season.has_several_grids() { "next grid" } else { "" }
  if ui.is_pressed(:char('g'), help: hint) { state.show_next_grid() }
  if ui.is_pressed(:enter) { state.edit_score() }
  if ui.is_pressed(:char('f'), help: "forfeit") and state.check_cell() {
    state.dialog = :forfeit("")
  }

  if ui.is_pressed(:delete, help: "clear") or ui.is_pressed(:backspace) { state.record(none) }
}

// Describes the cursor's cell.
pub fn status(state: App) -> Text {
  (home, away, season) = (state.team, state.opponent, state.book.season)
  if home == away {
    return "{state.name_of(home)} doesn't play itself. The arrow keys move."
  }

  if season.is_played_opposite(state.grid, home, away) {
    played = notes.game(season, away, home, season.results[state.grid][away][home])
    return "This game is in the opposite cell: {played}"
  }

  described = notes.game(season, home, away, season.results[state.grid][home][away])
  if season.cell_refusal(state.grid, home, away) is :withdrawn {
    return "{described} (a team has withdrawn, so this doesn't count)"
  }

  if season.results[state.grid][home][away] is none {
    "{described}. Type the score, as in 2-1."
  } else {
    described
  }
}
