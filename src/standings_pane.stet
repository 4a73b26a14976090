// The standings, beside the grid. A bracket in the margin joins teams that have the same points.
import extra/term_ui as ui
import extra/tui { Frame, Style }
import ./app { App }
import ./layout
import ./league { TeamId }
import ./league_table
import ./moves { Move }
import ./notes
import ./report

// On a narrower screen the table leaves out some columns, until it has the focus.
const wide_screen = 120
const margin = 2
const borders = 2

pub fn show(state: App, screen_width: Size) {
  is_focused = state.pane is :standings
  is_full = is_focused or screen_width >= wide_screen
  name_width = min(screen_width / if is_focused { 4 } else { 6 }, layout.max_name_width)
  lines = table_lines(state, is_full, name_width)
  widest = lines.map(line => tui.display_width(line)).max() else panic("the headings are a line")
  width = min(margin + widest + 1 + borders, screen_width)
  ui.panel(
    "Standings",
    width: :fixed(width),
    height: :fill,
    border_style: layout.border(is_focused),
    () => { ui.canvas((edit frame) => draw(edit frame, state, lines)) },
  )
}

// The teams from top to bottom. Withdrawn ones come last, so that they can still be selected.
fn listed_teams(state: App) -> List<TeamId> {
  var teams = state.book.ranked.rows.map(row => row.team)
  for id, team in state.book.season.teams {
    if team.is_withdrawn { teams.push(id) }
  }

  teams
}

fn selected_position(state: App) -> Size {
  listed_teams(state).find(state.team) else panic("every team is ranked or withdrawn")
}

// Returns the headings, and then a line for each of `listed_teams`.
fn table_lines(state: App, is_full: Bool, name_width: Size) -> List<Text> {
  season = state.book.season
  names = layout.short_names(season, name_width)
  columns =
    league_table.columns.filter(column => is_full or column.stat is :played | :goal_difference)

  var lines = league_table.of_league(season, state.book.ranked, names, columns)
  for id, team in season.teams {
    if team.is_withdrawn { lines.push("{names[id]} (withdrawn)") }
  }

  lines
}

fn draw(edit frame: Frame, state: App, lines: [Text]) {
  layout.put(edit frame, margin, 0, lines[0], layout.heading)
  if not state.has_teams() { return }

  teams = listed_teams(state)
  top = layout.first_shown(teams.size, frame.rows - 1, selected_position(state))
  bottom = min(top + frame.rows - 1, teams.size)
  for position in top..bottom {
    y = 1 + position - top
    frame.put(0, y, bracket(state, teams[position], position), Style { color: :yellow })
    layout.put(edit frame, margin, y, lines[1 + position], row_style(state, teams[position]))
  }

  if top > 0 { frame.put(frame.columns - 1, 1, "▴", layout.accent) }
  if bottom < teams.size {
    frame.put(frame.columns - 1, frame.rows - 1, "▾", layout.accent)
  }
}

fn bracket(state: App, team: TeamId, position: Size) -> Text {
  tie = state.book.ranked.tie_of(team) else return ""
  if position + 1 == tie.place {
    "╭"
  } else if position + 1 == tie.last_position() {
    "╰"
  } else {
    "│"
  }
}

// While the grid has the focus, the two teams of the cursor's game stand out.
fn row_style(state: App, team: TeamId) -> Style {
  if state.pane is :standings and team == state.team { return Style { reverse: true } }
  if state.pane is :grid and (team == state.team or team == state.opponent) { return layout.accent }
  Style { dim: state.book.season.teams[team].is_withdrawn }
}

pub fn handle_move(edit state: App, move: Move) {
  teams = listed_teams(state)
  last = teams.size - 1
  state.team = match move {
    :rows(rows) => teams[(selected_position(state) + rows).clamp(0, last)]
    :columns(_) => state.team
    :to_start => teams[0]
    :to_end => teams[last]
  }
}

pub fn handle_keys(edit state: App) {
  if ui.is_pressed(:enter, help: "open tie") { state.open_tie() }
  if ui.is_pressed(:tab, help: "grid") or ui.is_pressed(:escape) { state.pane = :grid }
}

// Describes the selected team.
pub fn status(state: App) -> Text {
  name = state.name_of(state.team)
  row = state.book.ranked.rows.first_where(row => row.team == state.team)
    else return "{name} has withdrawn."

  joint = if state.book.ranked.is_shared(row.place) { "joint " } else { "" }
  standing =
    "{name} is {joint}{notes.ordinal(row.place)}, with {row.points.with_noun("point", "points")}."
  tie = state.book.ranked.tie_of(state.team) else return standing
  "{standing} Enter opens the tie of {tie.teams.size} teams."
}
