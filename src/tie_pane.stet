// One tie in full: for each round, the table of games among just its teams, and what decided.
import unicode
import extra/term_ui as ui
import extra/tui { Style }
import ./app { App, TiePage }
import ./layout
import ./league { GridId, League, TeamId }
import ./league_table
import ./notes
import ./report
import ./standings { Round, Standings, Tie }
import ./totals

const opponent_width = 5
const column_gap = 2

// The columns that the panel's borders, its padding and the scroll bar take.
const frame_width = 5

pub const status = "Each row has a team's totals against just these teams, and then its home games."

// Each has a row of headings, and then the teams' rows. The games scroll sideways by whole
// columns, so that no score loses its first digits, and the totals stay where they are.
data SmallTable { totals: List<Text>, games: List<List<Text>> }

pub fn show(edit state: App, page: TiePage, screen_width: Size) {
  tie = state.book.ranked.ties.get(page.index)
    else panic("the league can't change while a tie is open")
  title = "Tie for {notes.ordinal(tie.place)} place, on {tie.points.with_noun("point", "points")}"

  // A round is one item of the list, so that only those near the screen are worked out.
  var furthest = 0
  width = screen_width - frame_width
  ui.component(title, () => ui.panel(title, width: :fill, height: :fill, padding: (1, 0), () => {
    ui.scroll_list(
      "tie",
      tie.rounds.size,
      index => furthest = max(furthest, draw_round(state, tie, index, page.first_column, width)),
    )
  }))

  has_more = page.first_column < furthest
  hint = if state.draft is none { "more games" } else { "" }
  if has_more and ui.is_pressed(:right, help: hint) {
    state.tie_page = TiePage { ..page, first_column: page.first_column + 1 }
  }

  if ui.is_pressed(:left) {
    state.tie_page = TiePage { ..page, first_column: max(min(page.first_column, furthest) - 1, 0) }
  }
}

// Returns how many columns the round's games can scroll by.
fn draw_round(state: App, tie: Tie, index: Size, first_column: Size, width: Int) -> Size {
  round = tie.rounds[index]
  if index == 0 {
    ui.label("Games among these {round.teams.size} teams", style: layout.accent)
  } else {
    ui.label("")
    ui.label("Restart: games among the {round.teams.size} still level", style: layout.accent)
  }

  small = small_table(state.book.season, state.book.ranked, round)
  furthest = columns_to_scroll(small.games, width - tui.display_width(small.totals[0]))
  first = min(first_column, furthest)
  grid = unicode.format_table(
    small.games.map(cells => copy cells[first..]),
    List.filled(round.teams.size - first, unicode.Align.right),
  )
  for y, games in grid.lines() {
    ui.label("{small.totals[y]}{games}", style: Style { bold: y == 0 })
  }

  ui.label("")
  ui.text(notes.explain_round(state.book.season, tie, index))
  furthest
}

// How many columns have to be left out for the rest to fit the room. The last one always stays.
fn columns_to_scroll(games: [List<Text>], room: Int) -> Size {
  count = games[0].size
  var needed = -column_gap
  for column in reverse 0..count {
    var widest = 0
    for cells in games { widest = max(widest, tui.display_width(cells[column])) }
    needed += column_gap + widest
    if needed > room { return min(column + 1, count - 1) }
  }

  0
}

// The round's totals and the grid of its games, in the order that the teams finally stand in.
fn small_table(season: League, ranked: Standings, round: Round) -> SmallTable {
  placed = ranked.rows.filter(row => round.teams.has(row.team))
  teams = placed.map(row => row.team)
  names = layout.short_names(season, layout.max_name_width)
  lines = league_table.of_tie(season, ranked, placed, names)

  var small = SmallTable { totals: [], games: [] }
  small.add(
    lines[0],
    teams.map(team => layout.abbreviated(season.teams[team].name, opponent_width)),
  )
  for index, team in teams {
    if not season.has_several_grids() {
      small.add(lines[index + 1], home_games(season, 0, team, teams))
      continue
    }

    // Each grid gets a row under the team's totals, so the table is no wider than with one.
    small.add(lines[index + 1], List<Text>.filled(teams.size, ""))
    for grid in 0..season.results.size {
      label = "at home in grid {grid + 1}".pad_start(tui.display_width(lines[0]))
      small.add(label, home_games(season, grid, team, teams))
    }
  }

  small
}

fn SmallTable.add(edit self, totals_line: Str, take games: List<Text>) {
  @totals.push("{totals_line} │ ")
  @games.push(games)
}

fn home_games(season: League, grid: GridId, team: TeamId, opponents: [TeamId]) -> List<Text> {
  opponents.map(away => notes.cell(season, grid, team, away))
}

pub fn handle_keys(edit state: App) {
  // With one tie, t is still a command, or it would begin text.
  has_others = state.book.ranked.ties.size > 1
  if ui.is_pressed(:char('t'), help: if has_others { "next tie" } else { "" }) and has_others {
    state.open_next_tie()
  }

  if ui.is_pressed(:escape, help: "back") or ui.is_pressed(:enter) { state.close_tie() }
}
