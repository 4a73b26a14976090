// One tie in full: for each round, the table of games among just its teams, and what decided.
import unicode
import extra/term_ui as ui
import extra/tui { Style }
import ./app { App }
import ./grid_pane
import ./layout
import ./league { League }
import ./notes
import ./report
import ./standings { Round, Standings, Tie }
import ./totals

const opponent_width = 5
const sideways_step = 10

// The columns that the panel's borders, its padding and the scroll bar take.
const frame_width = 5

// The games scroll sideways, and the totals stay where they are.
data TableLine { totals: Text, games: Text }

pub fn show(edit state: App, screen_width: Size) {
  tie = state.book.ranked.tie_of(state.team)
    else panic("the league can't change while a tie is open")
  title = "Tie for {notes.ordinal(tie.place)} place, on {tie.points.with_noun("point", "points")}"

  // A round is one item of the list, so that only those near the screen are worked out.
  var widest = 0
  ui.component(title, () => ui.panel(title, width: :fill, height: :fill, padding: (1, 0), () => {
    ui.scroll_list(
      "tie",
      tie.rounds.size,
      index => widest = max(widest, draw_round(state, tie, index)),
    )
  }))

  has_more = widest > state.tie_column + screen_width - frame_width
  if has_more and ui.is_pressed(:right, help: "more games") { state.tie_column += sideways_step }
  if ui.is_pressed(:left) { state.tie_column = max(state.tie_column - sideways_step, 0) }
}

// Returns the width of the round's table.
fn draw_round(state: App, tie: Tie, index: Size) -> Int {
  round = tie.rounds[index]
  if index == 0 {
    ui.label("Games among these {round.teams.size} teams", style: layout.accent)
  } else {
    ui.label("")
    ui.label("Restart: games among the {round.teams.size} still level", style: layout.accent)
  }

  lines = small_table(state.book.season, state.book.ranked, round)
  for position, line in lines {
    ui.row(style: Style { bold: position == 0 }, () => {
      ui.label(line.totals, width: :fixed(tui.display_width(line.totals)))
      ui.label(line.games, width: :fill, first_column: state.tie_column)
    })
  }

  ui.label("")
  ui.text(notes.explain_round(state.book.season, tie, index))
  tui.display_width(lines[0].totals) + tui.display_width(lines[0].games)
}

// The round's totals and the grid of its games, in the order that the teams finally stand in.
fn small_table(season: League, ranked: Standings, round: Round) -> List<TableLine> {
  placed = ranked.rows.filter(row => round.teams.has(row.team))
  teams = placed.map(row => row.team)

  var figures: List<List<Text>> = [report.headings("#", report.columns)]
  var games: List<List<Text>> = [
    teams.map(team => layout.abbreviated(season.teams[team].name, opponent_width)),
  ]
  for row in placed {
    name = tui.truncate(season.teams[row.team].name, layout.max_name_width)
    labels: List<Text> = [report.place_label(ranked, row), name]
    points = totals.total(season, :game_points, row.team, teams)
    figures.push(labels + report.figures(season, report.columns, row.team, teams) + ["{points}"])
    games.push(teams.map(away => grid_pane.cell_text(season, row.team, away)))
  }

  left = report.aligned(figures)
  grid = unicode.format_table(games, List.filled(teams.size, unicode.Align.right))
  right = grid.lines()
  List.filled_by(left.size, y => TableLine { totals: "{left[y]} │ ", games: right[y] })
}

pub fn handle_keys(edit state: App) {
  if state.book.ranked.ties.size > 1 and ui.is_pressed(:char('t'), help: "next tie") {
    state.open_next_tie()
  }

  if ui.is_pressed(:escape, help: "back") or ui.is_pressed(:enter) { state.pane = :standings }
}
