// Lays out a league table, for the export, the standings on the screen and the page of a tie.
import unicode
import ./league { League, TeamId }
import ./notes
import ./rules { Stat }
import ./standings { Row, Standings }
import ./totals

pub data Column { heading: Text, stat: Stat }

// The figures that a league table shows between a team's name and its points.
pub const columns: List<Column> = [
  Column { heading: "P", stat: :played },
  Column { heading: "W", stat: :won },
  Column { heading: "D", stat: :drawn },
  Column { heading: "L", stat: :lost },
  Column { heading: "F", stat: :scored },
  Column { heading: "A", stat: :conceded },
  Column { heading: "GD", stat: :goal_difference },
]

// The headings, and then a line for each row of the standings. `names` has each team's by its id,
// and those with a penalty get a star.
pub fn of_league(
  season: League,
  ranked: Standings,
  names: [Text],
  shown: [Column] = columns,
  place_heading: Str = "#",
) -> List<Text> {
  starred: List<Text> = List.filled_by(names.size, team => {
    if season.teams[team].penalties.is_empty() { names[team] } else { "{names[team]} *" }
  })

  lines(season, ranked, ranked.rows, starred, shown, place_heading)
}

// The same for the games among just these teams, in this order. Penalties don't count here.
pub fn of_tie(season: League, ranked: Standings, placed: [Row], names: [Text]) -> List<Text> {
  teams = placed.map(row => row.team)
  rows =
    placed.map(row => Row { ..row, points: totals.total(season, :game_points, row.team, teams) })
  lines(season, ranked, rows, names, columns, "#")
}

// A table's figures are for the games among the teams that it lists.
fn lines(
  season: League,
  ranked: Standings,
  rows: [Row],
  names: [Text],
  shown: [Column],
  place_heading: Str,
) -> List<Text> {
  // A large grid is quicker to add up in its own order.
  teams = rows.map(row => row.team).sorted()
  headings: List<Text> = [place_heading, "Team"]
  var cells: List<List<Text>> = [headings + shown.map(column => column.heading) + ["Pts"]]
  for row in rows {
    labels: List<Text> = [place_label(ranked, row.place), names[row.team]]
    figures = shown.map(column => figure(season, column.stat, row.team, teams))
    cells.push(labels + figures + ["{row.points}"])
  }

  var alignments: List<unicode.Align> = [:left, :left]
  alignments.grow_to(cells[0].size, :right)
  unicode.format_table(cells, alignments).lines().map(line => Text(line))
}

// A shared place is written as in "2=".
fn place_label(ranked: Standings, place: Int) -> Text {
  if ranked.is_shared(place) { "{place}=" } else { "{place}" }
}

fn figure(season: League, stat: Stat, team: TeamId, opponents: [TeamId]) -> Text {
  notes.written(stat, totals.total(season, stat, team, opponents))
}
