// The standings as plain text, for a noticeboard or an e-mail.
import unicode
import unicode/wrapping
import ./league { League, TeamId }
import ./notes
import ./rules { Stat }
import ./standings { Row, Standings }
import ./totals

const page_width = 78
const note_indent = "       "

pub data Column { heading: Text, stat: Stat }

// The figures that a league table shows between a team's name and its points.
pub const columns: List<Column> = [
  Column { heading: "P", stat: :played },
  Column { heading: "W", stat: :won },
  Column { heading: "D", stat: :drawn },
  Column { heading: "L", stat: :lost },
  Column { heading: "F", stat: :scored },
  Column { heading: "A", stat: :conceded },
  Column { heading: "GD", stat: :goal_difference },
]

pub fn headings(first: Str, shown: [Column]) -> List<Text> {
  labels: List<Text> = [first, "Team"]
  labels + shown.map(column => column.heading) + ["Pts"]
}

// The cells under these columns, for a team's games against these opponents.
pub fn figures(season: League, shown: [Column], team: TeamId, opponents: [TeamId]) -> List<Text> {
  shown.map(
    column => notes.written(column.stat, totals.total(season, column.stat, team, opponents))
  )
}

// Lines up a table whose first two columns are labels, and whose others are figures.
pub fn aligned(rows: [List<Text>]) -> List<Text> {
  var alignments: List<unicode.Align> = [:left, :left]
  alignments.grow_to(rows[0].size, :right)
  unicode.format_table(rows, alignments).lines().map(line => Text(line))
}

// A shared place is written as in "2=".
pub fn place_label(ranked: Standings, row: Row) -> Text {
  if ranked.is_shared(row.place) { "{row.place}=" } else { "{row.place}" }
}

// A team that has a penalty is marked with a star.
pub fn starred(season: League, team: TeamId, name: Str) -> Text {
  if season.teams[team].penalties.is_empty() { name } else { "{name} *" }
}

// As in "3 of 12 games played". A forfeit counts as played.
pub fn progress(season: League) -> Text {
  active = season.active_teams()
  played = season.results.sum(
    grid => active.sum(home => active.count(away => grid[home][away] is not none))
  )
  pairs = active.size * (active.size - 1) / 2
  "{played} of {pairs * season.meetings} games played"
}

pub fn text(season: League) -> Text {
  ranked = standings.of(season)
  table_lines = table_of(season, ranked).map(line => "{line}\n")

  var page = "{season.name}\n{progress(season)}\n\n{table_lines[0]}"
  for index, row in ranked.rows {
    page.add(table_lines[index + 1])
    if ranked.tie_of(row.team) is some(tie) and index + 1 == tie.last_position() {
      for paragraph in notes.explain(season, tie) { page.add(wrapped(paragraph, note_indent)) }
    }
  }

  page.add("\n")
  for paragraph in footnotes(season) { page.add(wrapped(paragraph, "")) }
  page
}

fn table_of(season: League, ranked: Standings) -> List<Text> {
  active = season.active_teams()
  var rows: List<List<Text>> = [headings("Pos", columns)]
  for row in ranked.rows {
    labels: List<Text> = [
      place_label(ranked, row),
      starred(season, row.team, season.teams[row.team].name),
    ]
    rows.push(labels + figures(season, columns, row.team, active) + ["{row.points}"])
  }

  aligned(rows)
}

fn footnotes(season: League) -> List<Text> {
  var lines = List<Text>()
  active = season.active_teams()
  for id, team in season.teams {
    if team.is_withdrawn {
      lines.push("{team.name} withdrew, and its results don't count.")
      continue
    }

    for penalty in team.penalties { lines.push("* {team.name}: {notes.penalty(penalty)}") }
    forfeits = totals.total(season, :forfeited, id, active)
    if forfeits > 0 {
      lines.push("{team.name} forfeited {forfeits.with_noun("game", "games")}.")
    }
  }

  scoring = season.rules
  lines.push(
    "Points: {scoring.win_points} for a win and {scoring.draw_points} for a draw. A forfeit is scored {scoring.forfeit_goals}-0."
  )
  titles: List<Text> = scoring.tiebreakers.map(tiebreaker => "{tiebreaker.title}")
  lines.push("Tiebreakers, in order: {if titles.is_empty() { "none" } else { titles.join(", ") }}.")
  if season.meetings != 2 {
    times = if season.meetings == 1 { "once" } else { "{season.meetings} times" }
    lines.push("Each pair of teams meets {times}.")
  }

  lines
}

fn wrapped(paragraph: Str, indent: Str) -> Text {
  lines =
    wrapping.at_spaces(paragraph, F64(page_width - indent.size), word => F64(word.char_count()))
  lines.map(line => "{indent}{line}\n").join("")
}
