// The standings as plain text, for a noticeboard or an e-mail.
import unicode/wrapping
import ./league { League }
import ./league_table
import ./notes
import ./standings
import ./totals

const page_width = 78
const note_indent = "       "

// As in "3 of 12 games played". A forfeit counts as played.
pub fn progress(season: League) -> Text {
  active = season.active_teams()
  played = season.results.sum(
    grid => active.sum(home => active.count(away => grid[home][away] is not none))
  )
  pairs = active.size * (active.size - 1) / 2
  "{played} of {pairs * season.meetings} games played"
}

pub fn text(season: League) -> Text {
  ranked = standings.of(season)
  names = season.teams.map(team => team.name)
  table_lines = league_table.of_league(season, ranked, names, place_heading: "Pos")

  var page = "{season.name}\n{progress(season)}\n\n{table_lines[0]}\n"
  for index, row in ranked.rows {
    page.add("{table_lines[index + 1]}\n")
    if ranked.tie_of(row.team) is some(tie) and index + 1 == tie.last_position() {
      for paragraph in notes.explain(season, tie) { page.add(wrapped(paragraph, note_indent)) }
    }
  }

  page.add("\n")
  for paragraph in footnotes(season) { page.add(wrapped(paragraph, "")) }
  page
}

fn footnotes(season: League) -> List<Text> {
  var lines = List<Text>()
  active = season.active_teams()
  for id, team in season.teams {
    if team.is_withdrawn {
      lines.push("{team.name} withdrew, and its results don't count.")
      continue
    }

    for penalty in team.penalties { lines.push("* {team.name}: {notes.penalty(penalty)}") }
    forfeits = totals.total(season, :forfeited, id, active)
    if forfeits > 0 {
      lines.push("{team.name} forfeited {forfeits.with_noun("game", "games")}.")
    }
  }

  scoring = season.rules
  lines.push(
    "Points: {scoring.win_points} for a win and {scoring.draw_points} for a draw. A forfeit is scored {scoring.forfeit_goals}-0."
  )
  titles: List<Text> = scoring.tiebreakers.map(tiebreaker => "{tiebreaker.title}")
  lines.push("Tiebreakers, in order: {if titles.is_empty() { "none" } else { titles.join(", ") }}.")
  if season.meetings != 2 {
    times = if season.meetings == 1 { "once" } else { "{season.meetings} times" }
    lines.push("Each pair of teams meets {times}.")
  }

  lines
}

fn wrapped(paragraph: Str, indent: Str) -> Text {
  lines =
    wrapping.at_spaces(paragraph, F64(page_width - indent.size), word => F64(word.char_count()))
  lines.map(line => "{indent}{line}\n").join("")
}
