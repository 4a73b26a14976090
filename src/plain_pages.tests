// What the export and the screen should say about a league, worked out from the plain model. It has
// its own words for the tiebreakers, and calls nothing in notes, report or standings.
import ./league { League }
import ./model { Game, games_that_count, plain_standings, worth }
import ./rules { Tiebreaker }

pub data Line { team: Size, label: Text, points: Int }

// One run through the tiebreakers. Its teams are in the order of the table.
pub data Round { teams: List<Line>, note: Text }

// The table from top to bottom, in runs of teams that have the same points.
pub fn levels(season: League) -> List<List<Line>> {
  rows = plain_standings(season).sorted_by(((place, team, _)) => (place, sort_key(season, team)))
  lines = rows.map(((place, team, points)) => {
    mark = if rows.count(other => other.0 == place) > 1 { "=" } else { "" }
    Line { team, label: "{place}{mark}", points }
  })

  lines.chunks_by(line => line.points).map(level => copy level)
}

// A team's cells from P to GD, over its games against these opponents.
pub fn figures(season: League, team: Size, opponents: [Size]) -> Text {
  own = games_that_count(season).filter(game => game.team == team and opponents.has(game.opponent))
  (won, drawn) = (own.count(game => game.is_win), own.count(game => game.is_draw))
  (scored, conceded) = (own.sum(game => game.ours), own.sum(game => game.theirs))
  "{own.size} {won} {drawn} {own.size - won - drawn} {scored} {conceded} {signed(scored - conceded)}"
}

// A team's row of the standings, with one space between its cells.
pub fn row(season: League, line: Line) -> Text {
  everyone: List<Size> = List.filled_by(season.teams.size, id => Size(id))
  team = season.teams[line.team]
  star = if team.penalties.is_empty() { "" } else { " *" }
  "{line.label} {team.name}{star} {figures(season, line.team, everyone)} {line.points}"
}

// The rounds among teams that are level, with each restart after the round that led to it.
pub fn rounds(season: League, level: [Line], is_restart: Bool = false) -> List<Round> {
  if level.size < 2 { return [] }

  games = games_that_count(season)
  teams = level.map(line => line.team).sorted_by(team => sort_key(season, team))
  var note = in_words(teams.map(team => season.teams[team].name))
  if is_restart {
    note.add(" are still level, so the tiebreakers restart with just these teams.")
  } else {
    note.add(" are level on {level[0].points} point{if level[0].points == 1 { "" } else { "s" }}.")
  }

  var equal_on = List<Text>(), decider: Tiebreaker? = none
  for tiebreaker in season.rules.tiebreakers {
    if Set.of(teams.map(team => worth(games, tiebreaker, teams, team))).size > 1 {
      decider = tiebreaker
      break
    }

    equal_on.push("{title(tiebreaker)} ({figure(games, tiebreaker, teams, teams[0])} each)")
  }

  if not equal_on.is_empty() { note.add(" They are equal on {in_words(equal_on)}.") }
  tiebreaker = decider else {
    place = level[0].label.trim_suffix("=")
    ending = match place {
      "1" => "st"
      "2" => "nd"
      "3" => "rd"
      else => "th"
    }

    return [
      Round {
        teams: copy level,
        note: "{note} Nothing separates them, so they share {place}{ending} place.",
      },
    ]
  }

  best_first = teams.sorted_by(team => -worth(games, tiebreaker, teams, team))
  shown =
    best_first.map(team => "{season.teams[team].name} {figure(games, tiebreaker, teams, team)}")
  var found: List<Round> = [
    Round {
      teams: copy level,
      note: "{note} Separated by {title(tiebreaker)}: {shown.join(", ")}.",
    },
  ]
  for still_level in level.chunks_by(line => worth(games, tiebreaker, teams, line.team)) {
    found.append(rounds(season, still_level, is_restart: true))
  }

  found
}

fn figure(games: [Game], tiebreaker: Tiebreaker, level: [Size], team: Size) -> Text {
  amount = worth(games, tiebreaker, level, team)
  if tiebreaker is :head_to_head_difference | :goal_difference {
    signed(amount)
  } else {
    "{amount.abs()}"
  }
}

table title(tiebreaker: Tiebreaker) -> Str {
  :head_to_head_points     => "head-to-head points"
  :head_to_head_difference => "head-to-head goal difference"
  :head_to_head_goals      => "head-to-head goals scored"
  :head_to_head_away_goals => "head-to-head away goals"
  :goal_difference         => "overall goal difference"
  :goals_scored            => "overall goals scored"
  :fewest_conceded         => "fewest goals conceded"
  :away_goals              => "overall away goals"
  :most_wins               => "most wins"
  :fewest_forfeits         => "fewest forfeits"
}

fn signed(amount: Int) -> Text {
  if amount > 0 { "+{amount}" } else { "{amount}" }
}

fn sort_key(season: League, team: Size) -> Text { season.teams[team].name.lower_ascii() }

fn in_words(items: [Text]) -> Text {
  var words = ""
  for index, item in items {
    words.add(if index == 0 { "" } else if index == items.size - 1 { " and " } else { ", " })
    words.add(item)
  }

  words
}

// The text with one space between its words, however it was padded or wrapped.
pub fn squeezed(text: Str) -> Text { text.words().list().join(" ") }
