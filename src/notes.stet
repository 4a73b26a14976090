// Puts ties, games, penalties and refusals into words. The screen and the export use the same
// sentences.
import ./league { Fixture, GridId, League, Outcome, Penalty, Refusal, TeamId }
import ./rules { Stat, Tiebreaker }
import ./standings { Round, Tie }

// Returns a paragraph for each of the tie's rounds.
pub fn explain(season: League, tie: Tie) -> List<Text> {
  List.filled_by(tie.rounds.size, index => explain_round(season, tie, index))
}

pub fn explain_round(season: League, tie: Tie, index: Size) -> Text {
  round = tie.rounds[index]
  teams = listed(round.teams.map(team => season.teams[team].name))
  opening = if index == 0 {
    "{teams} are level on {tie.points.with_noun("point", "points")}."
  } else {
    "{teams} are still level, so the tiebreakers restart with just these teams."
  }

  "{opening}{passed_over(season, round)} {verdict(season, round)}"
}

// The tiebreakers that were tried first, and found the teams equal.
fn passed_over(season: League, round: Round) -> Text {
  var phrases = List<Text>()
  for tiebreaker in season.rules.tiebreakers {
    if round.decider == tiebreaker { break }
    figure = standings.figure(season, tiebreaker, round.teams, round.teams[0])
    phrases.push("{tiebreaker.title} ({written(tiebreaker.stat, figure)} each)")
  }

  if phrases.is_empty() { "" } else { " They are equal on {listed(phrases)}." }
}

fn verdict(season: League, round: Round) -> Text {
  if round.decider is some(tiebreaker) {
    "Separated by {tiebreaker.title}: {figures(season, tiebreaker, round.teams)}."
  } else {
    "Nothing separates them, so they share {ordinal(round.place)} place."
  }
}

// Lists each team's figure, with the best first.
fn figures(season: League, tiebreaker: Tiebreaker, group: [TeamId]) -> Text {
  var pairs = group.map(team => (team, standings.figure(season, tiebreaker, group, team)))
  pairs.sort_by(((_, figure)) => -tiebreaker.merit(figure))
  pairs
    .map(((team, figure)) => "{season.teams[team].name} {written(tiebreaker.stat, figure)}")
    .join(", ")
}

pub fn game(season: League, home: TeamId, away: TeamId, recorded: Outcome?) -> Text {
  (hosts, visitors) = (season.teams[home].name, season.teams[away].name)
  outcome = recorded else return "{hosts} v {visitors}: no result"
  match outcome {
    :score(home_goals, away_goals) => "{hosts} {home_goals}-{away_goals} {visitors}"
    :home_forfeit => "{hosts} v {visitors}: {hosts} forfeited"
    :away_forfeit => "{hosts} v {visitors}: {visitors} forfeited"
    :double_forfeit => "{hosts} v {visitors}: both forfeited"
  }
}

// A cell as the grid and a tie's table show it.
pub fn cell(season: League, grid: GridId, home: TeamId, away: TeamId) -> Text {
  if home == away { return "░░░" }
  if season.is_played_opposite(grid, home, away) { return "×" }
  short_result(season.results[grid][home][away])
}

// F is for the team that forfeited, and W for the winner.
pub fn short_result(recorded: Outcome?) -> Text {
  outcome = recorded else return "·"
  match outcome {
    :score(home_goals, away_goals) => "{home_goals}-{away_goals}"
    :home_forfeit => "F-W"
    :away_forfeit => "W-F"
    :double_forfeit => "F-F"
  }
}

pub fn penalty(taken: Penalty) -> Text {
  deducted = "{taken.points.with_noun("point", "points")} deducted"
  if taken.reason.is_empty() { deducted } else { "{deducted} ({taken.reason})" }
}

// Says why a change to this league was refused.
pub fn refusal(season: League, why: Refusal) -> Text {
  match why {
    :blank_name => "A name can't be blank."
    :unprintable => "That text has a character that can't be printed."
    :name_taken => "Another team has that name."
    :plays_itself => "A team doesn't play itself."
    :withdrawn => "A withdrawn team's results and penalties are locked until it's reinstated."
    :has_history => "That team has results or penalties. Withdraw it instead."
    :empty_penalty => "A penalty takes off at least one point."
    :played_opposite(at) => {
      played = game(season, at.home, at.away, season.results[at.grid][at.home][at.away])
      "Locked by {played}, since a pair has one game in this grid."
    }
    :grid_in_use(at) => "{pair(season, at)} have a result in grid {at.grid + 1}, which would go."
    :met_twice(at) =>
      "{pair(season, at)} have two results in grid {at.grid + 1}, which would hold only one."
  }
}

fn pair(season: League, at: Fixture) -> Text {
  "{season.teams[at.home].name} and {season.teams[at.away].name}"
}

// A goal difference is written with its sign.
pub fn written(stat: Stat, figure: Int) -> Text {
  if stat is :goal_difference and figure > 0 { "+{figure}" } else { "{figure}" }
}

// Joins items as in "A, B and C".
pub fn listed(items: [Text]) -> Text {
  if items.size < 2 { return items.join("") }
  "{items[..items.size - 1].join(", ")} and {items[items.size - 1]}"
}

pub fn ordinal(place: Int) -> Text {
  if 11 <= place % 100 <= 13 { return "{place}th" }
  match place % 10 {
    1 => "{place}st"
    2 => "{place}nd"
    3 => "{place}rd"
    else => "{place}th"
  }
}
