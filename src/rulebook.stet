// The competition's rules, as terms for claims. None of this is built into the program, and it
// shares nothing with the code that it checks but the league's own record.
import ./league { League, Outcome, TeamId }
import ./rules { Rules, Stat }

spec fn gave_up(outcome: Outcome, is_home: Bool) -> Bool {
  outcome is :double_forfeit
    or if is_home { outcome is :home_forfeit } else { outcome is :away_forfeit }
}

spec fn goals(scoring: Rules, outcome: Outcome, is_home: Bool) -> Int {
  if outcome is :score(home, away) {
    return if is_home { home } else { away }
  }

  if gave_up(outcome, is_home) { 0 } else { scoring.forfeit_goals }
}

// What one game adds to a stat of its home team, or of its away team.
pub spec fn game_stat(scoring: Rules, stat: Stat, cell: Outcome?, is_home: Bool) -> Int {
  outcome = cell else return 0
  (ours, theirs) = (goals(scoring, outcome, is_home), goals(scoring, outcome, not is_home))
  is_win = not gave_up(outcome, is_home) and (gave_up(outcome, not is_home) or ours > theirs)
  is_draw = outcome is :score(_, _) and ours == theirs
  match stat {
    :played => 1
    :won => if is_win { 1 } else { 0 }
    :drawn => if is_draw { 1 } else { 0 }
    :lost => if is_win or is_draw { 0 } else { 1 }
    :scored => ours
    :conceded => theirs
    :goal_difference => ours - theirs
    :away_goals => if is_home { 0 } else { ours }
    :forfeited => if gave_up(outcome, is_home) { 1 } else { 0 }
    :game_points => if is_win {
      scoring.win_points
    } else if is_draw {
      scoring.draw_points
    } else {
      0
    }
  }
}

spec fn result_of(season: League, home: TeamId, away: TeamId) -> Outcome? {
  if home < season.results.size and away < season.results[home].size {
    season.results[home][away]
  } else {
    none
  }
}

// A stat over the two games between a team and one opponent.
pub spec fn against(season: League, stat: Stat, team: TeamId, other: TeamId) -> Int {
  at_home = game_stat(season.rules, stat, result_of(season, team, other), true)
  at_home + game_stat(season.rules, stat, result_of(season, other, team), false)
}

pub spec fn total(season: League, stat: Stat, team: TeamId, opponents: [TeamId]) -> Int {
  opponents.sum(other => against(season, stat, team, other))
}

// The teams that haven't withdrawn, among the first `count`.
pub spec fn playing_among(season: League, count: Size) -> [TeamId] {
  if count == 0 or count > season.teams.size { return [] }
  earlier = playing_among(season, count - 1)
  if season.teams[count - 1].is_withdrawn { earlier } else { earlier + [TeamId(count - 1)] }
}

pub spec fn playing(season: League) -> [TeamId] { playing_among(season, season.teams.size) }

pub spec fn points(season: League, team: TeamId) -> Int {
  deducted = if team < season.teams.size {
    season.teams[team].penalties.sum(penalty => penalty.points)
  } else {
    0
  }

  total(season, :game_points, team, playing(season)) - deducted
}
