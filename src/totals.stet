// Adds up a team's games against some opponents. With the whole league as the opponents that gives
// the standings, and with a few tied teams it gives their smaller table.
import ./league { League, Outcome, TeamId }
import ./rulebook
import ./rules { Count, Rules, Stat }

type Venue = home | away
type Verdict = won | drawn | lost | forfeited

// One game, as one of its teams sees it.
data Side { venue: Venue, verdict: Verdict, scored: Count = 0, conceded: Count = 0 }

fn side_of(outcome: Outcome, venue: Venue, forfeit_goals: Count) -> Side {
  match (outcome, venue) {
    (:score(home, away), :home) => played_side(venue, home, away)
    (:score(home, away), :away) => played_side(venue, away, home)
    (:home_forfeit, :away) | (:away_forfeit, :home) => Side {
      venue,
      verdict: :won,
      scored: forfeit_goals,
    }
    (:home_forfeit, :home) | (:away_forfeit, :away) => Side {
      venue,
      verdict: :forfeited,
      conceded: forfeit_goals,
    }
    (:double_forfeit, _) => Side { venue, verdict: :forfeited }
  }
}

fn played_side(venue: Venue, scored: Count, conceded: Count) -> Side {
  if scored == conceded { return Side { venue, verdict: :drawn, scored, conceded } }
  Side { venue, verdict: if scored > conceded { :won } else { :lost }, scored, conceded }
}

fn Side.amount(self, stat: Stat, scoring: Rules) -> Int {
  match stat {
    :played => 1
    :won => one_if(@verdict is :won)
    :drawn => one_if(@verdict is :drawn)
    :lost => one_if(@verdict is :lost | :forfeited)
    :scored => @scored
    :conceded => @conceded
    :goal_difference => @scored - @conceded
    :away_goals => if @venue is :away { @scored } else { 0 }
    :forfeited => one_if(@verdict is :forfeited)
    :game_points => match @verdict {
      :won => scoring.win_points
      :drawn => scoring.draw_points
      :lost | :forfeited => 0
    }
  }
}

fn one_if(condition: Bool) -> Int {
  if condition { 1 } else { 0 }
}

fn cell_amount(cell: Outcome?, venue: Venue, stat: Stat, scoring: Rules) -> Int {
  claim result == rulebook.game_stat(scoring, stat, cell, venue is :home)

  outcome = cell else return 0
  side_of(outcome, venue, scoring.forfeit_goals).amount(stat, scoring)
}

// Adds up one stat over the team's home and away games against these opponents, in every grid.
pub fn total(season: League, stat: Stat, team: TeamId, opponents: [TeamId]) -> Int {
  require team < season.teams.size, opponents.all(other => other < season.teams.size)
  claim result == rulebook.total(season, stat, team, opponents)

  proof rulebook.a_grid_at_a_time(season, stat, team, opponents)
  season.results.sum(grid => opponents.sum(other => {
    at_home = cell_amount(grid[team][other], :home, stat, season.rules)
    at_home + cell_amount(grid[other][team], :away, stat, season.rules)
  }))
}

pub fn penalty_points(season: League, team: TeamId) -> Int {
  season.teams[team].penalties.sum(penalty => penalty.points)
}

// A team's points in the standings.
pub fn points(season: League, team: TeamId) -> Int {
  claim result == rulebook.points(season, team)

  total(season, :game_points, team, season.active_teams()) - penalty_points(season, team)
}
