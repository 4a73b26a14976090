// Adds up a team's games against some opponents. With the whole league as the opponents that gives
// the standings, and with a few tied teams it gives their smaller table.
import ./league { League, Outcome, TeamId }
import ./rules { Count, Rules, Stat }

type Venue = home | away
type Verdict = won | drawn | lost

// One game, as one of its teams sees it.
data Side { venue: Venue, verdict: Verdict, scored: Count, conceded: Count }

fn side_of(outcome: Outcome, venue: Venue) -> Side {
  match outcome {
    :score(home, away) => {
      (scored, conceded) = if venue is :home { (home, away) } else { (away, home) }
      verdict: Verdict = if scored > conceded {
        :won
      } else if scored < conceded {
        :lost
      } else {
        :drawn
      }

      Side { venue, verdict, scored, conceded }
    }
  }
}

fn Side.amount(self, stat: Stat, scoring: Rules) -> Int {
  match stat {
    :played => 1
    :won => one_if(@verdict is :won)
    :drawn => one_if(@verdict is :drawn)
    :lost => one_if(@verdict is :lost)
    :scored => @scored
    :conceded => @conceded
    :goal_difference => @scored - @conceded
    :away_goals => if @venue is :away { @scored } else { 0 }
    :game_points => match @verdict {
      :won => scoring.win_points
      :drawn => scoring.draw_points
      :lost => 0
    }
  }
}

fn one_if(condition: Bool) -> Int {
  if condition { 1 } else { 0 }
}

fn cell_amount(cell: Outcome?, venue: Venue, stat: Stat, scoring: Rules) -> Int {
  if cell is some(outcome) { side_of(outcome, venue).amount(stat, scoring) } else { 0 }
}

// Adds up one stat over the team's home and away games against these opponents.
pub fn total(season: League, stat: Stat, team: TeamId, opponents: [TeamId]) -> Int {
  opponents.sum(other => {
    at_home = cell_amount(season.results[team][other], :home, stat, season.rules)
    at_home + cell_amount(season.results[other][team], :away, stat, season.rules)
  })
}
