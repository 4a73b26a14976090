// The choices that the secretary makes for the whole league.

// The spec gives no limit. This one is far above any sport's, and keeps totals from overflowing.
pub const max_count = 999_999

// A number of goals or points.
pub type Count = Int where 0 <= it <= max_count

pub const max_meetings = 6

// How many times each pair of teams plays.
pub type Meetings = Int where 1 <= it <= max_meetings

// Something that can be added up over a team's games. `game_points` are the points for its wins and
// draws.
pub type Stat =
  | played
  | won
  | drawn
  | lost
  | scored
  | conceded
  | goal_difference
  | away_goals
  | forfeited
  | game_points

// A head-to-head tiebreaker counts only the games among the teams that are still level.
pub table Tiebreaker      | title: Str                     | stat: Stat       | is_head_to_head: Bool | prefers_fewer: Bool {
  head_to_head_points     | "head-to-head points"          | :game_points     | true                  | false
  head_to_head_difference | "head-to-head goal difference" | :goal_difference | true                  | false
  head_to_head_goals      | "head-to-head goals scored"    | :scored          | true                  | false
  head_to_head_away_goals | "head-to-head away goals"      | :away_goals      | true                  | false
  goal_difference         | "overall goal difference"      | :goal_difference | false                 | false
  goals_scored            | "overall goals scored"         | :scored          | false                 | false
  fewest_conceded         | "fewest goals conceded"        | :conceded        | false                 | true
  away_goals              | "overall away goals"           | :away_goals      | false                 | false
  most_wins               | "most wins"                    | :won             | false                 | false
  fewest_forfeits         | "fewest forfeits"              | :forfeited       | false                 | true
}

// Negates a figure if need be, so that more is always better.
pub fn Tiebreaker.merit(self, figure: Int) -> Int {
  if @prefers_fewer { -figure } else { figure }
}

pub data Rules {
  win_points: Count = 3,
  draw_points: Count = 1,
  // A team whose opponent forfeits wins by this many goals to none.
  forfeit_goals: Count = 3,
  // The ones in use, in the order that they're tried.
  tiebreakers: List<Tiebreaker> = [
    :head_to_head_points,
    :head_to_head_difference,
    :head_to_head_goals,
    :goal_difference,
    :goals_scored,
  ],
}

// Drops a tiebreaker that's in use, or else adds it after the others.
pub fn Rules.toggle(edit self, tiebreaker: Tiebreaker) {
  if @tiebreakers.has(tiebreaker) {
    @tiebreakers.retain(other => other != tiebreaker)
  } else {
    @tiebreakers.push(tiebreaker)
  }
}
