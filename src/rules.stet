// The choices that the secretary makes for the whole league.

// The spec gives no limit. This one is far above any sport's, and keeps totals from overflowing.
pub const max_count = 999_999

// A number of goals or points.
pub type Count = Int where 0 <= it <= max_count

// Something that can be added up over a team's games. `game_points` are the points for its wins and
// draws.
pub type Stat =
  | played
  | won
  | drawn
  | lost
  | scored
  | conceded
  | goal_difference
  | away_goals
  | forfeited
  | game_points

pub data Rules {
  win_points: Count = 3,
  draw_points: Count = 1,
  // A team whose opponent forfeits wins by this many goals to none.
  forfeit_goals: Count = 3,
}
