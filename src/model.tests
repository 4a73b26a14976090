// A slow, plain league table, written from the spec's words. It calls nothing that it checks, and
// it compares teams in pairs where the program splits them into groups.
import ./league { League, Outcome }
import ./rules { Meetings, Tiebreaker }
import ./samples { random_league, some_meetings }
import ./standings

// A game appears twice, once for each team.
pub data Game {
  team: Size,
  opponent: Size,
  is_away: Bool,
  ours: Int,
  theirs: Int,
  is_win: Bool,
  is_draw: Bool,
  points: Int,
  is_forfeit: Bool,
}

// Every grid's rows, each with its home team.
fn all_rows(season: League) -> List<(Size, List<Outcome?>)> {
  season.results.flat_map(grid => List.filled_by(grid.size, home => (Size(home), grid[home])))
}

pub fn games_that_count(season: League) -> List<Game> {
  var games = List<Game>()
  for (home, row) in all_rows(season) {
    for away, cell in row {
      outcome = cell else continue
      if season.teams[home].is_withdrawn or season.teams[away].is_withdrawn { continue }

      awarded = Int(season.rules.forfeit_goals)
      goals: [Int; 2] = match outcome {
        :score(first, second) => [first, second]
        :home_forfeit => [0, awarded]
        :away_forfeit => [awarded, 0]
        :double_forfeit => [0, 0]
      }

      absent = [
        outcome is :home_forfeit | :double_forfeit,
        outcome is :away_forfeit | :double_forfeit,
      ]
      for us, team in [home, away] {
        (ours, theirs) = (goals[us], goals[1 - us])
        is_win = not absent[us] and (absent[1 - us] or ours > theirs)
        is_draw = outcome is :score(_, _) and ours == theirs
        points = if is_win {
          season.rules.win_points
        } else if is_draw {
          season.rules.draw_points
        } else {
          0
        }

        games.push(Game {
          team,
          opponent: home + away - team,
          is_away: us == 1,
          ours,
          theirs,
          is_win,
          is_draw,
          points,
          is_forfeit: absent[us],
        })
      }
    }
  }

  games
}

// More is better.
pub fn worth(games: [Game], tiebreaker: Tiebreaker, level: [Size], team: Size) -> Int {
  own = games.filter(game => game.team == team)
  mutual = own.filter(game => level.has(game.opponent))
  match tiebreaker {
    :head_to_head_points => mutual.sum(game => game.points)
    :head_to_head_difference => mutual.sum(game => game.ours - game.theirs)
    :head_to_head_goals => mutual.sum(game => game.ours)
    :head_to_head_away_goals => mutual.filter(game => game.is_away).sum(game => game.ours)
    :goal_difference => own.sum(game => game.ours - game.theirs)
    :goals_scored => own.sum(game => game.ours)
    :fewest_conceded => -own.sum(game => game.theirs)
    :away_goals => own.filter(game => game.is_away).sum(game => game.ours)
    :most_wins => own.count(game => game.is_win)
    :fewest_forfeits => -own.count(game => game.is_forfeit)
  }
}

fn points_of(season: League, games: [Game], team: Size) -> Int {
  earned = games.filter(game => game.team == team).sum(game => game.points)
  earned - season.teams[team].penalties.sum(penalty => penalty.points)
}

fn is_above(season: League, games: [Game], teams: [Size], first: Size, second: Size) -> Bool {
  lead = points_of(season, games, first) - points_of(season, games, second)
  if lead != 0 { return lead > 0 }

  var level =
    teams.filter(team => points_of(season, games, team) == points_of(season, games, first))
  var next = 0
  while season.rules.tiebreakers.get(next) is some(tiebreaker) {
    own = worth(games, tiebreaker, level, first)
    other = worth(games, tiebreaker, level, second)
    if own != other { return own > other }

    still_level = level.filter(team => worth(games, tiebreaker, level, team) == own)
    next = if still_level.size < level.size { 0 } else { next + 1 }
    level = still_level
  }

  false
}

// Returns each team's place, id and points.
pub fn plain_standings(season: League) -> List<(Int, Size, Int)> {
  games = games_that_count(season)
  everyone: List<Size> = List.filled_by(season.teams.size, id => Size(id))
  teams = everyone.filter(id => not season.teams[id].is_withdrawn)
  rows: List<(Int, Size, Int)> = teams.map(team => {
    above = teams.count(other => is_above(season, games, teams, other, team))
    (1 + above, team, points_of(season, games, team))
  })

  rows.sorted()
}

test "the standings agree with the plain model" {
  var restarts = Map<Int, Int>()
  for seed in 0..3000 {
    for meetings in some_meetings(seed) {
      season = random_league(u64(seed), meetings)
      actual = standings.of(season)
      expect actual.rows.map(row => (row.place, row.team, row.points)) == plain_standings(season)
      restarts.get_or_insert(meetings, 0) += actual.ties.sum(tie => tie.rounds.size - 1)
    }
  }

  // These leagues would show little if they seldom needed a restart.
  expect restarts[2] > 200 and restarts.all((_, count) => count > 20)
}

test "withdrawing a team leaves the standings as if it had never played" (seed: u64) {
  var season = random_league(seed, Meetings(each(1..=6)))
  team = season.active_teams().last() else return
  before = standings.of(season)

  var without = copy season
  for other in 0..without.teams.size {
    if other == team { continue }
    was_withdrawn = without.teams[other].is_withdrawn
    without.set_withdrawn(other, false)
    for grid, rows in season.results {
      if rows[team][other] is not none { without.record(grid, team, other, none) }
      if rows[other][team] is not none { without.record(grid, other, team, none) }
    }

    without.set_withdrawn(other, was_withdrawn)
  }

  while not without.teams[team].penalties.is_empty() { without.remove_penalty(team, 0) }
  without.remove_team(team)

  season.set_withdrawn(team, true)
  expect standings.of(season) == standings.of(without)

  season.set_withdrawn(team, false)
  expect standings.of(season) == before
}
