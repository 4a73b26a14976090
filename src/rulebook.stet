// The competition's rules, as terms for claims. None of this is built into the program, and it
// shares nothing with the code that it checks but the league's own record.
import ./league { Fixture, Grid, League, Outcome, TeamId }
import ./rules { Rules, Stat, Tiebreaker }

spec fn gave_up(outcome: Outcome, is_home: Bool) -> Bool {
  outcome is :double_forfeit
    or if is_home { outcome is :home_forfeit } else { outcome is :away_forfeit }
}

spec fn goals(scoring: Rules, outcome: Outcome, is_home: Bool) -> Int {
  if outcome is :score(home, away) {
    return if is_home { home } else { away }
  }

  if gave_up(outcome, is_home) { 0 } else { scoring.forfeit_goals }
}

// What one game adds to a stat of its home team, or of its away team.
pub spec fn game_stat(scoring: Rules, stat: Stat, cell: Outcome?, is_home: Bool) -> Int {
  outcome = cell else return 0
  (ours, theirs) = (goals(scoring, outcome, is_home), goals(scoring, outcome, not is_home))
  is_win = not gave_up(outcome, is_home) and (gave_up(outcome, not is_home) or ours > theirs)
  is_draw = outcome is :score(_, _) and ours == theirs
  match stat {
    :played => 1
    :won => if is_win { 1 } else { 0 }
    :drawn => if is_draw { 1 } else { 0 }
    :lost => if is_win or is_draw { 0 } else { 1 }
    :scored => ours
    :conceded => theirs
    :goal_difference => ours - theirs
    :away_goals => if is_home { 0 } else { ours }
    :forfeited => if gave_up(outcome, is_home) { 1 } else { 0 }
    :game_points => if is_win {
      scoring.win_points
    } else if is_draw {
      scoring.draw_points
    } else {
      0
    }
  }
}

spec fn result_of(grid: Grid, home: TeamId, away: TeamId) -> Outcome? {
  if home < grid.size and away < grid[home].size { grid[home][away] } else { none }
}

// A stat over one grid's games between a team and one opponent.
pub spec fn in_grid(scoring: Rules, grid: Grid, stat: Stat, team: TeamId, other: TeamId) -> Int {
  at_home = game_stat(scoring, stat, result_of(grid, team, other), true)
  at_home + game_stat(scoring, stat, result_of(grid, other, team), false)
}

// The same over all their games.
pub spec fn against(season: League, stat: Stat, team: TeamId, other: TeamId) -> Int {
  season.results.sum(grid => in_grid(season.rules, grid, stat, team, other))
}

pub spec fn total(season: League, stat: Stat, team: TeamId, opponents: [TeamId]) -> Int {
  opponents.sum(other => against(season, stat, team, other))
}

// The teams that haven't withdrawn, among the first `count`.
pub spec fn playing_among(season: League, count: Size) -> [TeamId] {
  if count == 0 or count > season.teams.size { return [] }
  earlier = playing_among(season, count - 1)
  if season.teams[count - 1].is_withdrawn { earlier } else { earlier + [TeamId(count - 1)] }
}

pub spec fn playing(season: League) -> [TeamId] { playing_among(season, season.teams.size) }

pub spec fn points(season: League, team: TeamId) -> Int {
  deducted = if team < season.teams.size {
    season.teams[team].penalties.sum(penalty => penalty.points)
  } else {
    0
  }

  total(season, :game_points, team, playing(season)) - deducted
}

// How a team does on a tiebreaker, among the teams that are still level. More is better.
pub spec fn merit(season: League, tiebreaker: Tiebreaker, level: [TeamId], team: TeamId) -> Int {
  match tiebreaker {
    :head_to_head_points => total(season, :game_points, team, level)
    :head_to_head_difference => total(season, :goal_difference, team, level)
    :head_to_head_goals => total(season, :scored, team, level)
    :head_to_head_away_goals => total(season, :away_goals, team, level)
    :goal_difference => total(season, :goal_difference, team, playing(season))
    :goals_scored => total(season, :scored, team, playing(season))
    :fewest_conceded => -total(season, :conceded, team, playing(season))
    :away_goals => total(season, :away_goals, team, playing(season))
    :most_wins => total(season, :won, team, playing(season))
    :fewest_forfeits => -total(season, :forfeited, team, playing(season))
  }
}

pub spec fn separates(season: League, tiebreaker: Tiebreaker, level: [TeamId]) -> Bool {
  any team in level {
    merit(season, tiebreaker, level, team) != merit(season, tiebreaker, level, level[0])
  }
}

// The first tiebreaker in the secretary's order that separates any of these teams.
pub spec fn decider(season: League, level: [TeamId]) -> Tiebreaker? {
  index =
    try season.rules.tiebreakers.find_where(tiebreaker => separates(season, tiebreaker, level))
  season.rules.tiebreakers[index]
}

pub spec fn still_level(
  season: League,
  tiebreaker: Tiebreaker,
  level: [TeamId],
  own: Int,
) -> [TeamId] {
  claim if separates(season, tiebreaker, level) { result.size < level.size }

  level.filter(other => merit(season, tiebreaker, level, other) == own)
}

pub spec fn better(season: League, tiebreaker: Tiebreaker, level: [TeamId], own: Int) -> Int {
  level.count(other => merit(season, tiebreaker, level, other) > own)
}

// How many of the teams that are level with this one finish above it. The recursion is the restart.
pub spec fn above(season: League, level: [TeamId], team: TeamId) -> Int {
  decreases level.size

  tiebreaker = decider(season, level) else return 0
  own = merit(season, tiebreaker, level, team)
  better(season, tiebreaker, level, own)
    + above(season, still_level(season, tiebreaker, level, own), team)
}

pub spec fn with_points(season: League, own: Int) -> [TeamId] {
  playing(season).filter(other => points(season, other) == own)
}

pub spec fn with_more_points(season: League, own: Int) -> Int {
  playing(season).count(other => points(season, other) > own)
}

pub spec fn place(season: League, team: TeamId) -> Int {
  own = points(season, team)
  1 + with_more_points(season, own) + above(season, with_points(season, own), team)
}

// The text is this number in plain digits, with at most spaces around it.
pub spec fn is_number(text: [u8], number: Int) -> Bool {
  digits = text.trim()
  digits.size > 0
    and (every byte in digits { '0' <= byte <= '9' })
    and value_of_digits(digits, 10) == number
}

// The whole text is the home team's goals, then a dash, a colon or a space, and then the away
// team's.
pub spec fn is_score(text: [u8], home: Int, away: Int) -> Bool {
  any at in 0..text.trim().size { splits_at(text.trim(), at, home, away) }
}

pub spec fn splits_at(text: [u8], at: Int, home: Int, away: Int) -> Bool {
  0 <= at < text.size
    and text[at] is '-' | ':' | ' '
    and not text[..at].has(text[at])
    and is_number(text[..at], home)
    and is_number(text[at + 1..], away)
}

// A total can be added up by grid as well as by opponent.
pub proof fn a_grid_at_a_time(season: League, stat: Stat, team: TeamId, opponents: [TeamId]) {
  claim total(season, stat, team, opponents) == season.results.sum(
    grid => opponents.sum(other => in_grid(season.rules, grid, stat, team, other))
  )

  sum_by_rows_or_columns(
    season.results,
    opponents,
    (grid, other) => in_grid(season.rules, grid, stat, team, other),
    grid => opponents.sum(other => in_grid(season.rules, grid, stat, team, other)),
    other => against(season, stat, team, other),
  )
}

// The marks that reach a higher level are all among those that beat a lower one.
pub proof fn outranking(marks: [Int], higher: Int, lower: Int) {
  require higher > lower
  claim marks.count(mark => mark > higher) + marks.count(mark => mark == higher)
    <= marks.count(mark => mark > lower)
}

// What follows is what the teams themselves would check, whatever the tiebreakers are.

// Two teams are never counted as having played more often than they meet.
pub proof fn no_pair_plays_too_often(season: League, team: TeamId, other: TeamId) {
  claim against(season, :played, team, other) <= season.meetings
}

// A result in any grid adds one game to the totals of its own two teams, and nothing to any
// other's. If one of the two has withdrawn, it adds nothing for the rest.
pub proof fn a_result_counts_once(
  before: League,
  after: League,
  at: Fixture,
  stat: Stat,
  team: TeamId,
) {
  require adds_result(before, after, at) and team < after.teams.size
  require not after.teams[team].is_withdrawn

  spec counts = not after.teams[at.home].is_withdrawn and not after.teams[at.away].is_withdrawn
  spec outcome = after.results[at.grid][at.home][at.away]
  claim total(after, stat, team, playing(after)) - total(before, stat, team, playing(before))
    == if counts and (team == at.home or team == at.away) {
      game_stat(after.rules, stat, outcome, team == at.home)
    } else {
      0
    }

  counts_once_among(before, after, at, stat, team, after.teams.size)
}

// The leagues differ only in that one cell, which was empty.
spec fn adds_result(before: League, after: League, at: Fixture) -> Bool {
  after.teams == before.teams
    and after.rules == before.rules
    and after.meetings == before.meetings
    and at.grid < before.results.size
    and at.home < before.teams.size
    and at.away < before.teams.size
    and before.results[at.grid][at.home][at.away] is none
    and every grid in 0..before.results.size, home in 0..before.teams.size, away in 0..before.teams.size {
      (grid == at.grid and home == at.home and away == at.away)
        or after.results[grid][home][away] == before.results[grid][home][away]
    }
}

// What the result in that cell adds to a team's stat against one opponent.
spec fn share(season: League, at: Fixture, stat: Stat, team: TeamId, other: TeamId) -> Int {
  if not ((team == at.home and other == at.away) or (team == at.away and other == at.home)) {
    return 0
  }

  game_stat(
    season.rules,
    stat,
    league.cell(season.results, at.grid, at.home, at.away),
    team == at.home,
  )
}

proof fn counts_once_among(
  before: League,
  after: League,
  at: Fixture,
  stat: Stat,
  team: TeamId,
  count: Size,
) {
  require adds_result(before, after, at) and team < after.teams.size and count <= after.teams.size

  spec other = if team == at.home { at.away } else { at.home }
  claim total(after, stat, team, playing_among(after, count))
      - total(before, stat, team, playing_among(before, count))
    == if other < count and not after.teams[other].is_withdrawn {
      share(after, at, stat, team, other)
    } else {
      0
    }

  decreases count

  if count == 0 { return }
  counts_once_among(before, after, at, stat, team, count - 1)
  counts_once_against(before, after, at, stat, team, count - 1)
}

proof fn counts_once_against(
  before: League,
  after: League,
  at: Fixture,
  stat: Stat,
  team: TeamId,
  other: TeamId,
) {
  require adds_result(before, after, at) and team < after.teams.size and other < after.teams.size
  claim against(after, stat, team, other) - against(before, stat, team, other)
    == share(after, at, stat, team, other)

  prove every grid in 0..after.results.size {
    in_grid(after.rules, after.results[grid], stat, team, other)
        - in_grid(before.rules, before.results[grid], stat, team, other)
      == if grid == at.grid { share(after, at, stat, team, other) } else { 0 }
  }
}

pub proof fn more_points_is_a_better_place(season: League, first: TeamId, second: TeamId) {
  require playing(season).has(first) and playing(season).has(second)
  require points(season, first) > points(season, second)
  claim place(season, first) < place(season, second)

  outranking(
    playing(season).map(team => points(season, team)),
    points(season, first),
    points(season, second),
  )
  stays_in_its_level(season, with_points(season, points(season, first)), first)
  stays_in_its_level(season, with_points(season, points(season, second)), second)
}

// Two teams share a place only if they end up in a group that no tiebreaker in use separates.
pub proof fn only_the_inseparable_share(season: League, first: TeamId, second: TeamId) {
  require playing(season).has(first) and playing(season).has(second)
  require place(season, first) == place(season, second)

  spec sharers = final_level(season, with_points(season, points(season, first)), first)
  claim points(season, first) == points(season, second)
  claim sharers.has(first) and sharers.has(second)
  claim every tiebreaker in season.rules.tiebreakers { not separates(season, tiebreaker, sharers) }

  if points(season, first) > points(season, second) {
    more_points_is_a_better_place(season, first, second)
  }

  if points(season, first) < points(season, second) {
    more_points_is_a_better_place(season, second, first)
  }

  never_parted(season, with_points(season, points(season, first)), first, second)
}

// The teams that are still level with this one when the procedure ends.
spec fn final_level(season: League, level: [TeamId], team: TeamId) -> [TeamId] {
  claim decider(season, result) is none
  claim if level.has(team) { result.has(team) }
  decreases level.size

  tiebreaker = decider(season, level) else return level
  final_level(
    season,
    still_level(season, tiebreaker, level, merit(season, tiebreaker, level, team)),
    team,
  )
}

proof fn stays_in_its_level(season: League, level: [TeamId], team: TeamId) {
  require level.has(team)
  claim 0 <= above(season, level, team) < level.size
  decreases level.size

  tiebreaker = decider(season, level) else return
  own = merit(season, tiebreaker, level, team)
  outranking(level.map(other => merit(season, tiebreaker, level, other)), own, own - 1)
  stays_in_its_level(season, still_level(season, tiebreaker, level, own), team)
}

proof fn never_parted(season: League, level: [TeamId], first: TeamId, second: TeamId) {
  require level.has(first) and level.has(second)
  require above(season, level, first) == above(season, level, second)
  claim final_level(season, level, first).has(second)
  decreases level.size

  tiebreaker = decider(season, level) else return
  (ours, theirs) =
    (merit(season, tiebreaker, level, first), merit(season, tiebreaker, level, second))
  if ours > theirs {
    more_merit_is_higher(season, tiebreaker, level, first, second)
  }

  if ours < theirs {
    more_merit_is_higher(season, tiebreaker, level, second, first)
  }

  never_parted(season, still_level(season, tiebreaker, level, ours), first, second)
}

pub proof fn more_merit_is_higher(
  season: League,
  tiebreaker: Tiebreaker,
  level: [TeamId],
  first: TeamId,
  second: TeamId,
) {
  require level.has(first) and level.has(second) and decider(season, level) == tiebreaker
  require merit(season, tiebreaker, level, first) > merit(season, tiebreaker, level, second)
  claim above(season, level, first) < above(season, level, second)

  (ours, theirs) =
    (merit(season, tiebreaker, level, first), merit(season, tiebreaker, level, second))
  outranking(level.map(team => merit(season, tiebreaker, level, team)), ours, theirs)
  prove better(season, tiebreaker, level, ours) + still_level(season, tiebreaker, level, ours).size
    <= better(season, tiebreaker, level, theirs)
  stays_in_its_level(season, still_level(season, tiebreaker, level, ours), first)
  stays_in_its_level(season, still_level(season, tiebreaker, level, theirs), second)
}
