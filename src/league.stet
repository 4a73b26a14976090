// What the secretary has recorded: the teams, their results and the rules. Nothing here is worked
// out from anything else, so the standings can always be rebuilt from it.
import unicode
import ./rulebook
import ./rules { Count, Meetings, Rules }

// A team's position in `League.teams`, which is also its row and its column in the grid.
pub type TeamId = Size

// A grid's position in `League.results`. The secretary counts them from 1.
pub type GridId = Size

// Points that are taken off a team's total.
pub data Penalty { points: Count, reason: Text } where points > 0

pub data Team { name: Text, is_withdrawn: Bool = false, penalties: List<Penalty> = [] }

// How a game ended. A score has the home team's goals first.
pub type Outcome = score(Count, Count) | home_forfeit | away_forfeit | double_forfeit

// A row for each home team, with a cell for each away team.
pub type Grid = List<List<Outcome?>>

// A cell of one of the grids.
pub data Fixture { grid: GridId, home: TeamId, away: TeamId }

// `notes.refusal` puts these into words. A fixture is that of a result that's in the way.
pub type Refusal =
  | blank_name
  | unprintable
  | name_taken
  | plays_itself
  | withdrawn
  | has_history
  | empty_penalty
  | played_opposite(Fixture)
  | grid_in_use(Fixture)
  | met_twice(Fixture)

pub type League {
  pub readonly name: Text = "League",
  pub readonly teams: List<Team> = [],
  pub readonly meetings: Meetings = 2,
  // A grid for each two meetings. An odd number adds a last one, with one game for each pair.
  pub readonly results: List<Grid> = [[]],
  pub rules: Rules = Rules {},
}
  claim @results.size == (@meetings + 1) / 2
  claim every grid in @results { grid.size == @teams.size }
  claim every grid in @results, row in grid { row.size == @teams.size }
  // No team has a result against itself.
  claim every grid in @results, team in 0..@teams.size { grid[team][team] is none }
  // A grid that's for one meeting never has a pair's result both ways round.
  claim every grid in 0..@results.size, home in 0..@teams.size, away in 0..@teams.size {
    if @meetings == 2 * grid + 1 {
      @results[grid][home][away] is none or @results[grid][away][home] is none
    }
  }
  // No two teams have the same name, which is how the file and the notes tell them apart.
  claim every later in 0..@teams.size, earlier in 0..later {
    unicode.name_key(@teams[earlier].name) != unicode.name_key(@teams[later].name)
  }
  claim every method except [set_meetings] { @meetings == old @meetings }
  // A withdrawn team's penalties and results are locked, against any method that's added later too.
  // remove_team moves the ids, so it has claims of its own.
  claim every method except [remove_team] {
    every id, team in old @teams {
      if team.is_withdrawn {
        id < @teams.size
          and @teams[id].penalties == team.penalties
          and has_same_games(old @results, @results, id)
      }
    }
  }

pub League is Equal

pub fn League.new() -> League { League {} }

pub fn League.rename(edit self, typed: Str) {
  claim @teams == old @teams and @results == old @results and @rules == old @rules
  claim if succeeds { @name == tidy_name(typed) }

  @name = tidy_name(typed)
}

pub fn League.find_team(self, name: Str) -> TeamId? {
  key = unicode.name_key(name)
  @teams.find_where(team => unicode.name_key(team.name) == key)
}

pub fn League.add_team(edit self, typed: Str) {
  claim succeeds == (tidy_name(typed) returns name and (old self).find_team(name) is none)
  claim if fails { self == old self }
  claim @name == old @name and @rules == old @rules

  // The new team comes last and has no results, and the others keep theirs.
  spec added = old @teams.size
  claim if succeeds { @teams == old @teams + [Team { name: tidy_name(typed) }] }
  claim every grid in 0..@results.size, home in 0..@teams.size, away in 0..@teams.size {
    @results[grid][home][away]
      == if home == added or away == added { none } else { (old @results)[grid][home][away] }
  }

  name = tidy_name(typed)
  if @find_team(name) is not none { fail Refusal.name_taken }

  @teams.push(Team { name })
  @results = @results.map(grid => with_new_team(grid))
}

fn with_new_team(grid: Grid) -> Grid {
  proved require every row in grid { row.size == grid.size }
  claim result.size == grid.size + 1 and every row in result { row.size == result.size }
  claim every home in 0..result.size, away in 0..result.size {
    result[home][away]
      == if home == grid.size or away == grid.size { none } else { grid[home][away] }
  }

  var rows = copy grid
  for edit row in rows { row.push(none) }
  rows.push(List<Outcome?>.filled(grid.size + 1, none))
  rows
}

pub fn League.rename_team(edit self, team: TeamId, typed: Str) {
  claim if tidy_name(typed) returns name and (old self).find_team(name) is none { succeeds }
  claim if fails { self == old self }
  claim changes_only_team(old self, self, team)
  claim if succeeds {
    @teams[team] == Team { ..old @teams[team], name: tidy_name(typed) }
  }

  name = tidy_name(typed)
  if @find_team(name) is some(other) and other != team { fail Refusal.name_taken }
  @teams[team].name = name
}

// This is for a team that was added by mistake. The teams after it move up by one.
pub fn League.remove_team(edit self, team: TeamId) {
  // No result or penalty goes with it.
  claim succeeds == (old @teams[team].penalties.is_empty() and has_never_played(old self, team))
  claim if fails { self == old self }
  claim @name == old @name and @rules == old @rules

  // The others keep their results, against the same opponents.
  claim if succeeds {
    @teams == (old @teams).without(team)
      and every grid in 0..@results.size, home in 0..@teams.size, away in 0..@teams.size {
        @results[grid][home][away]
          == (old @results)[grid][id_before(team, home)][id_before(team, away)]
      }
  }

  if @has_history(team) { fail Refusal.has_history }

  _ = @teams.remove(team)
  @results = @results.map(grid => without_team(grid, team))
}

fn without_team(grid: Grid, team: TeamId) -> Grid {
  proved require team < grid.size and every row in grid { row.size == grid.size }
  claim result.size == grid.size - 1 and every row in result { row.size == result.size }
  claim every home in 0..result.size, away in 0..result.size {
    result[home][away] == grid[id_before(team, home)][id_before(team, away)]
  }

  var rows = copy grid
  _ = rows.remove(team)
  for edit row in rows { _ = row.remove(team) }
  rows
}

// Whether the team has a result in any grid, or a penalty.
pub fn League.has_history(self, team: TeamId) -> Bool {
  @results.any(grid => grid[team].any(cell => cell is not none))
    or @results.any(grid => grid.any(row => row[team] is not none))
    or not @teams[team].penalties.is_empty()
}

// Withdraws or reinstates a team. Its results stay in the grids either way.
pub fn League.set_withdrawn(edit self, team: TeamId, is_withdrawn: Bool) {
  claim changes_only_team(old self, self, team)
  claim @teams[team] == Team { ..old @teams[team], is_withdrawn }

  @teams[team].is_withdrawn = is_withdrawn
}

// Withdrawing a team and then reinstating it gives back exactly the league that there was.
pub fn reinstating_restores(before: League, team: TeamId) -> Bool {
  require team < before.teams.size and not before.teams[team].is_withdrawn
  claim result

  var season = copy before
  season.set_withdrawn(team, true)
  season.set_withdrawn(team, false)
  season == before
}

// The teams that haven't withdrawn. Only games between two of these count.
pub fn League.active_teams(self) -> List<TeamId> {
  claim result == rulebook.playing(self)
  claim every id: TeamId {
    result.count(each => each == id)
      == if id < @teams.size and not @teams[id].is_withdrawn { 1 } else { 0 }
  }

  var active = List<TeamId>()
  for id, team in @teams {
    if not team.is_withdrawn { active.push(id) }
  }

  active
}

pub fn League.add_penalty(edit self, team: TeamId, points: Count, reason: Str) {
  claim fails == (old @teams[team].is_withdrawn or points == 0 or tidy_text(reason) fails _)
  claim if fails { self == old self }
  claim changes_only_team(old self, self, team)

  spec before = old @teams[team]
  claim if succeeds {
    @teams[team] == Team {
      ..before,
      penalties: before.penalties + [Penalty { points, reason: tidy_text(reason) }],
    }
  }

  if @teams[team].is_withdrawn { fail Refusal.withdrawn }
  if points == 0 { fail Refusal.empty_penalty }
  @teams[team].penalties.push(Penalty { points, reason: tidy_text(reason) })
}

pub fn League.remove_penalty(edit self, team: TeamId, index: Size) {
  claim fails == old @teams[team].is_withdrawn
  claim if fails { self == old self }
  claim changes_only_team(old self, self, team)

  spec before = old @teams[team]
  claim if succeeds {
    @teams[team] == Team { ..before, penalties: before.penalties.without(index) }
  }

  if @teams[team].is_withdrawn { fail Refusal.withdrawn }
  _ = @teams[team].penalties.remove(index)
}

// Adds empty grids, or drops them. It's refused if a result would have no place.
pub fn League.set_meetings(edit self, meetings: Meetings) {
  claim succeeds == would_fit(old self, meetings)
  claim if meetings >= old @meetings { succeeds }
  claim if fails { self == old self } else { @meetings == meetings }
  claim @name == old @name and @teams == old @teams and @rules == old @rules
  claim has_same_results(old self, self)

  if @obstacle_to(meetings) is some(refusal) { fail refusal }

  count = (meetings + 1) / 2
  @results.truncate(count)
  @results.grow_to(count, Grid.filled(@teams.size, List<Outcome?>.filled(@teams.size, none)))
  @meetings = meetings
}

// Finds a result that wouldn't fit if the teams met this many times.
fn League.obstacle_to(self, meetings: Meetings) -> Refusal? {
  claim (result is none) == would_fit(self, meetings)
  claim match result {
    none => true
    some(:grid_in_use(at)) =>
      meetings <= 2 * at.grid and cell(@results, at.grid, at.home, at.away) is not none
    some(:met_twice(at)) =>
      meetings == 2 * at.grid + 1 and results_in(@results, at.grid, at.home, at.away) == 2
    some(_) => false
  }

  for grid, rows in @results {
    games = games_per_pair(meetings, grid)
    for home, row in rows {
      invariant every done in 0..home, away in 0..@teams.size {
        has_room(@results, meetings, grid, done, away)
      }

      for away, outcome in row {
        if outcome is none { continue }
        if games == 0 { return :grid_in_use(Fixture { grid, home, away }) }
        if games == 1 and rows[away][home] is not none {
          return :met_twice(Fixture { grid, home, away })
        }
      }
    }
  }

  none
}

// How many of a pair's meetings belong in this grid.
fn games_per_pair(meetings: Meetings, grid: GridId) -> Int { (meetings - 2 * grid).clamp(0, 2) }

pub fn League.has_several_grids(self) -> Bool { @results.size > 1 }

// The last grid that has a score, or else the first. Forfeits don't count, since a team that folds
// leaves them in every grid.
pub fn League.grid_to_open_on(self) -> GridId {
  @results.find_last_where(grid => grid.any(row => row.any(cell => cell is some(:score(_, _)))))
    else 0
}

// Whether the grid has one game for this pair, and its result is in the opposite cell.
pub fn League.is_played_opposite(self, grid: GridId, home: TeamId, away: TeamId) -> Bool {
  games_per_pair(@meetings, grid) == 1 and @results[grid][away][home] is not none
}

// Says why this cell can't be changed, if it can't.
pub fn League.cell_refusal(self, grid: GridId, home: TeamId, away: TeamId) -> Refusal? {
  if home == away { return :plays_itself }
  if @teams[home].is_withdrawn or @teams[away].is_withdrawn { return :withdrawn }
  if not @is_played_opposite(grid, home, away) { return none }
  :played_opposite(Fixture { grid, home: away, away: home })
}

// Sets one cell of a grid, or empties it if `outcome` is none.
pub fn League.record(edit self, grid: GridId, home: TeamId, away: TeamId, outcome: Outcome?) {
  claim fails
    == (home == away
      or old @teams[home].is_withdrawn
      or old @teams[away].is_withdrawn
      or (old @meetings == 2 * grid + 1 and old @results[grid][away][home] is not none))
  claim if fails { self == old self } else { @results[grid][home][away] == outcome }
  claim @name == old @name and @teams == old @teams and @rules == old @rules
  claim every each in 0..@results.size, row in 0..@teams.size, column in 0..@teams.size {
    (each == grid and row == home and column == away)
      or @results[each][row][column] == (old @results)[each][row][column]
  }

  if @cell_refusal(grid, home, away) is some(refusal) { fail refusal }
  @results[grid][home][away] = outcome
}

// The empty cells that a team's remaining games would go in, leaving out any that are locked. Where
// a pair has one game in a grid, that's the cell in this team's row.
pub fn League.games_left(self, team: TeamId) -> List<Fixture> {
  claim every game: Fixture {
    result.count(each => each == game) == if is_left(self, team, game) { 1 } else { 0 }
  }

  var left = List<Fixture>()
  for grid in 0..@results.size {
    for other in 0..@teams.size {
      invariant every game: Fixture {
        opponent = if game.home == team { game.away } else { game.home }
        is_done = game.grid < grid or (game.grid == grid and opponent < other)
        left.count(each => each == game)
          == if is_done and is_left(self, team, game) { 1 } else { 0 }
      }

      if @is_open(grid, team, other) { left.push(Fixture { grid, home: team, away: other }) }
      if games_per_pair(@meetings, grid) == 2 and @is_open(grid, other, team) {
        left.push(Fixture { grid, home: other, away: team })
      }
    }
  }

  left
}

fn League.is_open(self, grid: GridId, home: TeamId, away: TeamId) -> Bool {
  @results[grid][home][away] is none and @cell_refusal(grid, home, away) is none
}

// Records a forfeit by this team in each of its remaining games.
pub fn League.forfeit_rest(edit self, team: TeamId) {
  require team < @teams.size
  claim succeeds and forfeits_rest(old self, self, team)

  // No result is changed, nor a game between two others, and no game is filled in unannounced.
  claim every grid: GridId, home: TeamId, away: TeamId {
    (was, now) = (cell(old @results, grid, home, away), cell(@results, grid, home, away))
    (now == was or (was is none and (home == team or away == team)))
      and (now != was) == (old self).games_left(team).has(Fixture { grid, home, away })
  }

  // No opponent is left short of a game.
  claim every other in 0..@teams.size {
    if other != team and not @teams[team].is_withdrawn and not @teams[other].is_withdrawn {
      every grid in 0..@results.size {
        results_in(@results, grid, team, other) == min(@meetings - 2 * grid, 2)
      }
    }
  }

  games = @games_left(team)
  for at, game in games {
    invariant every grid: GridId, home: TeamId, away: TeamId {
      now = cell(@results, grid, home, away)
      if not games[..at].has(Fixture { grid, home, away }) {
        now == cell(old @results, grid, home, away)
      } else if home == team {
        now is some(:home_forfeit)
      } else {
        now is some(:away_forfeit)
      }
    }

    outcome: Outcome = if game.home == team { :home_forfeit } else { :away_forfeit }
    @record(game.grid, game.home, game.away, outcome)
  }
}

fn tidy_text(typed: Str) -> Text {
  text = unicode.trim(typed)
  if text.chars.any(char => char.is_unsafe_to_print()) { fail Refusal.unprintable }
  text
}

fn tidy_name(typed: Str) -> Text {
  name = tidy_text(typed)
  if name.is_empty() { fail Refusal.blank_name }
  name
}

// Every result is as it was, and so is all else but this team's own name, penalties and withdrawal.
pub spec fn changes_only_team(before: League, after: League, team: TeamId) -> Bool {
  after.name == before.name
    and after.rules == before.rules
    and after.meetings == before.meetings
    and after.results == before.results
    and after.teams.size == before.teams.size
    and every other in 0..before.teams.size {
      other == team or after.teams[other] == before.teams[other]
    }
}

// The cell is for a game that this team has yet to play, and neither side has withdrawn. If a pair
// has one game in the grid, both its cells are empty, and the one in the team's row stands for it.
spec fn is_left(season: League, team: TeamId, game: Fixture) -> Bool {
  game.grid < season.results.size
    and game.home < season.teams.size
    and game.away < season.teams.size
    and (game.home == team) != (game.away == team)
    and not season.teams[game.home].is_withdrawn
    and not season.teams[game.away].is_withdrawn
    and if season.meetings == 2 * game.grid + 1 {
      game.home == team and results_in(season.results, game.grid, game.home, game.away) == 0
    } else {
      cell(season.results, game.grid, game.home, game.away) is none
    }
}

// Each game that the team had left is a forfeit by it, and all else is as it was.
pub spec fn forfeits_rest(before: League, after: League, team: TeamId) -> Bool {
  after.name == before.name
    and after.teams == before.teams
    and after.rules == before.rules
    and after.meetings == before.meetings
    and every grid: GridId, home: TeamId, away: TeamId {
      now = cell(after.results, grid, home, away)
      if not is_left(before, team, Fixture { grid, home, away }) {
        now == cell(before.results, grid, home, away)
      } else if home == team {
        now is some(:home_forfeit)
      } else {
        now is some(:away_forfeit)
      }
    }
}

// The earlier grids take two meetings each, and no pair has more results in a grid than are left.
pub spec fn would_fit(season: League, meetings: Int) -> Bool {
  every grid in 0..season.results.size, home in 0..season.teams.size, away in 0..season.teams.size {
    has_room(season.results, meetings, grid, home, away)
  }
}

spec fn has_room(results: [Grid], meetings: Int, grid: GridId, home: TeamId, away: TeamId) -> Bool {
  cell(results, grid, home, away) is none
    or results_in(results, grid, home, away) <= meetings - 2 * grid
}

// How many results two teams have between them in one grid.
spec fn results_in(results: [Grid], grid: GridId, first: TeamId, second: TeamId) -> Int {
  (if cell(results, grid, first, second) is none { 0 } else { 1 })
    + (if cell(results, grid, second, first) is none { 0 } else { 1 })
}

// No result has been moved, lost or made up, though empty grids may have come or gone.
pub spec fn has_same_results(before: League, after: League) -> Bool {
  every grid: GridId, home: TeamId, away: TeamId {
    cell(after.results, grid, home, away) == cell(before.results, grid, home, away)
  }
}

// In each grid, the team has the result that it had against every opponent, at home and away.
spec fn has_same_games(before: [Grid], after: [Grid], team: TeamId) -> Bool {
  every grid: GridId, other: TeamId {
    cell(after, grid, team, other) == cell(before, grid, team, other)
      and cell(after, grid, other, team) == cell(before, grid, other, team)
  }
}

pub spec fn cell(results: [Grid], grid: GridId, home: TeamId, away: TeamId) -> Outcome? {
  if grid < results.size and home < results[grid].size and away < results[grid][home].size {
    results[grid][home][away]
  } else {
    none
  }
}

spec fn has_never_played(season: League, team: TeamId) -> Bool {
  team < season.teams.size and every grid in season.results, other in 0..season.teams.size {
    grid[team][other] is none and grid[other][team] is none
  }
}

// The id that a team had before another was removed.
spec fn id_before(removed: TeamId, id: Int) -> Int {
  if id < removed { id } else { id + 1 }
}
