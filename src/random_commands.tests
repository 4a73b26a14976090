// Gives commands at random by their keys, beside a plain model of the league and of undo. The model
// files results under the teams' names, so it would notice one that moved to another team.
import random
import ./desk { Desk, delete, down, erase_line, escape, left, right, setting_meetings, up }
import ./league { League, Outcome, Penalty, Team }
import ./rules { Meetings }
import ./samples { league_meeting }

const names = ["Ash", "ASH", "Birch", "Cedar", "Dale", "Elm"]

// Grids are counted from 1 here.
data Game { grid: Int, home: Text, away: Text, outcome: Outcome }
data Plain { meetings: Int, teams: List<Team>, games: Set<Game> }

fn plain(season: League) -> Plain {
  var games = Set<Game>()
  for index, grid in season.results {
    for row, home in season.teams {
      for column, away in season.teams {
        outcome = grid[row][column] else continue
        games.add(Game { grid: index + 1, home: home.name, away: away.name, outcome })
      }
    }
  }

  Plain { meetings: season.meetings, teams: season.teams, games }
}

// How many games each grid has for a pair.
table room(meetings: Int) -> List<Int> {
  1    => [1]
  2    => [2]
  3    => [2, 1]
  4    => [2, 2]
  5    => [2, 2, 1]
  else => [2, 2, 2]
}

fn Plain.between(self, first: Str, second: Str) -> List<Game> {
  @games.keys().filter(game => [game.home, game.away].all(name => name == first or name == second))
}

// Whether no pair has more games in a grid than it has room for.
fn Plain.fits(self) -> Bool {
  @games.all(game => {
    played = @between(game.home, game.away).count(other => other.grid == game.grid)
    played <= (room(@meetings).get(game.grid - 1) else 0)
  })
}

fn Plain.has_name(self, name: Str) -> Bool {
  @teams.any(team => team.name.equals_no_case_ascii(name))
}

// Each of the methods below does a command, unless the rules refuse it, and returns its keys.

fn Plain.add(edit self, name: Str) -> Text {
  if not @has_name(name) { @teams.push(Team { name }) }
  "a{name}\r{escape}"
}

fn Plain.rename(edit self, row: Size, name: Str) -> Text {
  was = copy @teams[row].name
  if was.equals_no_case_ascii(name) or not @has_name(name) {
    @teams[row].name = name
    @games = Set.of(@games.map(game => Game {
      ..game,
      home: if game.home == was { name } else { game.home },
      away: if game.away == was { name } else { game.away },
    }))
  }

  "n{erase_line}{name}\r{escape}"
}

fn Plain.remove(edit self, row: Size) -> Text {
  team = @teams[row]
  has_played = @games.any(game => game.home == team.name or game.away == team.name)
  if has_played or not team.penalties.is_empty() { return "x" }
  _ = @teams.remove(row)
  "xy"
}

fn Plain.toggle_withdrawal(edit self, row: Size) -> Text {
  @teams[row].is_withdrawn = not @teams[row].is_withdrawn
  "wy"
}

fn Plain.penalize(edit self, row: Size, points: Int) -> Text {
  edit team = @teams[row]
  opening = if team.penalties.is_empty() { "p" } else { "pa" }
  if team.is_withdrawn { return "{opening}{escape}" }
  team.penalties.push(Penalty { points, reason: "late" })
  "{opening}{points}\rlate\r"
}

fn Plain.pardon(edit self, row: Size, index: Size) -> Text {
  if not @teams[row].is_withdrawn { _ = @teams[row].penalties.remove(index) }
  "p{down.repeat(index)}{delete}{escape}"
}

fn Plain.set_meetings(edit self, meetings: Int) -> Text {
  if not Plain { ..self, meetings }.fits() { return "{setting_meetings(meetings)}{escape}" }
  @meetings = meetings
  setting_meetings(meetings)
}

fn Plain.record(edit self, grid: Int, row: Size, column: Size, outcome: Outcome?) -> Text {
  (home, away) = (@teams[row], @teams[column])
  var next = copy self
  next.games.retain(game => (game.grid, game.home, game.away) != (grid, home.name, away.name))
  if outcome is some(result) {
    next.games.add(Game { grid, home: home.name, away: away.name, outcome: result })
  }

  is_open = row != column and not home.is_withdrawn and not away.is_withdrawn and next.fits()
  if is_open { self = next }

  match outcome {
    none => delete
    some(:score(ours, theirs)) => "{ours}-{theirs}\r{if is_open { "" } else { escape }}"
    some(_) if not is_open => "f"
    some(:home_forfeit) => "fh\r"
    some(:away_forfeit) => "fa\r"
    some(:double_forfeit) => "fb\r"
  }
}

// Tries a forfeit in each empty cell of the team's row, and then of its column, as `f` would.
fn Plain.forfeit_rest(edit self, team: Size) -> Text {
  before = @games.size
  for grid in 1..=room(@meetings).size {
    for other in 0..@teams.size { @fill(grid, team, other, :home_forfeit) }
    for other in 0..@teams.size { @fill(grid, other, team, :away_forfeit) }
  }

  if @games.size == before { "F" } else { "Fy" }
}

fn Plain.fill(edit self, grid: Int, row: Size, column: Size, outcome: Outcome) {
  (home, away) = (copy @teams[row].name, copy @teams[column].name)
  if @games.any(game => (game.grid, game.home, game.away) == (grid, home, away)) { return }
  _ = @record(grid, row, column, outcome)
}

fn Plain.random_command(
  edit self,
  edit rng: random.Rng,
  grid: Int,
  row: Size,
  column: Size,
) -> Text {
  name = names[rng.below(names.size)]
  if @teams.is_empty() { return @add(name) }

  penalties = @teams[row].penalties.size
  forfeits: [Outcome; 3] = [:home_forfeit, :away_forfeit, :double_forfeit]
  match rng.below(21) {
    0 | 1 => @add(name)
    2 => @rename(row, name)
    3 | 4 => @remove(row)
    5 => @toggle_withdrawal(row)
    6 | 7 => @penalize(row, 1 + rng.below(9))
    8 if penalties > 0 => @pardon(row, rng.below(penalties))
    9 => @record(grid, row, column, forfeits[rng.below(3)])
    10 => @record(grid, row, column, none)
    11 | 12 => @set_meetings(1 + rng.below(6))
    13 => @forfeit_rest(row)
    else => @record(grid, row, column, :score(rng.below(4), rng.below(4)))
  }
}

test "each command changes just what it says, and undo and redo retrace them" (
  seed: u64,
  meetings: Meetings,
) {
  // One team starts with several penalties, or a pardon would seldom have a choice.
  var season = league_meeting(meetings, "Ash Birch Cedar")
  for points in 1..=3 { season.add_penalty(1, points, "") }

  var rng = random.new(seed), screen = Desk.new(season)
  var history: List<Plain> = [plain(screen.state.book.season)], position = 0, grid = 1
  for _ in 0..60 {
    if rng.below(3) == 0 {
      _ = screen.press("g")
      grid = if grid == room(history[position].meetings).size { 1 } else { grid + 1 }
    }

    count = max(history[position].teams.size, 1)
    (row, column) = (rng.below(count), rng.below(count))
    _ = screen.press(
      "{up.repeat(count)}{left.repeat(count)}{down.repeat(row)}{right.repeat(column)}"
    )

    times = 1 + rng.below(3)
    match rng.below(10) {
      0 => {
        answer = if position > 0 { "y" } else { "" }
        _ = screen.press("u{answer}{"u".repeat(times - 1)}")
        for _ in 0..times {
          position = max(position - 1, 0)
          grid = min(grid, room(history[position].meetings).size)
        }
      }
      1 => {
        _ = screen.press("U".repeat(times))
        for _ in 0..times {
          position = min(position + 1, history.size - 1)
          grid = min(grid, room(history[position].meetings).size)
        }
      }
      else => {
        var next = copy history[position]
        _ = screen.press(next.random_command(edit rng, grid, row, column))
        grid = min(grid, room(next.meetings).size)
        if next != history[position] {
          position += 1
          history.truncate(position)
          history.push(next)
        }
      }
    }

    now = plain(screen.state.book.season)
    expect now == history[position] and screen.state.grid + 1 == grid
    expect now.games.all(game => now.between(game.home, game.away).size <= now.meetings)
    expect screen.state.dialog is none and screen.state.draft is none
  }
}
