// Leagues for the other tests.
import random
import ./league { League, Outcome }
import ./rules { Count, Meetings, Rules, Tiebreaker }

// Builds a league from its teams' names, as in "A B C", and games such as "A 2-1 B".
pub fn league_of(names: Str, games: [Str] = []) -> League { league_meeting(2, names, [copy games]) }

// The same for any number of meetings, with a list of games for each grid.
pub fn league_meeting(meetings: Meetings, names: Str, grids: [List<Str>] = []) -> League {
  var sample = League.new()
  {
    sample.set_meetings(meetings)
    for name in names.words() { sample.add_team(name) }
    for grid, games in grids {
      for game in games {
        [home, score, away] = game.words().list() else panic("a game has three words")
        [first, second] =
          score.split('-').map(goals => count(goals)) else panic("a score has a dash")
        sample.record(grid, id(sample, home), id(sample, away), :score(first, second))
      }
    }
  } catch e {
    panic("{e}")
  }

  sample
}

pub fn id(sample: League, name: Str) -> Size { sample.find_team(name) else panic("no {name}") }

fn count(digits: Str) -> Count { Count(digits.to_int() else panic("{digits} isn't a number")) }

pub fn three_teams(games: [Str] = []) -> League { league_of("Ash Birch Cedar", games) }

// A league of T0, T1 and so on, with no results.
pub fn many_teams(size: Size) -> League { league_of(List.filled_by(size, n => "T{n}").join(" ")) }

// Ash, Birch and Cedar each beat one of the others. Head-to-head goal difference puts Ash first and
// leaves the other two level. Cedar scored more in those games, but Birch beat Cedar.
pub fn three_way_tie() -> League {
  league_of("Cedar Dale Birch Ash", ["Ash 3-0 Birch", "Birch 2-0 Cedar", "Cedar 4-3 Ash"])
}

// A league of up to seven teams, with so few goals and points that it has ties within ties.
pub fn random_league(seed: u64, meetings: Meetings = 2) -> League {
  var rng = random.new(seed), sample = League.new()
  sample.set_meetings(meetings)
  size = rng.below(8)
  for team in 0..size { sample.add_team("T{team}") }
  for home in 0..size {
    if rng.below(5) == 0 { sample.add_penalty(home, 1 + rng.below(2), "") }
    for away in 0..size {
      for grid in 0..sample.results.size {
        if sample.cell_refusal(grid, home, away) is none {
          sample.record(grid, home, away, random_outcome(edit rng))
        }
      }
    }
  }

  for team in 0..size { sample.set_withdrawn(team, rng.below(8) == 0) }

  var tiebreakers = copy Tiebreaker.all[..]
  rng.shuffle(edit tiebreakers)
  tiebreakers.truncate(rng.below(tiebreakers.size + 1))
  sample.rules = Rules {
    win_points: rng.below(4),
    draw_points: rng.below(2),
    forfeit_goals: rng.below(3),
    tiebreakers,
  }

  sample
}

// The same, with names that aren't in the order of the grid, and don't all begin with a capital.
pub fn random_named_league(seed: u64, meetings: Meetings = 2) -> League {
  var rng = random.new(seed), sample = random_league(seed, meetings)
  var names = ["Ash", "birch", "Cedar", "Dale", "elm", "Fir", "Gorse"]
  rng.shuffle(edit names)
  for team in 0..sample.teams.size { sample.rename_team(team, names[team]) }
  sample
}

// Two, which most leagues have, and one of the other numbers.
pub fn some_meetings(seed: Size) -> [Meetings; 2] { [2, [1, 3, 4, 5, 6][seed % 5]] }

fn random_outcome(edit rng: random.Rng) -> Outcome? {
  match rng.below(16) {
    0 => :home_forfeit
    1 => :away_forfeit
    2 => :double_forfeit
    3..=6 => none
    else => :score(rng.below(3), rng.below(3))
  }
}
