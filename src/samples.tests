// Leagues for the other tests.
import ./league { League }
import ./rules { Count }

// Builds a league from its teams' names, as in "A B C", and games such as "A 2-1 B".
pub fn league_of(names: Str, games: [Str] = []) -> League {
  var sample = League.new()
  for name in names.words() {
    sample.add_team(name) catch e { panic("{e.message}") }
  }

  for game in games {
    [home, score, away] = game.words().list() else panic("a game has three words")
    [first, second] = score.split('-').map(goals => count(goals)) else panic("a score has a dash")
    sample.record(id(sample, home), id(sample, away), :score(first, second)) catch e {
      panic("{e.message}")
    }
  }

  sample
}

pub fn id(sample: League, name: Str) -> Size { sample.find_team(name) else panic("no {name}") }

fn count(digits: Str) -> Count { Count(digits.to_int() else panic("{digits} isn't a number")) }

// Ash, Birch and Cedar each beat one of the others. Head-to-head goal difference puts Ash first and
// leaves the other two level. Cedar scored more in those games, but Birch beat Cedar.
pub fn three_way_tie() -> League {
  league_of("Cedar Dale Birch Ash", ["Ash 3-0 Birch", "Birch 2-0 Cedar", "Cedar 4-3 Ash"])
}
