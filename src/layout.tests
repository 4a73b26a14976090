import random
import ./desk { Desk, right }
import ./league { League }

// Every team has the same points, and the scores have three digits.
fn high_scoring_league(edit rng: random.Rng) -> League {
  var season = League.new()
  size = 2 + rng.below(7)
  for team in 0..size {
    season.add_team("{Char(u8(65 + team))}{"x".repeat(rng.below(16))}")
  }

  for home in 0..size {
    for away in 0..home {
      (more, fewer) = (200 + rng.below(100), 100 + rng.below(100))
      season.record(home, away, :score(more, fewer))
      season.record(away, home, :score(fewer + 1, fewer))
    }
  }

  season.rules.win_points = 123
  season
}

// The words that have a digit in them, apart from those that show that they've been cut.
fn numbers(screen: Str) -> Set<Text> {
  var found = Set<Text>()
  for word in screen.replace("│", " ").words() {
    if word.bytes.any(byte => byte.is_digit()) and not word.contains("…") { found.add(word) }
  }

  found
}

test "a number on a screen of any width is one that a very wide screen has too" {
  columns = each(20..=100)
  var rng = random.new(u64(columns))
  season = high_scoring_league(edit rng)
  keys = each("", "\t", "t")
  whole = numbers(Desk.new(season, (250, 40)).press(keys))

  var screen = Desk.new(season, (columns, 40))
  var seen = numbers(screen.press(keys))
  if keys == "t" {
    for _ in season.teams { seen.add_all(numbers(screen.press(right))) }
  }

  expect seen.difference(whole).keys() == []

  // On an ordinary terminal, each of a tie's games can be scrolled into sight.
  if keys == "t" and columns >= 80 { expect whole.difference(seen).keys() == [] }
}
