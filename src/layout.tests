import random
import ./desk { Desk, right }
import ./league { League }
import ./plain_pages { squeezed }
import ./report
import ./rules { Meetings }

// Every team has the same points, and the scores have three digits.
fn high_scoring_league(edit rng: random.Rng, meetings: Meetings) -> League {
  var season = League.new()
  season.set_meetings(meetings)
  size = 2 + rng.below(7)
  for team in 0..size {
    season.add_team("{Char(u8(65 + team))}{"x".repeat(rng.below(16))}")
  }

  for home in 0..size {
    for away in 0..home {
      for grid in 0..season.results.size {
        (more, fewer) = (200 + rng.below(100), 100 + rng.below(100))
        season.record(grid, home, away, :score(more, fewer))
        season.record(grid, away, home, :score(fewer + 1, fewer))
      }
    }
  }

  season.rules.win_points = 123
  season
}

// The words that have a digit in them, apart from those that show that they've been cut.
fn numbers(screen: Str) -> Set<Text> {
  var found = Set<Text>()
  for word in screen.replace("│", " ").words() {
    if word.bytes.any(byte => byte.is_digit()) and not word.contains("…") { found.add(word) }
  }

  found
}

test "a number on a screen of any width is one that a very wide screen has too" {
  columns = each(20..=100)
  var rng = random.new(u64(columns))
  season = high_scoring_league(edit rng, each(2, 4))
  keys = each("", "\t", "t")
  whole = numbers(Desk.new(season, (250, 40)).press(keys))

  var screen = Desk.new(season, (columns, 40))
  var seen = numbers(screen.press(keys))
  if keys == "t" {
    for _ in season.teams { seen.add_all(numbers(screen.press(right))) }
  }

  expect seen.difference(whole).keys() == []

  // On an ordinary terminal, each of a tie's games can be scrolled into sight.
  if keys == "t" and columns >= 80 { expect whole.difference(seen).keys() == [] }
}

fn league_with(names: [Text]) -> League {
  var season = League.new()
  for name in names { season.add_team(name) }
  season
}

test "a club's two teams keep the ends of their names" {
  names: List<Text> = [
    "Red Lion Wanderers A",
    "Red Lion Wanderers B",
    "Kings Head Rovers",
    "Plough",
  ]
  var screen = Desk.new(league_with(names))
  lines = screen.press("2-1\r").lines().map(line => squeezed(line))
  expect lines[3].contains("1 Red Lion …s A 1 +1 3")
  expect lines[4].contains("2= Kings Head R… 0 0 0")
  expect lines[6].contains("4 Red Lion …s B 1 -1 0")

  expect lines[3].starts_with("│ Red Red King Plou │")
  expect lines[4].starts_with("│1 Red Lio…s A ░░░")
  expect lines[5].starts_with("│2 Red Lio…s B ·")
  expect lines[6].starts_with("│3 Kings Head… ·")

  exported = report.text(screen.state.book.season)
  expect names.all(name => exported.contains(name)) and not exported.contains("…")
}

// Names of one word that begin with Q, and are often alike at the start, the end or both.
fn similar_names(edit rng: random.Rng) -> List<Text> {
  var names = List<Text>()
  for _ in 0..7 {
    stem = "Queensbury-and-District-Wanderers".first_bytes([2, 5, 9, 12, 19, 33][rng.below(6)])
    names.push_unique("{stem}{["", "-A", "-B", "-Old-Boys", "-New-Boys"][rng.below(5)]}")
  }

  names
}

// The names that come after a row's number or place, from top to bottom.
fn row_names(lines: [Str]) -> List<Text> {
  var found = List<Text>()
  for line in lines {
    words =
      line.replace("│", " ").replace("╭", " ").replace("╰", " ").words().map(word => Text(word))
    if words is [_, "(withdrawn)", ..] { found.push(words[0]) }
    if words is [number, name, ..] and number[0].is_digit() and name.starts_with("Q") {
      found.push(name)
    }
  }

  found
}

// How one of these names should look in this many columns: cut at its end, unless another would
// then look the same.
fn plain_label(name: Str, names: [Text], width: Size) -> Text {
  if name.size <= width { return name }

  start = name.first_bytes(width - 1)
  if names.count(other => other.size > width and other.starts_with(start)) == 1 {
    "{start}…"
  } else {
    "{name.first_bytes(width - 4)}…{name.last_bytes(3)}"
  }
}

test "in every table, names that would look the same keep their ends, and no others do" {
  columns = each(60..=140)
  var rng = random.new(u64(columns))
  names = similar_names(edit rng)
  var season = league_with(names)
  if names.size > 2 { season.set_withdrawn(0, rng.below(2) == 0) }

  var screen = Desk.new(season, (columns, 30))
  ranked = screen.state.book.ranked.rows.map(row => names[row.team])
  withdrawn = names.filter(name => not ranked.has(name))
  panes = screen.press("").lines().map(line => line.cut_text("││"))
  focused =
    screen.press("\t").lines().filter_map(line => line.cut_text("││").1).map(part => Text(part))
  tie = screen.press("t")

  tables: [(List<Text>, List<Text>); 4] = [
    (row_names(panes.map(pane => pane.0)), names),
    (row_names(panes.filter_map(pane => pane.1)), ranked + withdrawn),
    (row_names(focused.map(part => part[..])), ranked + withdrawn),
    (row_names(tie.lines()), ranked),
  ]
  for (shown, listed) in tables {
    width = shown.map(label => label.char_count()).max() else panic("a table has no rows")
    expect shown == listed.map(name => plain_label(name, names, width))
  }
}

test "an end is three characters as a person sees them, if there's room for it" {
  (first, second, width, expected) = each(
    ("Athletic Ce\u{301} A", "Athletic Ce\u{301} B", 8, "Athl…e\u{301} A"),
    ("E\u{301}toile Rouge A", "Étoile Rouge B", 8, "E\u{301}toi…e A"),
    ("東京蹴球倶楽部一軍", "東京蹴球倶楽部二軍", 12, "東京…部一軍"),
    ("東京蹴球倶楽部一軍", "東京蹴球倶楽部二軍", 6, "東京…"),
    ("Rovers A", "Rovers B", 4, "…s A"),
    ("Rovers A", "Rovers B", 3, "Ro…"),
    ("Rovers…", "Rovers B", 7, "Rovers…"),
  )
  expect short_names(league_with([first, second]), width)[0] == expected
}
