import random
import ./desk { Desk, down, escape, left, right, up }
import ./league { Outcome }
import ./model
import ./plain_pages { squeezed }
import ./rules { Meetings }
import ./samples {
  id, league_meeting, league_of, many_teams, random_named_league, some_meetings, three_teams,
  three_way_tie,
}

// The pane's lines that aren't blank, without its borders.
fn shown(screen: Str) -> List<Text> {
  inside = screen.lines().filter(line => line.starts_with("│"))
  lines: List<Text> = inside.map(line => line.trim_prefix("│").trim_suffix("│").trim())
  lines.filter(line => not line.is_empty())
}

test "a tie shows the games among just its teams, and again after a restart" {
  var season = three_way_tie()
  season.record(0, id(season, "Dale"), id(season, "Cedar"), :double_forfeit)
  expect shown(Desk.new(season).press("\t\r")) == [
    "Games among these 3 teams",
    "#  Team   P  W  D  L  F  A  GD  Pts │ Ash  Birch  Cedar",
    "1  Ash    2  1  0  1  6  4  +2    3 │ ░░░    3-0      ·",
    "2  Birch  2  1  0  1  2  3  -1    3 │   ·    ░░░    2-0",
    "3  Cedar  2  1  0  1  4  5  -1    3 │ 4-3      ·    ░░░",
    "Ash, Birch and Cedar are level on 3 points. They are equal on head-to-head",
    "points (3 each). Separated by head-to-head goal difference: Ash +2, Birch",
    "-1, Cedar -1.",
    "Restart: games among the 2 still level",
    "#  Team   P  W  D  L  F  A  GD  Pts │ Birch  Cedar",
    "2  Birch  1  1  0  0  2  0  +2    3 │   ░░░    2-0",
    "3  Cedar  1  0  0  1  0  2  -2    0 │     ·    ░░░",
    "Birch and Cedar are still level, so the tiebreakers restart with just these",
    "teams. Separated by head-to-head points: Birch 3, Cedar 0.",
  ]
}

test "with several grids, a team has a row of home games for each" {
  season = league_meeting(3, "Ash Birch", [["Ash 2-0 Birch", "Birch 3-0 Ash"], ["Ash 1-1 Birch"]])
  expect shown(Desk.new(season).press("t"))[1..8] == [
    "#  Team   P  W  D  L  F  A  GD  Pts │ Birch  Ash",
    "1  Birch  3  1  1  1  4  3  +1    4 │",
    "at home in grid 1 │   ░░░  3-0",
    "at home in grid 2 │   ░░░    ×",
    "2  Ash    3  1  1  1  3  4  -1    4 │",
    "at home in grid 1 │   2-0  ░░░",
    "at home in grid 2 │   1-1  ░░░",
  ]
}

test "a team that isn't level with another has no tie to open" {
  expect Desk.new(three_way_tie()).press("\t{down}\r").contains("Dale isn't in a tie.")
  expect Desk.new(league_of("A B", ["A 1-0 B"])).press("t").contains("No teams are level")
}

test "t goes through the ties" {
  var screen = Desk.new(league_of("A B C D", ["A 1-0 B", "C 2-0 D"]))
  in_grid = screen.press("")
  expect screen.press("t").contains("Tie for 1st place, on 3 points")
  expect screen.press("t").contains("Tie for 3rd place, on 0 points")
  expect screen.press("t").contains("Tie for 1st place")
  expect screen.press(escape) == in_grid
}

test "a large tie scrolls both ways" {
  var screen = Desk.new(many_teams(30))
  expect not shown(screen.press("t"))[1].contains("T9")

  headings = shown(screen.press(right.repeat(40)))[1]
  expect headings.starts_with("#   Team") and headings.contains("T9")
  expect screen.press(down.repeat(40)).contains("share 1st place")
}

test "scrolling sideways doesn't cut the start off a score" {
  var season = league_of("A B C D E F G H I J K L", ["A 121-99 B", "B 121-99 A"])
  season.rules.win_points = 0

  scrolled = Desk.new(season).press("t{right}")
  expect scrolled.contains(" 121-99 ") and not scrolled.contains(" 1-99 ")
}

fn plain_cell(result: Outcome?) -> Text {
  match result {
    some(:score(home, away)) => "{home}-{away}"
    some(:home_forfeit) => "F-W"
    some(:away_forfeit) => "W-F"
    some(:double_forfeit) => "F-F"
    none => "·"
  }
}

fn plain_page(season: League, rounds: [plain_pages.Round]) -> Text {
  var words = List<Text>()
  for index, round in rounds {
    teams = round.teams.map(line => line.team)
    words.push(
      if index == 0 {
        "Games among these {teams.size} teams"
      } else {
        "Restart: games among the {teams.size} still level"
      }
    )
    words.push("# Team P W D L F A GD Pts │")
    for team in teams { words.push(season.teams[team].name) }

    for line in round.teams {
      figures = plain_pages.figures(season, line.team, teams)
      points = model.worth(model.games_that_count(season), :head_to_head_points, teams, line.team)
      words.push("{line.label} {season.teams[line.team].name} {figures} {points} │")
      for index_of_grid, grid in season.results {
        if season.meetings > 2 { words.push("at home in grid {index_of_grid + 1} │") }
        has_one_game = season.meetings % 2 == 1 and index_of_grid == season.results.size - 1
        for away in teams {
          words.push(
            if away == line.team {
              "░░░"
            } else if has_one_game and grid[away][line.team] is not none {
              "×"
            } else {
              plain_cell(grid[line.team][away])
            }
          )
        }
      }
    }

    words.push(round.note)
  }

  words.join(" ")
}

test "t shows each tie in turn, with the plain model's tables and notes" {
  var restarts = Map<Size, Int>()
  for seed in 0..150 {
    for meetings in some_meetings(seed) {
      season = random_named_league(u64(seed), meetings)
      var screen = Desk.new(season, (110, 160))
      for level in plain_pages.levels(season) {
        rounds = plain_pages.rounds(season, level)
        if rounds.is_empty() { continue }
        expect squeezed(shown(screen.press("t")).join(" ")) == plain_page(season, rounds)
        restarts.get_or_insert(season.results.size, 0) += rounds.size - 1
      }
    }
  }

  expect restarts[1] > 10 and restarts[2] > 0 and restarts[3] > 0
}

test "a score that's typed after looking at a tie goes in the cell where the cursor was" {
  var screen = Desk.new(three_teams())
  _ = screen.press("2-1{down}{down}{left}1-0{right}")
  expect screen.press("t").contains("Tie for 1st place")

  expect screen.press("{escape}4-4\r").contains("3 of 6 games")
  expect screen.season() == three_teams(["Ash 2-1 Birch", "Cedar 1-0 Ash", "Cedar 4-4 Birch"])
  expect screen.points() == [("Cedar", 4), ("Ash", 3), ("Birch", 1)]
}

test "Esc goes back to the grid or the standings, with the same team selected" {
  var screen = Desk.new(league_of("Ash Birch Cedar Dale", ["Ash 2-1 Birch", "Cedar 1-0 Dale"]))
  _ = screen.press("{down}{right}")
  expect screen.press("t").contains("Tie for 1st place")
  expect screen.press("t").contains("Tie for 3rd place")
  expect screen.press(escape).contains("Birch v Cedar: no result")

  expect screen.press("\t").contains("Birch is 3rd")
  for (key, title) in [("t", "Tie for 1st place"), ("\r", "Tie for 3rd place")] {
    expect screen.press(key).contains(title)
    expect screen.press(escape).contains("Birch is 3rd")
    expect screen.state.pane is :standings and screen.state.tie_page is none
  }
}

test "Esc closes the help before the tie, and the selected team outlasts the rules too" {
  var screen = Desk.new(three_teams())
  standings_before = screen.press("\t{down}")
  tie = screen.press("t")
  expect standings_before.contains("Birch is joint 1st") and tie.contains("Tie for 1st place")
  expect screen.press("?").contains("Esc closes this.")
  expect screen.press(escape) == tie
  expect screen.press(escape) == standings_before

  expect screen.press("r{escape}").contains("Birch doesn't play itself.")
  expect screen.state.pane is :grid
}

test "whatever I look at in the ties, going back leaves me exactly where I was" (
  seed: u64,
  meetings: Meetings,
) {
  var rng = random.new(seed), screen = Desk.new(random_named_league(seed, meetings))
  if screen.state.book.ranked.ties.is_empty() { return }

  for _ in 0..4 {
    if screen.state.pane is :grid { _ = screen.press("g") }
    for _ in 0..6 {
      _ = screen.press([up, down, down, left, right, "\t"][rng.below(6)])
    }

    (before, was) = (screen.press(""), copy screen.state)

    has_own = was.pane is :standings and was.book.ranked.tie_of(was.team) is not none
    expect screen.press(if has_own and rng.below(2) == 0 { "\r" } else { "t" }).contains("Tie for")
    for _ in 0..rng.below(6) {
      keys: [Text; 7] = ["t", "t", down, right, "\t", "?{escape}", "e{escape}"]
      _ = screen.press(keys[rng.below(keys.size)])
    }

    _ = screen.press(if rng.below(2) == 0 { escape } else { "\r" })
    now = screen.state
    expect (now.tie_page, now.pane, now.grid, now.team, now.opponent)
      == (was.tie_page, was.pane, was.grid, was.team, was.opponent)
    expect screen.press("") == before and screen.state.book == was.book
  }
}
