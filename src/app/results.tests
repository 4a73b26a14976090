import ../desk { Desk, after_typing, backspace, delete, down, escape, left, right }
import ../plain_pages { squeezed }
import ../samples { league_meeting, league_of, three_teams }

test "a result can be corrected, cleared and brought back" {
  played = league_of("A B", ["A 2-1 B"])
  expect after_typing(played, "\r{backspace}5\r") == league_of("A B", ["A 2-5 B"])
  expect after_typing(played, "7-7{escape}") == played
  expect after_typing(played, each(delete, "{delete}uyU")) == league_of("A B")
  expect after_typing(played, "{delete}uy") == played
}

test "scores, forfeits and clearing act on the grid on show alone" {
  first = ["A 2-1 B", "A 1-1 C", "B 0-0 C"]
  typed = after_typing(league_meeting(4, "A B C", [first]), "g0-4{right}{delete}{down}fh\r")
  var expected = league_meeting(4, "A B C", [first, ["A 0-4 B"]])
  expected.record(1, 1, 2, :home_forfeit)
  expect typed == expected
}

test "the cell opposite a pair's one game looks locked, and refuses anything by naming that game" {
  season = league_meeting(1, "Ash Birch Cedar", [["Ash 2-1 Birch"]])
  var screen = Desk.new(season)
  shown = screen.press("{down}{left}")
  expect squeezed(shown.lines()[5]).starts_with("│2 Birch × ░░░ ·")
  expect shown.contains("This game is in the opposite cell: Ash 2-1 Birch")

  keys = each("1", "1-2\r", "1-2{right}", "\r", "f", delete, backspace)
  expect screen.press(keys).contains("Locked by Ash 2-1 Birch, since a pair has one game")
  expect screen.state.book.revision == 0 and screen.state.dialog is none
}

test "with several grids, a result that replaces a different one says what it replaced" {
  var screen = Desk.new(league_meeting(3, "A B", [["A 2-1 B"]]))
  expect screen.press("0-4\r").contains("A 0-4 B in grid 1. It replaced A 2-1 B.")
  expect screen.press("fa\r").contains("A v B: B forfeited in grid 1. It replaced A 0-4 B.")
  expect screen.press("1-1{down}").contains("A 1-1 B in grid 1. It replaced A v B: B forfeited.")
}

test "nothing is said to be replaced by the same result or in an empty cell, or by clearing one" {
  (meetings, keys) = each((3, "2-1\r"), (3, "\r\r"), (3, "g0-4\r"), (3, delete), (2, delete))
  season = league_meeting(Meetings(meetings), "A B", [["A 2-1 B"]])
  expect not Desk.new(season).press(keys).contains("replaced")
}

// The line under the panes, in a league where that begins with Ash.
fn message(screen: Str) -> Text {
  screen.lines().filter(line => line.starts_with("Ash")).join("\n")
}

test "with one grid, a result that replaces a different one says so, and names no grid" {
  var screen = Desk.new(three_teams())
  expect message(screen.press("2-1\r")) == "Ash 2-1 Birch"
  expect message(screen.press("0-3\r")) == "Ash 0-3 Birch. It replaced Ash 2-1 Birch."
  expect message(screen.press("0-3\r")) == "Ash 0-3 Birch"
  expect message(screen.press("fh\r")) == "Ash v Birch: Ash forfeited. It replaced Ash 0-3 Birch."
}

// Each way to fill a cell: its keys, and how it's described.
const fillings: List<(Text, Text)> = [
  ("2-1", "Ash 2-1 Birch"),
  ("1-2", "Ash 1-2 Birch"),
  ("0-3", "Ash 0-3 Birch"),
  ("fh", "Ash v Birch: Ash forfeited"),
  ("fa", "Ash v Birch: Birch forfeited"),
  ("fb", "Ash v Birch: both forfeited"),
]

test "in any league and grid, no result gives way to a different one without being named" {
  (meetings, turns) = (each(1..=6), each(0..3))
  if 2 * turns >= meetings { return }

  var start = Desk.new(league_meeting(Meetings(meetings), "Ash Birch"))
  _ = start.press("g".repeat(turns))
  place = if meetings > 2 { " in grid {turns + 1}" } else { "" }
  for (first_keys, first) in fillings {
    for (second_keys, second) in fillings {
      var screen = copy start
      _ = screen.press("{first_keys}\r")
      expect screen.state.notice?.text == "{first}{place}"

      // A score can be ended by moving, too.
      ending = if second_keys.starts_with("f") or meetings % 2 == 0 { "\r" } else { down }
      replaced = if second == first { "" } else { ". It replaced {first}." }
      expect squeezed(screen.press("{second_keys}{ending}"))
        .contains("{second}{place}{replaced} tab standings")
    }
  }
}
