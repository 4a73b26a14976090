import ./desk {
  Desk, after_typing, backspace, delete, down, end_key, escape, home_key, left, page_down, page_up,
  pasting, right, setting_meetings,
}
import ./plain_pages
import ./rules { Meetings }
import ./samples { league_meeting, league_of, three_teams }

const refusal = "Type a score such as 2-1, home team first, with numbers up to 999,999."

test "a score that's typed onto the end of another is refused" {
  var screen = Desk.new(three_teams())
  expect screen.press("2-1\r\r3-0\r").contains(refusal) and screen.cell() == "2-13-0"

  _ = screen.press(escape)
  first = screen.state.book.ranked.rows[0]
  expect screen.cell() == "2-1" and screen.state.name_of(first.team) == "Ash" and first.points == 3

  _ = screen.press("3-0\r")
  expect screen.season() == three_teams(["Ash 3-0 Birch"])
}

test "the next card doesn't run on from a number that was refused" {
  var screen = Desk.new(three_teams())
  expect screen.press("21{each("\r", right)}0-3\r").contains(refusal)
  expect screen.cell() == "21\u{fffd}0-3" and screen.state.book.revision == 0
}

test "a refused score can be completed or corrected" {
  typed = each("2\r-1", "2\r 1", "2-\r1", "3\r{backspace}2-1", "21\r{backspace}-1")
  expect after_typing(three_teams(), "{typed}\r") == three_teams(["Ash 2-1 Birch"])
  expect after_typing(three_teams(), "15\r{backspace}0-2\r") == three_teams(["Ash 10-2 Birch"])
}

test "a score with a shoot-out after it is refused, until that's erased" {
  var screen = Desk.new(three_teams())
  refused = screen.press("2-2 (4-3)\r")
  expect refused.contains(refusal) and refused.contains("0 of 6 games played")

  _ = screen.press("{backspace.repeat(6)}\r")
  expect screen.season() == three_teams(["Ash 2-2 Birch"])
  expect screen.state.book.ranked.rows.map(row => row.points) == [1, 1, 0]
}

test "text that isn't two whole numbers is refused, and shown as it was typed" {
  typed = each("3.5-4", "1o-2", "2½-1½", "1 0-2", "2-1-3", "2--1", "2-:1", "2 1 3", "2-+1", "2-１")
  var screen = Desk.new(three_teams())
  expect screen.press("{typed}{each("\r", right)}").contains(refusal) and screen.cell() == typed
  expect (screen.state.team, screen.state.opponent) == (0, 1)
  expect screen.season() == three_teams()
}

test "a slip before the first digit is refused with the rest" {
  typed = each("l0-2", "-1-2", ".5-1", "½1-2")
  var screen = Desk.new(three_teams())
  expect screen.press("{typed}\r").contains(refusal) and screen.cell() == typed
  expect screen.season() == three_teams()
}

test "a paste begins a score" {
  typed = each(pasting("10-2"), "{pasting("1")}0-2")
  expect after_typing(three_teams(), "{typed}\r") == three_teams(["Ash 10-2 Birch"])
}

test "a dash, a colon or spaces separate the numbers" {
  typed = each("2-1", "2:1", "2 1", "2 - 1", "02-01", "2-1 ", "2   1", "\r 2 :1")
  expect after_typing(three_teams(), "{typed}\r") == three_teams(["Ash 2-1 Birch"])
}

test "the largest numbers are recorded, however many zeros come first" {
  typed = "999999-{"0".repeat(30)}999999\r"
  expect after_typing(three_teams(), typed) == three_teams(["Ash 999999-999999 Birch"])
}

test "a letter in a score isn't a command" {
  letter = each("w", "a", "e", "f", "g", "n", "p", "q", "r", "t", "u", "U", "x", "?")
  var screen = Desk.new(three_teams())
  _ = screen.press("2-1{letter}")
  expect screen.cell() == "2-1{letter}" and screen.season() == three_teams()

  _ = screen.press("{backspace}\r")
  expect screen.season() == three_teams(["Ash 2-1 Birch"])
  expect not screen.session.has_quit()
}

test "a letter in a score isn't a command in a locked cell either" {
  var season = three_teams()
  season.set_withdrawn(1, true)
  expect after_typing(season, "{each("", left)}{each("3-0 w/o", "2-1 aet")}\r") == season
}

test "a score in a locked cell stays there, refused, when the cursor is moved" {
  var screen = Desk.new(three_teams())
  expect screen.press("{left}2-1{right}").contains("A team doesn't play itself.")
  expect screen.cell() == "2-1" and screen.state.opponent == 0
}

test "what's pasted into a score is part of it" {
  var screen = Desk.new(three_teams())
  expect screen.press("3{pasting(".5")}-4\r").contains(refusal) and screen.cell() == "3.5-4"
}

test "a pasted tab or line break is shown as a mark, and isn't a space" {
  var screen = Desk.new(three_teams())
  pasted = pasting("{each("\t", "\n", "\r")}1")
  expect screen.press("2{pasted}\r").contains(refusal)
  expect screen.cell() == "2\u{fffd}1" and screen.state.book.revision == 0
}

test "a key that has no use in a score doesn't join the digits on either side of it" {
  (tab, shift_right, ctrl_j, ctrl_u) = ("\t", "\x1b[1;2C", "\n", "\x15")
  var screen = Desk.new(three_teams())
  expect screen.press("2{each(tab, shift_right, ctrl_j, ctrl_u)}1-0\r").contains(refusal)
  expect screen.cell() == "2\u{fffd}1-0" and screen.state.book.revision == 0
}

test "Backspace works on a terminal that sends it as Ctrl-H" {
  expect after_typing(three_teams(), "2\x083-1\r") == three_teams(["Ash 3-1 Birch"])
}

test "an empty entry changes nothing" {
  var screen = Desk.new(three_teams(["Ash 2-1 Birch"]))
  expect not screen.press("\r{backspace.repeat(4)}\r").contains(refusal)
  expect screen.cell() == "2-1" and screen.state.score is none and screen.state.book.revision == 0
}

test "the end of an entry that's wider than the grid is shown" {
  var screen = Desk.new(three_teams())
  shown = screen.press("2-1 after extra time, and a replay was ordered by the committee\r")
  expect shown.contains(refusal) and screen.cell().ends_with("by the committee")
  expect screen.cell().starts_with("…") and shown.lines()[3].contains("Birch")
}

type Columns = Int where 50 <= it <= 130

test "the cell shows an entry or its end, with the caret just after it" (
  columns: Columns,
  choices: List<u8>,
  repeats: u8,
) {
  pieces = choices.first_items(8).map(choice => ["7", "-", "w", "½", "三", "e\u{301}"][choice % 6])
  typed = "2{pieces.join("").repeat(repeats % 16)}"
  var screen = Desk.new(three_teams(), (columns, 24))
  _ = screen.press("{each("", right)}{typed}")
  cell = screen.cell()
  expect cell == typed
    or (cell.size > "…".size and "…{typed.last_bytes(cell.size - "…".size)}" == cell)

  frame = screen.render()
  (column, row) = frame.cursor else panic("the caret is hidden")
  before_caret = layout.abbreviated(frame.text().lines()[row], column)
  expect before_caret.ends_with(cell)
}

test "each result is drawn where its home team's row meets its away team's column" {
  var season = three_teams(["Ash 1-2 Birch", "Birch 3-4 Ash", "Cedar 5-6 Birch"])
  season.record(0, 0, 2, :home_forfeit)
  lines = Desk.new(season).press("").lines()[2..7]
  expect lines
      .map(line => line.split_text("│").get(1) else "")
      .map(line => plain_pages.squeezed(line))
    == [
      "1 2 3",
      "Ash Birc Ceda",
      "1 Ash ░░░ 1-2 F-W",
      "2 Birch 3-4 ░░░ ·",
      "3 Cedar · 5-6 ░░░",
    ]
}

test "on a narrow screen, a score is whole or visibly cut" {
  season = three_teams(["Ash 21-150 Birch"])
  for columns in 30..45 {
    var screen = Desk.new(season, (columns, 24))
    cell = screen.cell()
    expect cell == "21-150" or cell == "" or cell.ends_with("…")
  }
}

test "a page is ten rows, and Home and End go to the ends of a row" {
  names = List.filled_by(25, index => "T{index + 1}").join(" ")
  var screen = Desk.new(league_of(names))
  expect screen.press("").contains("T1 v T2: no result")
  expect screen.press(page_down).contains("T11 v T2: no result")
  expect screen.press(end_key).contains("T11 v T25: no result")
  expect screen.press(page_down.repeat(2)).contains("T25 doesn't play itself.")
  expect screen.press(home_key).contains("T25 v T1: no result")
  expect screen.press(page_up).contains("T15 v T1: no result")

  _ = screen.press("2-1{page_up}")
  expect screen.season() == league_of(names, ["T15 2-1 T1"])
  expect (screen.state.team, screen.state.opponent) == (4, 0)
}

test "g goes round the grids, and leaves the cursor on the same teams" {
  var screen = Desk.new(league_meeting(5, "A B C", [["B 1-0 C"]]))
  expect screen.press("{down}{right}").contains("grid 1 of 3") and screen.cell() == "1-0"
  expect screen.press("g").contains("Results, grid 2 of 3: home ↓  away →") and screen.cell() == "·"
  expect screen.press("g").contains("grid 3 of 3")
  expect screen.press("g").contains("grid 1 of 3") and screen.cell() == "1-0"
}

test "with one grid, g only says so" {
  var screen = Desk.new(league_meeting(each(1, 2), "A B"))
  shown = screen.press("g")
  expect shown.contains("There's only one grid.") and shown.contains("Results: home ↓  away →")
  expect screen.state.score is none and screen.state.book.revision == 0
}

test "the title says which grid is shown, even beside wide standings" {
  season = league_meeting(3, "Queensbury-and-District-Wanderers Birch")
  expect Desk.new(season, (each(80..=130), 24)).press(each("g", "g\t")).contains("grid 2 of 2")
}

test "scores, forfeits and clearing act on the grid on show alone" {
  first = ["A 2-1 B", "A 1-1 C", "B 0-0 C"]
  typed = after_typing(league_meeting(4, "A B C", [first]), "g0-4{right}{delete}{down}fh\r")
  var expected = league_meeting(4, "A B C", [first, ["A 0-4 B"]])
  expected.record(1, 1, 2, :home_forfeit)
  expect typed == expected
}

test "a league opens on the last grid that has a score, or else the first" {
  expect Desk.new(league_meeting(6, "A B")).press("").contains("grid 1 of 3")

  var season = league_meeting(6, "A B", [["A 1-0 B"], ["B 1-0 A"]])
  season.set_withdrawn(0, each(false, true))
  expect Desk.new(season).press("").contains("grid 2 of 3")
}

test "if the grid on show goes, by a change, an undo or a redo, the last one left is shown" {
  (meetings, keys) = each(
    (6, "gg{setting_meetings(4)}"),
    (4, "{setting_meetings(6)}gguy"),
    (6, "{setting_meetings(4)}uyggU"),
  )
  expect Desk.new(league_meeting(Meetings(meetings), "A B")).press(keys).contains("grid 2 of 2")
}

test "the cell opposite a pair's one game looks locked, and refuses anything by naming that game" {
  season = league_meeting(1, "Ash Birch Cedar", [["Ash 2-1 Birch"]])
  var screen = Desk.new(season)
  shown = screen.press("{down}{left}")
  expect plain_pages.squeezed(shown.lines()[5]).starts_with("│2 Birch × ░░░ ·")
  expect shown.contains("This game is in the opposite cell: Ash 2-1 Birch")

  keys = each("1", "1-2\r", "1-2{right}", "\r", "f", delete, backspace)
  expect screen.press(keys).contains("Locked by Ash 2-1 Birch, since a pair has one game")
  expect screen.state.book.revision == 0 and screen.state.dialog is none
}

test "with several grids, a result that replaces a different one says what it replaced" {
  var screen = Desk.new(league_meeting(3, "A B", [["A 2-1 B"]]))
  expect screen.press("0-4\r").contains("A 0-4 B in grid 1. It replaced A 2-1 B.")
  expect screen.press("fa\r").contains("A v B: B forfeited in grid 1. It replaced A 0-4 B.")
  expect screen.press("1-1{down}").contains("A 1-1 B in grid 1. It replaced A v B: B forfeited.")
}

test "nothing is said to be replaced by the same result or in an empty cell, or by clearing one" {
  (meetings, keys) = each((3, "2-1\r"), (3, "\r\r"), (3, "g0-4\r"), (3, delete), (2, delete))
  season = league_meeting(Meetings(meetings), "A B", [["A 2-1 B"]])
  expect not Desk.new(season).press(keys).contains("replaced")
}

// The line under the panes, in a league where that begins with Ash.
fn message(screen: Str) -> Text {
  screen.lines().filter(line => line.starts_with("Ash")).join("\n")
}

test "with one grid, a result that replaces a different one says so, and names no grid" {
  var screen = Desk.new(three_teams())
  expect message(screen.press("2-1\r")) == "Ash 2-1 Birch"
  expect message(screen.press("0-3\r")) == "Ash 0-3 Birch. It replaced Ash 2-1 Birch."
  expect message(screen.press("0-3\r")) == "Ash 0-3 Birch"
  expect message(screen.press("fh\r")) == "Ash v Birch: Ash forfeited. It replaced Ash 0-3 Birch."
}

// Each way to fill a cell: its keys, and how it's described.
const fillings: List<(Text, Text)> = [
  ("2-1", "Ash 2-1 Birch"),
  ("1-2", "Ash 1-2 Birch"),
  ("0-3", "Ash 0-3 Birch"),
  ("fh", "Ash v Birch: Ash forfeited"),
  ("fa", "Ash v Birch: Birch forfeited"),
  ("fb", "Ash v Birch: both forfeited"),
]

test "in any league and grid, no result gives way to a different one without being named" {
  (meetings, turns) = (each(1..=6), each(0..3))
  if 2 * turns >= meetings { return }

  var start = Desk.new(league_meeting(Meetings(meetings), "Ash Birch"))
  _ = start.press("g".repeat(turns))
  place = if meetings > 2 { " in grid {turns + 1}" } else { "" }
  for (first_keys, first) in fillings {
    for (second_keys, second) in fillings {
      var screen = copy start
      _ = screen.press("{first_keys}\r")
      expect screen.state.notice?.text == "{first}{place}"

      // A score can be ended by moving, too.
      ending = if second_keys.starts_with("f") or meetings % 2 == 0 { "\r" } else { down }
      replaced = if second == first { "" } else { ". It replaced {first}." }
      expect plain_pages.squeezed(screen.press("{second_keys}{ending}"))
        .contains("{second}{place}{replaced} tab standings")
    }
  }
}
