// Examples of typing a score. random_scores.tests types them at random, and refused_text.tests
// types where none can go.
import ../desk { Desk, after_typing, backspace, down, escape, left, pasting, right }
import ../samples { league_of, three_teams }

const refusal = "Type a score such as 2-1, home team first, with numbers up to 999,999."

test "a score goes in the cursor's cell, at Enter or when the cursor moves" {
  typed = after_typing(league_of("A B C"), "2-1{right}10 0{down}{left}{left}0:0\r")
  expect typed == league_of("A B C", ["A 2-1 B", "A 10-0 C", "B 0-0 A"])
}

test "what isn't a score stays in its cell to be corrected" {
  var screen = Desk.new(league_of("A B C"))
  expect screen.press("{each("2", "2-", "1000000-0")}{right}").contains("Type a score such as 2-1")
  expect screen.state.opponent == 1 and screen.state.draft is not none
  expect screen.season() == league_of("A B C")
}

test "nothing can be typed where a team meets itself" {
  expect Desk.new(league_of("A B")).press("{left}1").contains("A team doesn't play itself.")
}

test "a score that's typed onto the end of another is refused" {
  var screen = Desk.new(three_teams())
  expect screen.press("2-1\r\r3-0\r").contains(refusal) and screen.cell() == "2-13-0"

  _ = screen.press(escape)
  first = screen.state.book.ranked.rows[0]
  expect screen.cell() == "2-1" and screen.state.name_of(first.team) == "Ash" and first.points == 3

  _ = screen.press("3-0\r")
  expect screen.season() == three_teams(["Ash 3-0 Birch"])
}

test "the next card doesn't run on from a number that was refused" {
  var screen = Desk.new(three_teams())
  expect screen.press("21{each("\r", right)}0-3\r").contains(refusal)
  expect screen.cell() == "21\u{fffd}0-3" and screen.state.book.revision == 0
}

test "a refused score can be completed or corrected" {
  typed = each("2\r-1", "2\r 1", "2-\r1", "3\r{backspace}2-1", "21\r{backspace}-1")
  expect after_typing(three_teams(), "{typed}\r") == three_teams(["Ash 2-1 Birch"])
  expect after_typing(three_teams(), "15\r{backspace}0-2\r") == three_teams(["Ash 10-2 Birch"])
}

test "a score with a shoot-out after it is refused, until that's erased" {
  var screen = Desk.new(three_teams())
  refused = screen.press("2-2 (4-3)\r")
  expect refused.contains(refusal) and refused.contains("0 of 6 games played")

  _ = screen.press("{backspace.repeat(6)}\r")
  expect screen.season() == three_teams(["Ash 2-2 Birch"])
  expect screen.state.book.ranked.rows.map(row => row.points) == [1, 1, 0]
}

test "text that isn't two whole numbers is refused, and shown as it was typed" {
  typed = each("3.5-4", "1o-2", "2½-1½", "1 0-2", "2-1-3", "2--1", "2-:1", "2 1 3", "2-+1", "2-１")
  var screen = Desk.new(three_teams())
  expect screen.press("{typed}{each("\r", right)}").contains(refusal) and screen.cell() == typed
  expect (screen.state.team, screen.state.opponent) == (0, 1)
  expect screen.season() == three_teams()
}

test "a slip before the first digit is refused with the rest" {
  typed = each("l0-2", "-1-2", ".5-1", "½1-2")
  var screen = Desk.new(three_teams())
  expect screen.press("{typed}\r").contains(refusal) and screen.cell() == typed
  expect screen.season() == three_teams()
}

test "a paste begins a score" {
  typed = each(pasting("10-2"), "{pasting("1")}0-2")
  expect after_typing(three_teams(), "{typed}\r") == three_teams(["Ash 10-2 Birch"])
}

test "a dash, a colon or spaces separate the numbers" {
  typed = each("2-1", "2:1", "2 1", "2 - 1", "02-01", "2-1 ", "2   1", "\r 2 :1")
  expect after_typing(three_teams(), "{typed}\r") == three_teams(["Ash 2-1 Birch"])
}

test "the largest numbers are recorded, however many zeros come first" {
  typed = "999999-{"0".repeat(30)}999999\r"
  expect after_typing(three_teams(), typed) == three_teams(["Ash 999999-999999 Birch"])
}

test "a letter in a score isn't a command" {
  letter = each("w", "a", "e", "f", "g", "n", "p", "q", "r", "t", "u", "U", "x", "?")
  var screen = Desk.new(three_teams())
  _ = screen.press("2-1{letter}")
  expect screen.cell() == "2-1{letter}" and screen.season() == three_teams()

  _ = screen.press("{backspace}\r")
  expect screen.season() == three_teams(["Ash 2-1 Birch"])
  expect not screen.session.has_quit()
}

test "a letter in a score isn't a command in a locked cell either" {
  var season = three_teams()
  season.set_withdrawn(1, true)
  expect after_typing(season, "{each("", left)}{each("3-0 w/o", "2-1 aet")}\r") == season
}

test "a score in a locked cell stays there, refused, when the cursor is moved" {
  var screen = Desk.new(three_teams())
  expect screen.press("{left}2-1{right}").contains("A team doesn't play itself.")
  expect screen.cell() == "2-1" and screen.state.opponent == 0
}

test "what's pasted into a score is part of it" {
  var screen = Desk.new(three_teams())
  expect screen.press("3{pasting(".5")}-4\r").contains(refusal) and screen.cell() == "3.5-4"
}

test "a pasted tab or line break is shown as a mark, and isn't a space" {
  var screen = Desk.new(three_teams())
  pasted = pasting("{each("\t", "\n", "\r")}1")
  expect screen.press("2{pasted}\r").contains(refusal)
  expect screen.cell() == "2\u{fffd}1" and screen.state.book.revision == 0
}

test "a key that has no use in a score doesn't join the digits on either side of it" {
  (tab, shift_right, ctrl_j, ctrl_u) = ("\t", "\x1b[1;2C", "\n", "\x15")
  var screen = Desk.new(three_teams())
  expect screen.press("2{each(tab, shift_right, ctrl_j, ctrl_u)}1-0\r").contains(refusal)
  expect screen.cell() == "2\u{fffd}1-0" and screen.state.book.revision == 0
}

test "Backspace works on a terminal that sends it as Ctrl-H" {
  expect after_typing(three_teams(), "2\x083-1\r") == three_teams(["Ash 3-1 Birch"])
}

test "an empty draft changes nothing" {
  var screen = Desk.new(three_teams(["Ash 2-1 Birch"]))
  expect not screen.press("\r{backspace.repeat(4)}\r").contains(refusal)
  expect screen.cell() == "2-1" and screen.state.draft is none and screen.state.book.revision == 0
}

test "the end of a draft that's wider than the grid is shown" {
  var screen = Desk.new(three_teams())
  shown = screen.press("2-1 after extra time, and a replay was ordered by the committee\r")
  expect shown.contains(refusal) and screen.cell().ends_with("by the committee")
  expect screen.cell().starts_with("…") and shown.lines()[3].contains("Birch")
}
