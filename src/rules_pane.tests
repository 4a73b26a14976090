import unicode
import ./desk {
  Desk, after_typing, backspace, down, erase_line, escape, left, mid_season, pasting,
  printable_ascii, right, up, words_from,
}
import ./plain_pages { squeezed }
import ./rules { Rules }
import ./samples { league_meeting, league_of, three_teams, three_way_tie }

test "the name and the points are typed in" {
  typed = after_typing(league_of("A"), "r\r Two\r{down}2\r{down}\r{backspace}0\r{down}20\r")
  expect typed.name == "League Two"
  expect typed.rules == Rules { win_points: 2, draw_points: 0, forfeit_goals: 20 }
}

test "points that aren't a number are refused" {
  var screen = Desk.new(league_of("A"))
  expect screen.press("r{down}1.5\r").contains("Type a whole number")
  expect screen.press("{escape}{escape}").contains("Results") and screen.state.book.revision == 0
}

test "half a point for a draw is refused, and isn't read as 5" {
  var screen = Desk.new(league_of("A"))
  expect screen.press("r{down}{down}.5\r").contains("Type a whole number")
  expect screen.state.book.revision == 0
}

test "tiebreakers are moved, dropped and added, and the standings follow" {
  var season = three_way_tie()
  season.rules.tiebreakers = [:head_to_head_difference, :most_wins, :goals_scored]
  var screen = Desk.new(season)
  expect screen.press("r{down.repeat(7)}<<<").contains("1st  overall goals scored")
  expect screen.state.name_of(screen.state.book.ranked.rows[1].team) == "Cedar"

  expect screen.press(">{up} ").contains("Dropped head-to-head goal difference")
  expect screen.state.book.season.rules.tiebreakers == [:goals_scored, :most_wins]

  _ = screen.press(" >")
  expect screen.state.book.season.rules.tiebreakers
    == [:goals_scored, :most_wins, :head_to_head_difference]
}

test "the arrows move a tiebreaker, and Enter drops it or uses it after the others" {
  var screen = Desk.new(three_teams())
  expect screen.press("r{down.repeat(5)}{right}{right}").contains("3rd  head-to-head points")
  expect screen.press(left).contains("2nd  head-to-head points")
  expect screen.press("\r").contains("off  head-to-head points")

  used = screen.press("\r")
  expect used.contains("4th  overall goals scored") and used.contains("5th  head-to-head points")

  before = screen.state.book
  expect screen.press(right).contains("5th  head-to-head points") and screen.state.book == before
}

test "with every tiebreaker dropped, teams that are level share a place" {
  var screen = Desk.new(three_teams())
  _ = screen.press("r")
  for _ in 0..5 { _ = screen.press("{up.repeat(15)}{down.repeat(5)} ") }

  page = screen.export()
  expect page.lines()[4..7].all(line => line.starts_with("1= "))
  expect squeezed(page).contains(
    "Ash, Birch and Cedar are level on 0 points. Nothing separates them, so they share 1st place."
  )
  expect page.lines().last() == "Tiebreakers, in order: none."
}

test "r opens the rules and closes them, even before there are teams" {
  var screen = Desk.new(league_of(""))
  expect screen.press("{escape}r").contains("Points for a win")
  expect screen.press("{down}r").contains("There are no teams yet")
}

const to_meetings = "r{down.repeat(4)}"

test "the times that teams meet are set under the goals for a forfeit, as one step of undo" {
  var screen = Desk.new(league_of("A B C", ["A 2-1 B"]))
  lines = screen.press(to_meetings).lines()
  expect lines[5].contains("Goals for a forfeit") and lines[6].contains("Times teams meet     2")

  expect screen.press("5\r").contains("1 of 15 games played")
  expect screen.season() == league_meeting(5, "A B C", [["A 2-1 B"]])
  expect screen.press("u").contains(`Undo "Times teams meet: 5"?`)
  expect screen.press("y").contains("1 of 6 games played")
}

test "the meetings are a whole number from 1 to 6" {
  typed = each("0", "7", "2.5", "-1", "+3", "33", "3x", "1000000", "\r{backspace}")
  var screen = Desk.new(league_of("A B"))
  expect screen.press("{to_meetings}{typed}\r").contains("Type a whole number from 1 to 6.")
  expect screen.state.book.revision == 0
}

test "lowering the meetings is refused by naming a pair and its grid" {
  (typed, refusal) = each(
    ("2", "Birch and Cedar have a result in grid 2"),
    ("3", "Birch and Cedar have two results in grid 2"),
  )
  season = league_meeting(4, "Ash Birch Cedar", [
    ["Ash 2-1 Birch"],
    ["Birch 0-0 Cedar", "Cedar 1-0 Birch"],
  ])
  var screen = Desk.new(season)
  expect screen.press("{to_meetings}{typed}\r").contains(refusal)
    and screen.state.book.revision == 0
}

fn check_name(first: Char, seed: u64) {
  var screen = mid_season()
  (untouched, before) = (screen.press("r"), copy screen.state.book)
  name = words_from(first, seed)
  screen.write(name, seed)
  expect screen.press(escape) == untouched and screen.state.book == before

  screen.write(name, seed)
  shown = screen.press("\r")
  if unicode.trim(name).is_empty() {
    expect shown.contains("A name can't be blank.") and screen.state.book == before
  } else {
    var renamed = copy before.season.value
    renamed.rename(name)
    expect screen.season() == renamed and screen.state.dialog is none
  }
}

test "whatever is typed on the name's line becomes the name at Enter, and does nothing else" {
  first = each(printable_ascii())
  check_name(first, u64(Int(first)))
}

test "a name can begin with any printable character" (first: Char, seed: u64) {
  if not first.is_unsafe_to_print() { check_name(first, seed) }
}

test "the name's line offers no letter as a command" {
  expect mid_season().press("r").lines().last() == "enter change  escape back"
}

test "a paste on the name's line gives the name that it would in the empty field" {
  pasted = pasting(each("Tuesday League", "Tuesday League\r\n", "Tuesday\rLeague", "a\tb", "\n"))
  var direct = mid_season(), by_field = mid_season()
  expect direct.press("r{pasted}\r") == by_field.press("r\r{erase_line}{pasted}\r")
  expect direct.state.book == by_field.state.book
}
