import ./desk { Desk, after_typing, backspace, down, escape, up }
import ./samples { league_of, three_way_tie }

test "the name and the points are typed in" {
  typed = after_typing(league_of("A"), "r\r Two\r{down}2\r{down}\r{backspace}0\r{down}20\r")
  expect typed.name == "League Two"
  expect typed.rules == Rules { win_points: 2, draw_points: 0, forfeit_goals: 20 }
}

test "points that aren't a number are refused" {
  var screen = Desk.new(league_of("A"))
  expect screen.press("r{down}1.5\r").contains("Type a whole number")
  expect screen.press("{escape}{escape}").contains("Results") and screen.state.book.revision == 0
}

test "half a point for a draw is refused, and isn't read as 5" {
  var screen = Desk.new(league_of("A"))
  expect screen.press("r{down}{down}.5\r").contains("Type a whole number")
  expect screen.state.book.revision == 0
}

test "tiebreakers are moved, dropped and added, and the standings follow" {
  var season = three_way_tie()
  season.rules.tiebreakers = [:head_to_head_difference, :most_wins, :goals_scored]
  var screen = Desk.new(season)
  expect screen.press("r{down.repeat(6)}<<<").contains("1st  overall goals scored")
  expect screen.state.name_of(screen.state.book.ranked.rows[1].team) == "Cedar"

  expect screen.press(">{up} ").contains("Dropped head-to-head goal difference")
  expect screen.state.book.season.rules.tiebreakers == [:goals_scored, :most_wins]

  _ = screen.press(" >")
  expect screen.state.book.season.rules.tiebreakers
    == [:goals_scored, :most_wins, :head_to_head_difference]
}

test "r opens the rules and closes them, even before there are teams" {
  var screen = Desk.new(league_of(""))
  expect screen.press("{escape}r").contains("Points for a win")
  expect screen.press("r").contains("There are no teams yet")
}
