import ../desk { Desk, after_typing, delete, down, escape }
import ../samples { league_of, three_teams }

test "a new league starts by asking for its teams" {
  expect after_typing(league_of(""), "A\rB\r\r2-1\r") == league_of("A B", ["A 2-1 B"])
  expect Desk.new(league_of("A")).press("aa\r").contains("Another team has that name.")
}

test "a team can be renamed, or removed if it hasn't played" {
  played = league_of("A B C", ["A 2-1 B"])
  expect after_typing(played, "nsh\r") == league_of("Ash B C", ["Ash 2-1 B"])
  expect after_typing(played, "x{down}{down}xy") == league_of("A B", ["A 2-1 B"])
  expect Desk.new(league_of("A")).press("\txy").contains("There are no teams yet")
}

test "w withdraws the selected team, locks its results, and reinstates it" {
  played = league_of("A B C", ["A 2-1 B", "B 1-1 C"])
  var screen = Desk.new(played)
  withdrawn = screen.press("wy")
  expect withdrawn.contains("A (withdrawn)") and withdrawn.contains("1 of 2 games played")
  expect screen.press(each("5", "f", "\r", delete)).contains("locked until it's reinstated")
  expect screen.press("{escape}\twy").contains("Reinstated A") and screen.season() == played
}

test "w and x ask first, in the grid and in the standings" {
  var screen = Desk.new(three_teams())
  asked = screen.press("{each("", "\t")}w-1\r")
  expect asked.contains("Withdraw Ash?") and asked.contains("0 of 6 games")
  expect screen.press("n").contains("0 of 6 games") and screen.state.dialog is none

  expect screen.press("wy").contains("0 of 2 games")
  expect screen.press("w").contains("Reinstate Ash?")
  expect screen.press("y").contains("0 of 6 games")

  expect screen.press("x").contains("Remove Ash?")
  _ = screen.press(escape)
  expect screen.season() == three_teams()
  _ = screen.press("xy")
  expect screen.season() == league_of("Birch Cedar")
}
