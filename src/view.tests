import ./desk { Desk, after_typing, backspace, delete, down, escape, left, pasting, right }
import ./samples { league_of, many_teams, random_league }

test "a score goes in the cursor's cell, at Enter or when the cursor moves" {
  typed = after_typing(league_of("A B C"), "2-1{right}10 0{down}{left}{left}0:0\r")
  expect typed == league_of("A B C", ["A 2-1 B", "A 10-0 C", "B 0-0 A"])
}

test "a result can be corrected, cleared and brought back" {
  played = league_of("A B", ["A 2-1 B"])
  expect after_typing(played, "\r{backspace}5\r") == league_of("A B", ["A 2-5 B"])
  expect after_typing(played, "7-7{escape}") == played
  expect after_typing(played, each(delete, "{delete}uyU")) == league_of("A B")
  expect after_typing(played, "{delete}uy") == played
}

test "what isn't a score stays in its cell to be corrected" {
  var screen = Desk.new(league_of("A B C"))
  expect screen.press("{each("2", "2-", "1000000-0")}{right}").contains("Type a score such as 2-1")
  expect screen.state.opponent == 1 and screen.state.score is not none
  expect screen.season() == league_of("A B C")
}

test "nothing can be typed where a team meets itself" {
  expect Desk.new(league_of("A B")).press("{left}1").contains("A team doesn't play itself.")
}

test "the grid scrolls to the cursor" {
  var screen = Desk.new(many_teams(40))
  expect screen.press("{down.repeat(50)}{right.repeat(37)}4-2\r").contains("T39 4-2 T38")
  expect screen.cell() == "4-2"
}
