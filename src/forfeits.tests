// Forfeiting the rest of a team's games, from the keys to the screen and the export. main.tests has
// the case that needs a file.
import ./desk {
  Desk, after_typing, backspace, delete, down, escape, left, right, setting_meetings, up,
}
import ./plain_pages { squeezed }
import ./samples { league_meeting, league_of, three_teams }

// The cursor ends in Cedar v Ash.
fn after_two_games() -> Desk {
  var screen = Desk.new(three_teams())
  _ = screen.press("2-1{down}{down}{left}1-0\r")
  screen
}

test "F awards a team's other games to its opponents, and its results stand" {
  var screen = after_two_games()
  asked = screen.press("F")
  expect asked.contains("Forfeit Cedar's 3 remaining games?") and asked.contains("2 of 6 games")

  shown = squeezed(screen.press("y"))
  expect shown.contains("5 of 6 games") and shown.contains("Recorded 3 forfeits by Cedar")
  expect shown.contains("1 Ash ░░░ 2-1 W-F")
    and shown.contains("2 Birch · ░░░ W-F")
    and shown.contains("3 Cedar 1-0 F-W ░░░")
  expect (screen.state.team, screen.state.opponent) == (2, 0)

  expect squeezed(screen.export()).contains(
    "1 Ash 3 2 0 1 5 2 +3 6 2 Birch 3 2 0 1 7 2 +5 6 Ash and Birch are level on 6 points. "
      + "Separated by head-to-head points: Ash 3, Birch 0. "
      + "3 Cedar 4 1 0 3 1 9 -8 3 Cedar forfeited 3 games."
  )
}

test "F gives the league that entering each forfeit with f does" {
  played = after_two_games().season()
  expect after_typing(played, "{down}{down}Fy")
    == after_typing(played, "{right}fa\r{down}fa\r{down}{left}fh\r")
}

test "the forfeits are one step of undo, and F has nothing to ask once they're in" {
  var screen = after_two_games()
  before = screen.season()
  _ = screen.press("Fy")
  forfeited = screen.state.book
  expect screen.press("F").contains("Cedar has no games left.")
  expect screen.state.dialog is none and screen.state.book == forfeited

  expect screen.press("u").contains(`Undo "Recorded 3 forfeits by Cedar"?`)
  expect screen.press("y").contains("2 of 6 games") and screen.season() == before
  expect screen.press("U").contains("5 of 6 games") and screen.season() == forfeited.season.value
}

test "F records nothing without a y, and is part of a score that's begun" {
  var screen = Desk.new(three_teams())
  before = screen.state.book
  for keys in ["Fn", "F{escape}"] {
    expect screen.press(keys).contains("0 of 6 games") and screen.state.dialog is none
  }

  asked = screen.press("F2-1\r")
  expect asked.contains("Forfeit Ash's 4 remaining games?") and asked.contains("0 of 6 games")

  refused = screen.press("{escape}2F-1\r")
  expect refused.contains("Type a score such as 2-1") and refused.contains("0 of 6 games")
  expect screen.state.score?.text == "2F-1" and screen.state.book == before
}

test "F in the standings covers every grid, and leaves the same one on show" {
  var screen = Desk.new(three_teams())
  _ = screen.press("r{down.repeat(3)}2\r{escape}{setting_meetings(4)}g0-5\rg")
  expect screen.press("\t{up}{up}F").contains("Forfeit Birch's 7 remaining games?")

  shown = screen.press("y")
  expect shown.contains("8 of 12 games") and shown.contains("grid 1 of 2")
  expect screen.state.pane is :standings and screen.state.team == 1
  expect squeezed(screen.export())
    .contains("1 Cedar 4 4 0 0 8 0 +8 12 2 Ash 4 3 0 1 6 5 +1 9 3 Birch 8 1 0 7 5 14 -9 3")
}

test "earlier forfeits stay as they were, and the new ones can be corrected or cleared" {
  var screen = Desk.new(three_teams())
  expect screen.press("fb\r{down}{down}{left}fh\r{up}{up}F")
    .contains("Forfeit Ash's 2 remaining games?")

  shown = squeezed(screen.press("y"))
  expect shown.contains("1 Ash ░░░ F-F F-W")
    and shown.contains("2 Birch W-F ░░░ ·")
    and shown.contains("3 Cedar F-W · ░░░")
  expect squeezed(screen.export()).contains("Ash forfeited 3 games.")

  expect screen.press("{right}{right}1-1\r").contains("4 of 6 games")
  expect screen.state.book.ranked.rows.map(row => (row.team, row.points))
    == [(0, 4), (1, 3), (2, 1)]

  expect screen.press("{down}{left}{left}{delete}{up}F").contains("Forfeit Ash's 1 remaining game?")
  expect screen.press("y").contains("Recorded 1 forfeit by Ash")
}

test "a pair's one game in a grid is counted and forfeited once" {
  var screen = Desk.new(league_meeting(3, "Ash Birch Cedar", [[], ["Birch 2-1 Ash"]]))
  expect screen.press("F").contains("Forfeit Ash's 5 remaining games?")

  shown = squeezed(screen.press("y"))
  expect shown.contains("6 of 9 games") and shown.contains("grid 2 of 2")
  expect shown.contains("1 Ash ░░░ × F-W") and shown.contains("3 Cedar × · ░░░")
  expect screen.press("F").contains("Ash has no games left.")
}

test "F is refused for a withdrawn team, and leaves out the games against one" {
  var screen = Desk.new(three_teams())
  expect screen.press("wyF").contains("locked until it's reinstated")
    and screen.state.dialog is none

  expect screen.press("{down}F").contains("Forfeit Birch's 2 remaining games?")
  expect screen.press("y").contains("2 of 2 games")
  expect screen.press("F").contains("Birch has no games left.")

  expect screen.press("{up}wy").contains("2 of 6 games")
  expect screen.press("{down}F").contains("Forfeit Birch's 2 remaining games?")
}

test "F asks nothing with no teams or in a tie, and a lone team has no games left" {
  var empty = Desk.new(league_of(""))
  expect empty.press("\rF").contains("There are no teams yet") and empty.state.dialog is none

  var tied = Desk.new(three_teams())
  expect tied.press("tF").contains("Games among these") and tied.state.dialog is none

  expect Desk.new(league_of("Ash")).press("F").contains("Ash has no games left.")
}

test "a forfeit opens as empty text, and stays until it's cleared" {
  var screen = Desk.new(three_teams())
  _ = screen.press("fh\r")
  forfeited = screen.state.book
  expect screen.press("\r").contains("enter record") and screen.cell() == ""

  for keys in ["\r", "\r1-1{escape}"] {
    _ = screen.press(keys)
    expect screen.cell() == "F-W" and screen.state.book == forfeited
  }

  _ = screen.press(backspace)
  expect screen.season() == three_teams()
  _ = screen.press("uy")
  expect screen.season() == forfeited.season.value
}
