// Seasons whose teams meet once, or more than twice, from the keys to the screen and the export.
// main.tests has the ones that need a file.
import ./desk { Desk, delete, down, escape, left, right, setting_meetings, up }
import ./plain_pages { squeezed }
import ./samples { league_meeting, three_teams }

const teams = "Ash Birch Cedar"

fn meeting(times: Int) -> Desk {
  var screen = Desk.new(three_teams())
  _ = screen.press(setting_meetings(times))
  screen
}

// The keys that move the cursor to this cell.
fn to(home: Str, away: Str) -> Text {
  [row, column] =
    [home, away].map(name => samples.id(three_teams(), name)) else panic("there are two names")
  "{up.repeat(2)}{left.repeat(2)}{down.repeat(row)}{right.repeat(column)}"
}

// The keys that record games such as "Ash 2-1 Birch".
fn entering(games: [Str]) -> Text {
  var keys = ""
  for game in games {
    [home, score, away] = game.words().list() else panic("a game has three words")
    keys.add("{to(home, away)}{score}\r")
  }

  keys
}

// The export's rows, without their notes.
fn Desk.table(self) -> List<Text> {
  page = @export()
  lines = page.lines()[4..].split_where(line => line.is_empty())[0]
  lines.filter(line => not line.starts_with(" ")).map(line => squeezed(line))
}

test "teams that meet once have one result, whichever way round it's entered" {
  var screen = meeting(1)
  expect screen.press("").contains("0 of 3 games")
  expect screen.press(entering(["Ash 2-1 Birch", "Birch 1-2 Ash"]))
    .contains("Locked by Ash 2-1 Birch")
  expect screen.press("{escape}f").contains("Locked by Ash 2-1 Birch")
    and screen.state.dialog is none

  _ = screen.press(delete)
  expect screen.season() == league_meeting(1, teams, [["Ash 2-1 Birch"]])
  expect screen.export().contains("1 of 3 games played")
  expect screen.export().contains("Each pair of teams meets once.")
  expect screen.table()
    == ["1 Ash 1 1 0 0 2 1 +1 3", "2 Cedar 0 0 0 0 0 0 0 0", "3 Birch 1 0 0 1 1 2 -1 0"]

  _ = screen.press("{to("Ash", "Birch")}{delete}{entering(["Birch 1-2 Ash"])}")
  expect screen.season() == league_meeting(1, teams, [["Birch 1-2 Ash"]])
  expect screen.press("{to("Ash", "Birch")}f").contains("Locked by Birch 1-2 Ash")
}

const first_two: List<Str> = ["Ash 2-1 Birch", "Birch 1-0 Ash"]

test "a third meeting goes in a second grid, and locks a cell in that grid alone" {
  var screen = meeting(3)
  expect screen.press("{entering(first_two)}g").contains("grid 2 of 2")
  expect screen.press("").contains("Birch v Ash: no result")

  expect screen.press(entering(["Ash 0-4 Birch"])).contains("3 of 9 games")
  expect screen.press("{to("Birch", "Ash")}f").contains("Locked by Ash 0-4 Birch")
  expect screen.table()[..2] == ["1 Birch 3 2 0 1 6 2 +4 6", "2 Ash 3 1 0 2 2 6 -4 3"]

  shown = squeezed(screen.press("g"))
  expect shown.contains("1 Ash ░░░ 2-1 ·") and shown.contains("2 Birch 1-0 ░░░ ·")
  expect screen.press("f").contains("Who forfeited?")
}

test "head-to-head counts all four meetings, and withdrawing covers both grids" {
  var screen = meeting(4)
  _ = screen.press(entering(["Ash 2-0 Birch", "Birch 1-0 Ash", "Birch 1-0 Cedar"]))
  expect screen.press("g{entering(["Ash 0-3 Birch", "Birch 0-1 Ash", "Ash 9-0 Cedar"])}")
    .contains("6 of 12 games")
  expect screen.table()[..2] == ["1 Birch 5 3 0 2 5 3 +2 9", "2 Ash 5 3 0 2 12 4 +8 9"]

  before = screen.export()
  expect squeezed(before).contains(
    "Ash and Birch are level on 9 points. They are equal on head-to-head points (6 each). "
      + "Separated by head-to-head goal difference: Birch +1, Ash -1."
  )

  page = squeezed(screen.press("t").replace("│", " "))
  expect page.contains("Birch 4 2 0 2 4 3 +1 6 at home in grid 1 ░░░ 1-0 at home in grid 2 ░░░ 0-1")
  expect page.contains("Ash 4 2 0 2 3 4 -1 6 at home in grid 1 2-0 ░░░ at home in grid 2 0-3 ░░░")

  expect screen.press("{escape}{down}{down}wy").contains("4 of 4 games")
  expect screen.table() == ["1 Birch 4 2 0 2 4 3 +1 6", "2 Ash 4 2 0 2 3 4 -1 6"]
  expect screen.press("wy").contains("Reinstated Cedar") and screen.export() == before
}

test "the meetings change in mid-season, unless a result is in the way" {
  var screen = Desk.new(league_meeting(3, teams, [first_two, ["Ash 0-4 Birch"]]))
  expect screen.press("r{down.repeat(4)}2\r").contains("Ash and Birch have a result in grid 2")
  expect screen.press("{escape}4\r{escape}").contains("3 of 12 games")
  expect screen.press("{to("Birch", "Ash")}f").contains("Who forfeited?")

  shown = screen.press("{escape}{to("Ash", "Birch")}{delete}{setting_meetings(2)}")
  expect shown.contains("Results: home") and shown.contains("2 of 6 games")
  expect screen.press("r1\r").contains("Ash and Birch have two results in grid 1")

  _ = screen.press("{escape}uyu")
  expect screen.season() == league_meeting(4, teams, [first_two, ["Ash 0-4 Birch"]])
}

test "a forfeit in another grid keeps its team, and its grid even after a withdrawal" {
  var screen = meeting(4)
  _ = screen.press("{entering(["Ash 2-1 Birch"])}g{to("Ash", "Cedar")}fh\r")
  expect screen.table()[..2] == ["1 Cedar 1 1 0 0 3 0 +3 3", "2 Ash 2 1 0 1 2 4 -2 3"]

  shown = screen.press("g{to("Cedar", "Ash")}x")
  expect shown.contains("grid 1 of 2") and shown.contains("That team has results")
  expect screen.state.dialog is none
  expect screen.press("wy").contains("1 of 4 games")
  expect screen.press("r2\r").contains("Ash and Cedar have a result in grid 2")
}

test "a result that was typed over is reported, and undone from another grid" {
  var screen = meeting(5)
  expect screen.press("").contains("0 of 15 games")
  expect screen.press("2-1\rgg").contains("grid 3 of 3")
  expect screen.press("g").contains("grid 1 of 3")
  expect screen.press("0-4\r").contains("replaced Ash 2-1 Birch")
  expect screen.press("gu").contains(`Undo "Ash 0-4 Birch in grid 1"?`)

  refused = screen.press("y2g-1\r")
  expect refused.contains("Type a score such as 2-1") and refused.contains("grid 2 of 3")
  expect screen.season() == league_meeting(5, teams, [["Ash 2-1 Birch"]])
}
