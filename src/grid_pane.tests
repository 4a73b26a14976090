import ./desk { Desk, down, end_key, home_key, page_down, page_up, right, setting_meetings }
import ./plain_pages
import ./rules { Meetings }
import ./samples { league_meeting, league_of, many_teams, three_teams }

type Columns = Int where 50 <= it <= 130

test "the cell shows a draft or its end, with the caret just after it" (
  columns: Columns,
  choices: List<u8>,
  repeats: u8,
) {
  pieces = choices.first_items(8).map(choice => ["7", "-", "w", "½", "三", "e\u{301}"][choice % 6])
  typed = "2{pieces.join("").repeat(repeats % 16)}"
  var screen = Desk.new(three_teams(), (columns, 24))
  _ = screen.press("{each("", right)}{typed}")
  cell = screen.cell()
  expect cell == typed
    or (cell.size > "…".size and "…{typed.last_bytes(cell.size - "…".size)}" == cell)

  frame = screen.render()
  (column, row) = frame.cursor else panic("the caret is hidden")
  before_caret = layout.abbreviated(frame.text().lines()[row], column)
  expect before_caret.ends_with(cell)
}

test "each result is drawn where its home team's row meets its away team's column" {
  var season = three_teams(["Ash 1-2 Birch", "Birch 3-4 Ash", "Cedar 5-6 Birch"])
  season.record(0, 0, 2, :home_forfeit)
  lines = Desk.new(season).press("").lines()[2..7]
  expect lines
      .map(line => line.split_text("│").get(1) else "")
      .map(line => plain_pages.squeezed(line))
    == [
      "1 2 3",
      "Ash Birc Ceda",
      "1 Ash ░░░ 1-2 F-W",
      "2 Birch 3-4 ░░░ ·",
      "3 Cedar · 5-6 ░░░",
    ]
}

test "on a narrow screen, a score is whole or visibly cut" {
  season = three_teams(["Ash 21-150 Birch"])
  for columns in 30..45 {
    var screen = Desk.new(season, (columns, 24))
    cell = screen.cell()
    expect cell == "21-150" or cell == "" or cell.ends_with("…")
  }
}

test "the grid scrolls to the cursor" {
  var screen = Desk.new(many_teams(40))
  expect screen.press("{down.repeat(50)}{right.repeat(37)}4-2\r").contains("T39 4-2 T38")
  expect screen.cell() == "4-2"
}

test "a page is ten rows, and Home and End go to the ends of a row" {
  names = List.filled_by(25, index => "T{index + 1}").join(" ")
  var screen = Desk.new(league_of(names))
  expect screen.press("").contains("T1 v T2: no result")
  expect screen.press(page_down).contains("T11 v T2: no result")
  expect screen.press(end_key).contains("T11 v T25: no result")
  expect screen.press(page_down.repeat(2)).contains("T25 doesn't play itself.")
  expect screen.press(home_key).contains("T25 v T1: no result")
  expect screen.press(page_up).contains("T15 v T1: no result")

  _ = screen.press("2-1{page_up}")
  expect screen.season() == league_of(names, ["T15 2-1 T1"])
  expect (screen.state.team, screen.state.opponent) == (4, 0)
}

test "g goes round the grids, and leaves the cursor on the same teams" {
  var screen = Desk.new(league_meeting(5, "A B C", [["B 1-0 C"]]))
  expect screen.press("{down}{right}").contains("grid 1 of 3") and screen.cell() == "1-0"
  expect screen.press("g").contains("Results, grid 2 of 3: home ↓  away →") and screen.cell() == "·"
  expect screen.press("g").contains("grid 3 of 3")
  expect screen.press("g").contains("grid 1 of 3") and screen.cell() == "1-0"
}

test "with one grid, g only says so" {
  var screen = Desk.new(league_meeting(each(1, 2), "A B"))
  shown = screen.press("g")
  expect shown.contains("There's only one grid.") and shown.contains("Results: home ↓  away →")
  expect screen.state.draft is none and screen.state.book.revision == 0
}

test "the title says which grid is shown, even beside wide standings" {
  season = league_meeting(3, "Queensbury-and-District-Wanderers Birch")
  expect Desk.new(season, (each(80..=130), 24)).press(each("g", "g\t")).contains("grid 2 of 2")
}

test "a league opens on the last grid that has a score, or else the first" {
  expect Desk.new(league_meeting(6, "A B")).press("").contains("grid 1 of 3")

  var season = league_meeting(6, "A B", [["A 1-0 B"], ["B 1-0 A"]])
  season.set_withdrawn(0, each(false, true))
  expect Desk.new(season).press("").contains("grid 2 of 3")
}

test "if the grid on show goes, by a change, an undo or a redo, the last one left is shown" {
  (meetings, keys) = each(
    (6, "gg{setting_meetings(4)}"),
    (4, "{setting_meetings(6)}gguy"),
    (6, "{setting_meetings(4)}uyggU"),
  )
  expect Desk.new(league_meeting(Meetings(meetings), "A B")).press(keys).contains("grid 2 of 2")
}
