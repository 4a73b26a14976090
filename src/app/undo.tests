import ../desk { Desk, delete, down, escape, right }
import ../samples { league_meeting, three_teams }

test "u as a slip for 7 asks, and undoes nothing" {
  var screen = Desk.new(three_teams())
  expect screen.press("2-1\r{right}u-1\r").contains(`Undo "Ash 2-1 Birch"?`)
  expect screen.season() == three_teams(["Ash 2-1 Birch"])

  _ = screen.press("{escape}7-1\r")
  expect screen.season() == three_teams(["Ash 2-1 Birch", "Ash 7-1 Cedar"])
  expect screen.points_of("Ash") == 6
}

test "only the first of a run of undos asks, and redo never does" {
  games = ["Ash 2-1 Birch", "Ash 7-1 Cedar", "Birch 0-0 Cedar"]
  var screen = Desk.new(three_teams())
  _ = screen.press("2-1{right}7-1{down}0-0\ruyu")
  expect screen.season() == three_teams(games[..1])
  _ = screen.press("U")
  expect screen.season() == three_teams(games[..2])
  _ = screen.press("u")
  expect screen.season() == three_teams(games[..1])

  expect screen.press("{down}u").contains(`Undo "Ash 2-1 Birch"?`)
  _ = screen.press("{escape}UU")
  expect screen.season() == three_teams(games)

  // A redo that's refused hasn't been carried out.
  expect screen.press("Uu").contains(`Undo "Birch 0-0 Cedar"?`)
}

test "u asks in the rules too" {
  var screen = Desk.new(three_teams())
  expect screen.press("r{down}2\ru{down}5\r").contains(`Undo "Points for a win: 2"?`)
  expect screen.season().rules.win_points == 2 and screen.state.selected_rule == 1
  _ = screen.press("y")
  expect screen.season() == three_teams()
}

test "with several grids, undo and redo name a result's own, whichever is on show" {
  (keys, change) = each(
    ("0-4\r", "A 0-4 B in grid 2"),
    ("fh\r", "A v B: A forfeited in grid 2"),
    (delete, "A v B: no result in grid 2"),
  )
  var screen = Desk.new(league_meeting(4, "A B", [[], ["A 2-1 B"]]))
  expect screen.press("{keys}gu").contains("Undo \"{change}\"?")
  expect screen.press("y").contains("Undone: {change}")
  expect screen.press("U").contains("Redone: {change}") and screen.state.grid == 0
}
