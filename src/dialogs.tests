import ./desk { Desk, backspace, delete, down, escape, question_hint, right }
import ./plain_pages { squeezed }
import ./samples { league_of, three_teams }

test "u as a slip for 7 asks, and undoes nothing" {
  var screen = Desk.new(three_teams())
  expect screen.press("2-1\r{right}u-1\r").contains(`Undo "Ash 2-1 Birch"?`)
  expect screen.season() == three_teams(["Ash 2-1 Birch"])

  _ = screen.press("{escape}7-1\r")
  expect screen.season() == three_teams(["Ash 2-1 Birch", "Ash 7-1 Cedar"])
  expect screen.points_of("Ash") == 6
}

test "w and x ask first, in the grid and in the standings" {
  var screen = Desk.new(three_teams())
  asked = screen.press("{each("", "\t")}w-1\r")
  expect asked.contains("Withdraw Ash?") and asked.contains("0 of 6 games")
  expect screen.press("n").contains("0 of 6 games") and screen.state.dialog is none

  expect screen.press("wy").contains("0 of 2 games")
  expect screen.press("w").contains("Reinstate Ash?")
  expect screen.press("y").contains("0 of 6 games")

  expect screen.press("x").contains("Remove Ash?")
  _ = screen.press(escape)
  expect screen.season() == three_teams()
  _ = screen.press("xy")
  expect screen.season() == league_of("Birch Cedar")
}

test "only the first of a run of undos asks, and redo never does" {
  games = ["Ash 2-1 Birch", "Ash 7-1 Cedar", "Birch 0-0 Cedar"]
  var screen = Desk.new(three_teams())
  _ = screen.press("2-1{right}7-1{down}0-0\ruyu")
  expect screen.season() == three_teams(games[..1])
  _ = screen.press("U")
  expect screen.season() == three_teams(games[..2])
  _ = screen.press("u")
  expect screen.season() == three_teams(games[..1])

  expect screen.press("{down}u").contains(`Undo "Ash 2-1 Birch"?`)
  _ = screen.press("{escape}UU")
  expect screen.season() == three_teams(games)

  // A redo that's refused hasn't been carried out.
  expect screen.press("Uu").contains(`Undo "Birch 0-0 Cedar"?`)
}

test "u asks in the rules too" {
  var screen = Desk.new(three_teams())
  expect screen.press("r{down}2\ru{down}5\r").contains(`Undo "Points for a win: 2"?`)
  expect screen.season().rules.win_points == 2 and screen.state.selected_rule == 1
  _ = screen.press("y")
  expect screen.season() == three_teams()
}

test "what would be refused is refused with no question" {
  (keys, refusal) = each(
    ("u", "There's nothing to undo."),
    ("2-1\ruyu", "There's nothing to undo."),
    ("2-1\rx", "That team has results or penalties."),
    ("p1\r\rx", "That team has results or penalties."),
  )
  var screen = Desk.new(three_teams())
  expect screen.press(keys).contains(refusal) and screen.state.dialog is none
}

test "a question has a long name in full" {
  var season = three_teams()
  season.rename_team(0, "Red Lion and Station Road Working Men's Club Wanderers Reserves")
  (key, ending) = each(("w", "Reserves?"), ("x", "Reserves?"), ("F", "Reserves's 4 remaining"))
  asked = Desk.new(season).press(key)
  expect asked.contains(ending) and asked.contains(question_hint)
}

test "the list of penalties stays open as they're removed, and the result stays" {
  var screen = Desk.new(three_teams())
  _ = screen.press("2-1\rp1\rlate\rpa2\rcards\r")
  expect screen.points_of("Ash") == 0

  _ = screen.press("p{delete}")
  expect ui.highlighted_text(screen.render()).contains("2 points deducted (cards)")
  expect screen.points_of("Ash") == 1

  expect screen.press("{delete}{delete}{backspace}").contains("No penalties are left.")
  expect screen.season() == three_teams(["Ash 2-1 Birch"]) and screen.points_of("Ash") == 3

  _ = screen.press("{escape}uy")
  expect screen.state.penalties().map(penalty => penalty.reason) == ["cards"]
}

test "a penalty can be added to a list that has been emptied" {
  var screen = Desk.new(three_teams())
  _ = screen.press("p1\rlate\rp{delete}a2\rcards\r")
  expect screen.state.penalties().map(penalty => penalty.reason) == ["cards"]
}

test "a penalty that was cancelled leaves nothing behind for the next" {
  var screen = Desk.new(three_teams())
  blank = screen.press("p")
  _ = screen.press("2\rlate{escape}")
  expect screen.season() == three_teams() and screen.press("p") == blank

  _ = screen.press("1\r\r")
  lines = screen.export().lines().map(line => squeezed(line))
  expect lines.has("3 Ash * 0 0 0 0 0 0 0 -1") and lines.has("* Ash: 1 point deducted")
}
