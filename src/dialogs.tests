import ./desk { Desk, pasting, question_hint }
import ./samples { league_of, three_teams }

test "what would be refused is refused with no question" {
  (keys, refusal) = each(
    ("u", "There's nothing to undo."),
    ("2-1\ruyu", "There's nothing to undo."),
    ("2-1\rx", "That team has results or penalties."),
    ("p1\r\rx", "That team has results or penalties."),
  )
  var screen = Desk.new(three_teams())
  expect screen.press(keys).contains(refusal) and screen.state.dialog is none
}

test "a question has a long name in full" {
  var season = three_teams()
  season.rename_team(0, "Red Lion and Station Road Working Men's Club Wanderers Reserves")
  (key, ending) = each(("w", "Reserves?"), ("x", "Reserves?"), ("F", "Reserves's 4 remaining"))
  asked = Desk.new(season).press(key)
  expect asked.contains(ending) and asked.contains(question_hint)
}

test "the list of keys fits an ordinary terminal" {
  help = Desk.new(league_of("A B")).press("?")
  expect help.contains("Withdraw it")
    and help.contains("g         Show the next grid")
    and help.contains("F         Forfeit all its remaining games")
    and help.contains("Esc closes this.")
    and not help.contains("…")
}

test "text that a dialog doesn't want doesn't begin a score behind it" {
  var screen = Desk.new(league_of("A B"))
  _ = screen.press("{each("f", "?", "p1\r\rp")}2-1{pasting("3")}")
  expect screen.state.dialog is not none and screen.state.draft is none
}
