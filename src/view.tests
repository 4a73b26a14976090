import ./desk { Desk, after_typing, backspace, delete, down, escape, left, pasting, right }
import ./rules { Meetings }
import ./samples { league_of, many_teams, random_league }

test "a new league starts by asking for its teams" {
  expect after_typing(league_of(""), "A\rB\r\r2-1\r") == league_of("A B", ["A 2-1 B"])
  expect Desk.new(league_of("A")).press("aa\r").contains("Another team has that name.")
}

test "a score goes in the cursor's cell, at Enter or when the cursor moves" {
  typed = after_typing(league_of("A B C"), "2-1{right}10 0{down}{left}{left}0:0\r")
  expect typed == league_of("A B C", ["A 2-1 B", "A 10-0 C", "B 0-0 A"])
}

test "a result can be corrected, cleared and brought back" {
  played = league_of("A B", ["A 2-1 B"])
  expect after_typing(played, "\r{backspace}5\r") == league_of("A B", ["A 2-5 B"])
  expect after_typing(played, "7-7{escape}") == played
  expect after_typing(played, each(delete, "{delete}uyU")) == league_of("A B")
  expect after_typing(played, "{delete}uy") == played
}

test "what isn't a score stays in its cell to be corrected" {
  var screen = Desk.new(league_of("A B C"))
  expect screen.press("{each("2", "2-", "1000000-0")}{right}").contains("Type a score such as 2-1")
  expect screen.state.opponent == 1 and screen.state.score is not none
  expect screen.season() == league_of("A B C")
}

test "nothing can be typed where a team meets itself" {
  expect Desk.new(league_of("A B")).press("{left}1").contains("A team doesn't play itself.")
}

test "the grid scrolls to the cursor" {
  var screen = Desk.new(many_teams(40))
  expect screen.press("{down.repeat(50)}{right.repeat(37)}4-2\r").contains("T39 4-2 T38")
  expect screen.cell() == "4-2"
}

test "no keys, on a screen of any size, move the cursor off the grid" (
  seed: u64,
  meetings: Meetings,
  columns: u8,
  rows: u8,
  choices: List<u8>,
) {
  var screen = Desk.new(random_league(seed, meetings), (Int(columns) / 2, Int(rows) / 6))
  _ = screen.render()
  for choice in choices.first_items(60) {
    var events = screen.session.active_events()

    // A number takes any character, so none is listed as a shortcut.
    for char in "0123456789- :x½".chars { events.push(:key(:char(char), :plain)) }

    screen.session.send_event(events[choice % events.size])
    _ = screen.render()
    expect max(screen.state.team, screen.state.opponent)
      < max(screen.state.book.season.teams.size, 1)
    expect screen.state.grid < screen.state.book.season.results.size
  }
}

test "w withdraws the selected team, locks its results, and reinstates it" {
  played = league_of("A B C", ["A 2-1 B", "B 1-1 C"])
  var screen = Desk.new(played)
  withdrawn = screen.press("wy")
  expect withdrawn.contains("A (withdrawn)") and withdrawn.contains("1 of 2 games played")
  expect screen.press(each("5", "f", "\r", delete)).contains("locked until it's reinstated")
  expect screen.press("{escape}\twy").contains("Reinstated A") and screen.season() == played
}

test "a team can be renamed, or removed if it hasn't played" {
  played = league_of("A B C", ["A 2-1 B"])
  expect after_typing(played, "nsh\r") == league_of("Ash B C", ["Ash 2-1 B"])
  expect after_typing(played, "x{down}{down}xy") == league_of("A B", ["A 2-1 B"])
  expect Desk.new(league_of("A")).press("\txy").contains("There are no teams yet")
}

test "penalties are added with a reason, listed and removed" {
  var screen = Desk.new(league_of("A B"))
  expect screen.press("p3\rlate\r").contains("A *")
  expect screen.press("pa1\r\rp").contains("3 points deducted (late)")
  expect screen.state.book.ranked.rows[1].points == -4

  expect screen.press("{down}{delete}").contains("Gave 1 point back to A")
  expect screen.state.book.ranked.rows[1].points == -3
}

test "a penalty has to be a whole number of points" {
  expect Desk.new(league_of("A"))
    .press("p{each("", "-3", "1.5", "x")}\r")
    .contains("Type a whole number")
  expect Desk.new(league_of("A")).press("p0\r\r").contains("at least one point")
}

test "the list of keys fits an ordinary terminal" {
  help = Desk.new(league_of("A B")).press("?")
  expect help.contains("Withdraw it")
    and help.contains("g         Show the next grid")
    and help.contains("F         Forfeit all its remaining games")
    and help.contains("Esc closes this.")
    and not help.contains("…")
}

test "text that a dialog doesn't want doesn't begin a score behind it" {
  var screen = Desk.new(league_of("A B"))
  _ = screen.press("{each("f", "?", "p1\r\rp")}2-1{pasting("3")}")
  expect screen.state.dialog is not none and screen.state.score is none
}
