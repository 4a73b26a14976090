// Forfeiting one game with f, and then all that a team has left with F.
import random
import ../desk {
  Desk, after_typing, backspace, delete, down, escape, left, mid_season, printable_ascii, right,
  setting_meetings, up, words_from,
}
import ../plain_pages { squeezed }
import ../samples { league_meeting, league_of, three_teams }

test "a forfeit is recorded for either team, or both" {
  (key, cell, meaning) =
    each(("h", "F-W", "A forfeited"), ("a", "W-F", "B forfeited"), ("b", "F-F", "both"))
  var screen = Desk.new(league_of("A B"))
  expect screen.press("f{key}\r").contains("A v B: {meaning}")
  expect screen.cell() == cell
}

test "who forfeited is answered in text, which counts only at Enter" {
  var screen = Desk.new(three_teams())
  expect screen.press("faway").contains("Who forfeited?") and screen.state.book.revision == 0
  expect screen.press("\r").contains("Ash v Birch: Birch forfeited")
  expect screen.points_of("Ash") == 3 and screen.season().active_teams() == [0, 1, 2]

  before = screen.state.book
  refused = screen.press("{right}fCedar\r")
  expect refused.contains("Who forfeited?") and refused.contains("Type home, away or both")
  for keys in [escape, "fh{escape}"] {
    expect screen.press(keys).contains("Ash v Cedar: no result") and screen.state.book == before
  }

  expect screen.press("fH\r").contains("Ash v Cedar: Ash forfeited")
  expect screen.press("{down}fBoth\r").contains("Birch v Cedar: both forfeited")
  expect screen.state.book.ranked.rows.map(row => (row.team, row.points))
    == [(2, 3), (0, 3), (1, 0)]
}

test "a forfeit opens as empty text, and stays until it's cleared" {
  var screen = Desk.new(three_teams())
  _ = screen.press("fh\r")
  forfeited = screen.state.book
  expect screen.press("\r").contains("enter record") and screen.cell() == ""

  for keys in ["\r", "\r1-1{escape}"] {
    _ = screen.press(keys)
    expect screen.cell() == "F-W" and screen.state.book == forfeited
  }

  _ = screen.press(backspace)
  expect screen.season() == three_teams()
  _ = screen.press("uy")
  expect screen.season() == forfeited.season.value
}

const forfeit_answers: List<(Text, Outcome)> = [
  ("h", :home_forfeit),
  ("home", :home_forfeit),
  ("a", :away_forfeit),
  ("away", :away_forfeit),
  ("b", :double_forfeit),
  ("both", :double_forfeit),
]

// An answer in a mix of cases, with spaces around it.
fn disguised(answer: Str, edit rng: random.Rng) -> Text {
  var text = ""
  for char in answer.chars {
    text.add(if rng.below(2) == 0 { "{char}" } else { "{char}".upper_ascii() })
  }

  "{" ".repeat(rng.below(3))}{text}{["", " ", "  ", "\u{a0}"][rng.below(4)]}"
}

// Answers in Ash v Birch, and checks that Enter records just this, or else refuses the answer.
fn check_answer(answer: Str, outcome: Outcome?, seed: u64) {
  var screen = mid_season()
  (untouched, before) = (screen.press("\x0c"), copy screen.state.book)
  _ = screen.press("f")
  screen.write(answer, seed)

  var canceled = copy screen
  expect canceled.press(escape) == untouched and canceled.state.book == before

  shown = screen.press("\r")
  if outcome is none {
    expect shown.contains("Who forfeited?") and shown.contains("Type home, away or both")
    expect screen.state.book == before and screen.state.dialog == :forfeit(answer)
  } else {
    var expected = copy before.season.value
    expected.record(0, 0, 1, outcome)
    expect screen.season() == expected and screen.state.dialog is none
  }
}

test "each answer to who forfeited counts at Enter, in any case and with spaces around it" (
  seed: u64,
) {
  var rng = random.new(seed)
  (answer, outcome) = forfeit_answers[rng.below(forfeit_answers.size)]
  check_answer(disguised(answer, edit rng), outcome, seed)
}

test "any other answer is refused, even one that begins like a right one" (seed: u64) {
  var rng = random.new(seed)
  right_one = forfeit_answers[rng.below(forfeit_answers.size)].0
  answer =
    "{right_one.first_bytes(rng.below(5))}{words_from(printable_ascii()[rng.below(95)], seed)}"
  if not forfeit_answers.any(((word, _)) => word.equals_no_case_ascii(answer.trim())) {
    check_answer(answer, none, seed)
  }
}

test "a team's name, part of an answer or no answer is refused" {
  check_answer(each("Ash", "Birch", "ho", "aw", "bot", "h a", "home team", " ", ""), none, 0)
}

test "a refused answer can be corrected" {
  expect mid_season().press("fawat\r{backspace}y\r").contains("Ash v Birch: Birch forfeited")
}

// The cursor ends in Cedar v Ash.
fn after_two_games() -> Desk {
  var screen = Desk.new(three_teams())
  _ = screen.press("2-1{down}{down}{left}1-0\r")
  screen
}

test "F awards a team's other games to its opponents, and its results stand" {
  var screen = after_two_games()
  asked = screen.press("F")
  expect asked.contains("Forfeit Cedar's 3 remaining games?") and asked.contains("2 of 6 games")

  shown = squeezed(screen.press("y"))
  expect shown.contains("5 of 6 games") and shown.contains("Recorded 3 forfeits by Cedar")
  expect shown.contains("1 Ash ░░░ 2-1 W-F")
    and shown.contains("2 Birch · ░░░ W-F")
    and shown.contains("3 Cedar 1-0 F-W ░░░")
  expect (screen.state.team, screen.state.opponent) == (2, 0)

  expect squeezed(screen.export()).contains(
    "1 Ash 3 2 0 1 5 2 +3 6 2 Birch 3 2 0 1 7 2 +5 6 Ash and Birch are level on 6 points. "
      + "Separated by head-to-head points: Ash 3, Birch 0. "
      + "3 Cedar 4 1 0 3 1 9 -8 3 Cedar forfeited 3 games."
  )
}

test "F gives the league that entering each forfeit with f does" {
  played = after_two_games().season()
  expect after_typing(played, "{down}{down}Fy")
    == after_typing(played, "{right}fa\r{down}fa\r{down}{left}fh\r")
}

test "the forfeits are one step of undo, and F has nothing to ask once they're in" {
  var screen = after_two_games()
  before = screen.season()
  _ = screen.press("Fy")
  forfeited = screen.state.book
  expect screen.press("F").contains("Cedar has no games left.")
  expect screen.state.dialog is none and screen.state.book == forfeited

  expect screen.press("u").contains(`Undo "Recorded 3 forfeits by Cedar"?`)
  expect screen.press("y").contains("2 of 6 games") and screen.season() == before
  expect screen.press("U").contains("5 of 6 games") and screen.season() == forfeited.season.value
}

test "F records nothing without a y, and is part of a score that's begun" {
  var screen = Desk.new(three_teams())
  before = screen.state.book
  for keys in ["Fn", "F{escape}"] {
    expect screen.press(keys).contains("0 of 6 games") and screen.state.dialog is none
  }

  asked = screen.press("F2-1\r")
  expect asked.contains("Forfeit Ash's 4 remaining games?") and asked.contains("0 of 6 games")

  refused = screen.press("{escape}2F-1\r")
  expect refused.contains("Type a score such as 2-1") and refused.contains("0 of 6 games")
  expect screen.state.draft?.text == "2F-1" and screen.state.book == before
}

test "F in the standings covers every grid, and leaves the same one on show" {
  var screen = Desk.new(three_teams())
  _ = screen.press("r{down.repeat(3)}2\r{escape}{setting_meetings(4)}g0-5\rg")
  expect screen.press("\t{up}{up}F").contains("Forfeit Birch's 7 remaining games?")

  shown = screen.press("y")
  expect shown.contains("8 of 12 games") and shown.contains("grid 1 of 2")
  expect screen.state.pane is :standings and screen.state.team == 1
  expect squeezed(screen.export())
    .contains("1 Cedar 4 4 0 0 8 0 +8 12 2 Ash 4 3 0 1 6 5 +1 9 3 Birch 8 1 0 7 5 14 -9 3")
}

test "earlier forfeits stay as they were, and the new ones can be corrected or cleared" {
  var screen = Desk.new(three_teams())
  expect screen.press("fb\r{down}{down}{left}fh\r{up}{up}F")
    .contains("Forfeit Ash's 2 remaining games?")

  shown = squeezed(screen.press("y"))
  expect shown.contains("1 Ash ░░░ F-F F-W")
    and shown.contains("2 Birch W-F ░░░ ·")
    and shown.contains("3 Cedar F-W · ░░░")
  expect squeezed(screen.export()).contains("Ash forfeited 3 games.")

  expect screen.press("{right}{right}1-1\r").contains("4 of 6 games")
  expect screen.state.book.ranked.rows.map(row => (row.team, row.points))
    == [(0, 4), (1, 3), (2, 1)]

  expect screen.press("{down}{left}{left}{delete}{up}F").contains("Forfeit Ash's 1 remaining game?")
  expect screen.press("y").contains("Recorded 1 forfeit by Ash")
}

test "a pair's one game in a grid is counted and forfeited once" {
  var screen = Desk.new(league_meeting(3, "Ash Birch Cedar", [[], ["Birch 2-1 Ash"]]))
  expect screen.press("F").contains("Forfeit Ash's 5 remaining games?")

  shown = squeezed(screen.press("y"))
  expect shown.contains("6 of 9 games") and shown.contains("grid 2 of 2")
  expect shown.contains("1 Ash ░░░ × F-W") and shown.contains("3 Cedar × · ░░░")
  expect screen.press("F").contains("Ash has no games left.")
}

test "F is refused for a withdrawn team, and leaves out the games against one" {
  var screen = Desk.new(three_teams())
  expect screen.press("wyF").contains("locked until it's reinstated")
    and screen.state.dialog is none

  expect screen.press("{down}F").contains("Forfeit Birch's 2 remaining games?")
  expect screen.press("y").contains("2 of 2 games")
  expect screen.press("F").contains("Birch has no games left.")

  expect screen.press("{up}wy").contains("2 of 6 games")
  expect screen.press("{down}F").contains("Forfeit Birch's 2 remaining games?")
}

test "F asks nothing with no teams or in a tie, and a lone team has no games left" {
  var empty = Desk.new(league_of(""))
  expect empty.press("\rF").contains("There are no teams yet") and empty.state.dialog is none

  var tied = Desk.new(three_teams())
  expect tied.press("tF").contains("Games among these") and tied.state.dialog is none

  expect Desk.new(league_of("Ash")).press("F").contains("Ash has no games left.")
}
