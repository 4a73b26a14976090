// Types words wherever text is taken, and checks after every key that none of it has run as a
// command. The words are rich in the commands' letters, and in the y that answers their questions.
import random
import unicode
import extra/term_ui as ui
import extra/tui
import ./desk { Desk, backspace, down, erase_line, escape, left, pasting, right, up }
import ./league { Outcome }
import ./samples { league_of, many_teams, three_teams }

// There's a change to undo, another to redo, and a tie between Birch and Cedar.
fn mid_season() -> Desk {
  var screen = Desk.new(three_teams())
  _ = screen.press("2-1\r3-1\ruy")
  screen
}

fn printable_ascii() -> List<Char> { List.filled_by(95, index => Char(u8(32 + index))) }

fn words_from(first: Char, seed: u64) -> Text {
  var rng = random.new(seed), words = "{first}"
  likely = "aefFgnpqrtuUwx?yyyy <>2-".char_list()
  for _ in 0..rng.below(12) { words.push_char(likely[rng.below(likely.size)]) }
  words
}

// Types or pastes each character, and checks that all it does is appear on the screen.
fn Desk.write(edit self, words: Str, seed: u64) {
  var rng = random.new(seed), so_far = ""
  before = copy @state
  for char in words.chars {
    shown = @press(if rng.below(4) == 0 { pasting("{char}") } else { "{char}" })
    so_far.push_char(char)
    expect not so_far.is_ascii() or shown.contains(so_far.trim())
    expect @state.book == before.book and @state.pending_export is none and not @session.has_quit()
    expect (@state.pane, @state.grid, @state.team, @state.opponent, @state.selected_rule)
      == (before.pane, before.grid, before.team, before.opponent, before.selected_rule)
  }
}

fn check_name(first: Char, seed: u64) {
  var screen = mid_season()
  (untouched, before) = (screen.press("r"), copy screen.state.book)
  name = words_from(first, seed)
  screen.write(name, seed)
  expect screen.press(escape) == untouched and screen.state.book == before

  screen.write(name, seed)
  shown = screen.press("\r")
  if unicode.trim(name).is_empty() {
    expect shown.contains("A name can't be blank.") and screen.state.book == before
  } else {
    var renamed = copy before.season.value
    renamed.rename(name)
    expect screen.season() == renamed and screen.state.dialog is none
  }
}

test "whatever is typed on the name's line becomes the name at Enter, and does nothing else" {
  first = each(printable_ascii())
  check_name(first, u64(Int(first)))
}

test "a name can begin with any printable character" (first: Char, seed: u64) {
  if not first.is_unsafe_to_print() { check_name(first, seed) }
}

test "the name's line offers no letter as a command" {
  expect mid_season().press("r").lines().last() == "enter change  escape back"
}

test "a paste on the name's line gives the name that it would in the empty field" {
  pasted = pasting(each("Tuesday League", "Tuesday League\r\n", "Tuesday\rLeague", "a\tb", "\n"))
  var direct = mid_season(), by_field = mid_season()
  expect direct.press("r{pasted}\r") == by_field.press("r\r{erase_line}{pasted}\r")
  expect direct.state.book == by_field.state.book
}

const refusal = "Scores go in the grid"

// Where no score can go: the keys that lead there, and the characters that are commands there.
table Place         | way_there: Text      | commands: Str {
  standings         | "\t"                 | "aeFnpqrtuUwx?"
  tie               | "t"                  | "eqt?"
  used_tiebreaker   | "r{down.repeat(6)}"  | " <>eqruU?"
  unused_tiebreaker | "r{down.repeat(11)}" | " <>eqruU?"
  empty_grid        | "xyxy"               | "aeqrtuU?"
  empty_standings   | "\txyxy"             | "aeqrtuU?"
}

fn desk_at(place: Place) -> Desk {
  var screen = if place is :empty_grid | :empty_standings {
    Desk.new(league_of("A B"))
  } else {
    mid_season()
  }

  // Ctrl-L clears the last message, and does nothing else.
  _ = screen.press("{place.way_there}\x0c")
  screen
}

test "where no score can go, text stays on show and is refused, until Esc leaves all as it was" {
  place = each(Place.all)
  start = desk_at(place)
  for first in printable_ascii() + ['é', '三'] {
    var screen = copy start
    untouched = screen.press("")
    words = words_from(first, u64(Int(first)))
    if place.commands.contains("{first}") {
      _ = screen.press(pasting(words))
    } else {
      screen.write(words, u64(Int(first)))
    }

    refused = screen.press("\r")
    expect refused.contains(refusal) and ui.highlighted_text(screen.render()).contains(words.trim())
    for arrow in [down, right, up, left] { expect screen.press(arrow) == refused }
    expect screen.press(escape) == untouched and screen.state.book == start.state.book
  }
}

test "no key reaches the pane behind refused text" {
  var keys: List<tui.Key> = [:enter, :tab, :backspace, :insert, :delete, :function(1)]
  keys.extend([:up, :down, :left, :right, :home, :end, :page_up, :page_down])
  keys.extend(printable_ascii().map(char => :char(char)))

  // The tie has more rows and columns than fit.
  place = each(Place.all)
  var start = desk_at(place)
  if place is :tie {
    start = Desk.new(many_teams(30))
    _ = start.press("t{right}{down}")
  }

  (untouched, mods) = (start.press(""), each(tui.Mods.plain, :shift, :ctrl))
  _ = start.press("0-3")
  for key in keys {
    if mods is :ctrl and key is :char('c' | 'l' | 'z') { continue }

    var screen = copy start
    screen.session.send_event(:key(key, mods))
    expect screen.press("").contains("0-") and not screen.session.has_quit()
    expect screen.press(escape) == untouched and screen.state.book == start.state.book
  }
}

test "refused text can be erased, and then an arrow moves again" {
  place = each(Place.standings, :used_tiebreaker)
  var erased = desk_at(place), plain = desk_at(place)
  expect erased.press("0-3\r{backspace.repeat(3)}{down}") == plain.press(down)
  expect erased.press("0{backspace}\r") == plain.press("")
}

test "the end of refused text that's wider than the screen is shown" {
  shown = desk_at(:standings).press("2-1{" and so on".repeat(9)} to the end\r")
  expect shown.lines().any(line => line.starts_with(" …") and line.contains("to the end"))
}

const forfeit_answers: List<(Text, Outcome)> = [
  ("h", :home_forfeit),
  ("home", :home_forfeit),
  ("a", :away_forfeit),
  ("away", :away_forfeit),
  ("b", :double_forfeit),
  ("both", :double_forfeit),
]

// An answer in a mix of cases, with spaces around it.
fn disguised(answer: Str, edit rng: random.Rng) -> Text {
  var text = ""
  for char in answer.chars {
    text.add(if rng.below(2) == 0 { "{char}" } else { "{char}".upper_ascii() })
  }

  "{" ".repeat(rng.below(3))}{text}{["", " ", "  ", "\u{a0}"][rng.below(4)]}"
}

// Answers in Ash v Birch, and checks that Enter records just this, or else refuses the answer.
fn check_answer(answer: Str, outcome: Outcome?, seed: u64) {
  var screen = mid_season()
  (untouched, before) = (screen.press("\x0c"), copy screen.state.book)
  _ = screen.press("f")
  screen.write(answer, seed)

  var canceled = copy screen
  expect canceled.press(escape) == untouched and canceled.state.book == before

  shown = screen.press("\r")
  if outcome is none {
    expect shown.contains("Who forfeited?") and shown.contains("Type home, away or both")
    expect screen.state.book == before and screen.state.typed == answer
  } else {
    var expected = copy before.season.value
    expected.record(0, 0, 1, outcome)
    expect screen.season() == expected and screen.state.dialog is none
  }
}

test "each answer to who forfeited counts at Enter, in any case and with spaces around it" (
  seed: u64,
) {
  var rng = random.new(seed)
  (answer, outcome) = forfeit_answers[rng.below(forfeit_answers.size)]
  check_answer(disguised(answer, edit rng), outcome, seed)
}

test "any other answer is refused, even one that begins like a right one" (seed: u64) {
  var rng = random.new(seed)
  right_one = forfeit_answers[rng.below(forfeit_answers.size)].0
  answer =
    "{right_one.first_bytes(rng.below(5))}{words_from(printable_ascii()[rng.below(95)], seed)}"
  if not forfeit_answers.any(((word, _)) => word.equals_no_case_ascii(answer.trim())) {
    check_answer(answer, none, seed)
  }
}

test "a team's name, part of an answer or no answer is refused" {
  check_answer(each("Ash", "Birch", "ho", "aw", "bot", "h a", "home team", " ", ""), none, 0)
}

test "a refused answer can be corrected" {
  expect mid_season().press("fawat\r{backspace}y\r").contains("Ash v Birch: Birch forfeited")
}
