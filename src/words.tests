// Types words wherever text is taken, and checks after every key that none of it has run as a
// command. The words are rich in the commands' letters, and in the y that answers their questions.
import random
import unicode
import ./desk { Desk, escape, pasting }
import ./samples { league_of }

// There's a change to undo, another to redo, and a tie between Birch and Cedar.
fn mid_season() -> Desk {
  var screen = Desk.new(league_of("Ash Birch Cedar"))
  _ = screen.press("2-1\r3-1\ruy")
  screen
}

fn printable_ascii() -> List<Char> { List.filled_by(95, index => Char(u8(32 + index))) }

fn words_from(first: Char, seed: u64) -> Text {
  var rng = random.new(seed), words = "{first}"
  likely = "aefFgnpqrtuUwx?yyyy <>2-".char_list()
  for _ in 0..rng.below(12) { words.push_char(likely[rng.below(likely.size)]) }
  words
}

// Types or pastes each character, and checks that all it does is appear on the screen.
fn Desk.write(edit self, words: Str, seed: u64) {
  var rng = random.new(seed), so_far = ""
  before = copy @state
  for char in words.chars {
    shown = @press(if rng.below(4) == 0 { pasting("{char}") } else { "{char}" })
    so_far.push_char(char)
    expect not so_far.is_ascii() or shown.contains(so_far.trim())
    expect @state.book == before.book and @state.pending_export is none and not @session.has_quit()
    expect (@state.pane, @state.grid, @state.team, @state.opponent, @state.selected_rule)
      == (before.pane, before.grid, before.team, before.opponent, before.selected_rule)
  }
}

fn check_name(first: Char, seed: u64) {
  var screen = mid_season()
  (untouched, before) = (screen.press("r"), copy screen.state.book)
  name = words_from(first, seed)
  screen.write(name, seed)
  expect screen.press(escape) == untouched and screen.state.book == before

  screen.write(name, seed)
  shown = screen.press("\r")
  if unicode.trim(name).is_empty() {
    expect shown.contains("A name can't be blank.") and screen.state.book == before
  } else {
    var renamed = copy before.season.value
    renamed.rename(name)
    expect screen.state.book.season.value == renamed and screen.state.dialog is none
  }
}

test "whatever is typed on the name's line becomes the name at Enter, and does nothing else" {
  first = each(printable_ascii())
  check_name(first, u64(Int(first)))
}

test "a name can begin with any printable character" (first: Char, seed: u64) {
  if not first.is_unsafe_to_print() { check_name(first, seed) }
}

test "the name's line offers no letter as a command" {
  expect mid_season().press("r").lines().last() == "enter change  escape back"
}

test "a paste on the name's line gives the name that it would in the empty field" {
  pasted = pasting(each("Tuesday League", "Tuesday League\r\n", "Tuesday\rLeague", "a\tb", "\n"))
  var direct = mid_season(), by_field = mid_season()
  expect direct.press("r{pasted}\r") == by_field.press("r\r\x15{pasted}\r")
  expect direct.state.book == by_field.state.book
}
