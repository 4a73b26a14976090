// Types at random into the grid, beside a plain model of what the secretary expects. The model
// keeps its own copy of the text, and reads it without the program's parser.
import random
import extra/tui
import ./desk { Desk, down, right }
import ./league { League, Outcome }
import ./rules { Count }
import ./samples { league_of }

type Token = number(Int) | symbol(Char)

// Spaces only end a number. One that's too large stops growing at a million.
fn tokens(typed: [Char]) -> List<Token> {
  var found = List<Token>(), digits: Int? = none
  for char in typed + [' '] {
    if char is '0'..='9' {
      digits = min((digits else 0) * 10 + Int(char) - Int('0'), 1_000_000)
      continue
    }

    if digits.take() is some(number) { found.push(:number(number)) }
    if char != ' ' { found.push(:symbol(char)) }
  }

  found
}

fn meaning(typed: [Char]) -> Outcome? {
  match tokens(typed) {
    [:number(home), :number(away)] | [:number(home), :symbol('-' | ':'), :number(away)] =>
      :score(try Count.of(home), try Count.of(away))
    else => none
  }
}

// The cursor stays in the first row, of three cells.
type Model {
  season: League,
  opponent: Size = 1,
  typed: List<Char>? = none,
  was_refused: Bool = false,
}

fn Model.is_locked(self) -> Bool { @opponent == 0 or @season.teams[@opponent].is_withdrawn }

// What a refusal in the cursor's cell says.
fn Model.warning(self) -> Str {
  if @opponent == 0 { return "A team doesn't play itself." }
  if @is_locked() { "locked until it's reinstated" } else { "Type a score such as 2-1" }
}

// Returns false if the text is refused.
fn Model.finish(edit self) -> Bool {
  if @typed is some(typed) and not typed.is_empty() {
    if @is_locked() { return false }
    outcome = meaning(typed) else return false
    @season.record(0, 0, @opponent, outcome)
  }

  @typed = none
  true
}

// Returns false if the key is refused.
fn Model.press(edit self, key: tui.Key) -> Bool {
  match key {
    :char(char) => {
      var text: List<Char> = @typed else []
      if @was_refused and char is '0'..='9' and text.last() is some('0'..='9') {
        text.push('\u{fffd}')
      }

      @typed = text + [char]
      return not @is_locked()
    }
    :backspace => if edit @typed is some(typed) { _ = typed.pop() }
    :escape => @typed = none
    :enter if @typed is none => {
      if @is_locked() { return false }
      shown = if @season.results[0][0][@opponent] is some(:score(home, away)) {
        "{home}-{away}"
      } else {
        ""
      }

      @typed = shown.char_list()
    }
    :enter => return @finish()
    else => {
      if not @finish() { return false }
      @opponent = if key is :left { max(@opponent - 1, 0) } else { min(@opponent + 1, 2) }
    }
  }

  true
}

// Mostly the keys of a score, so that many drafts are right or nearly so.
fn random_key(edit rng: random.Rng, model: Model, stray: Char) -> tui.Key {
  digit: tui.Key = :char(Char(u8(48 + rng.below(10))))
  if model.typed is none {
    return if rng.below(4) == 0 { :enter } else { digit }
  }

  match rng.below(20) {
    0..=6 => digit
    7..=11 => :char(['-', '-', ':', ' ', ' '][rng.below(5)])
    12 => :char(Char(u8(32 + rng.below(95))))
    13 if not stray.is_unsafe_to_print() => :char(stray)
    14 | 15 => :enter
    16 => if rng.below(2) == 0 { :right } else { :left }
    17 => :escape
    else => :backspace
  }
}

test "a score is recorded just as it was typed, or else refused in sight" (seed: u64, stray: Char) {
  var rng = random.new(seed), model = Model { season: league_of("A B C") }
  model.season.set_withdrawn(1, each(false, true))

  var screen = Desk.new(model.season)
  for _ in 0..60 {
    key = random_key(edit rng, model, stray)
    if key is :char(char) and model.typed is not none and rng.below(8) == 0 {
      screen.session.send_event(:paste("{char}"))
    } else {
      screen.session.send_event(:key(key, :plain))
    }

    is_refused = not model.press(key)
    model.was_refused = is_refused and key is not :char(_)
    expect screen.render().text().contains(model.warning()) == is_refused
    expect screen.state.draft.map(draft => draft.text.char_list()) == model.typed
    expect screen.season() == model.season
    expect (screen.state.team, screen.state.opponent) == (0, model.opponent)
  }
}

// The characters that README.md gives a meaning to.
const grid_commands = "aefFgnpqrtuUwx?"
const rules_commands = "eqruU?"

fn check_as_first(char: Char) {
  places: [(Text, Str); 5] = [
    ("", grid_commands),
    ("r{down}", rules_commands),
    ("r{down}{down}", rules_commands),
    ("r{down}{down}{down}", rules_commands),
    ("r{down}{down}{down}{down}", rules_commands),
  ]

  for (way_there, commands) in places {
    var events: List<tui.Event> = [:paste("{char}")]
    if not commands.contains("{char}") { events.push(:key(:char(char), :plain)) }

    for event in events {
      var screen = Desk.new(league_of("A B"))
      _ = screen.press(way_there)
      screen.session.send_event(event)
      _ = screen.press("7")
      kept = if char.is_unsafe_to_print() { '\u{fffd}' } else { char }
      field: Text? = if screen.state.dialog is some(:prompt(:setting(_), typed)) {
        typed
      } else {
        none
      }

      expect (screen.state.draft?.text else field) == "{kept}7"
    }
  }
}

test "a character that isn't a command begins a number, as does any paste" {
  check_as_first(Char(u8(each(32..127))))
}

test "a character from outside ASCII begins a number too" (stray: Char) { check_as_first(stray) }

test "no key in a score passes without a trace, except those that work the terminal" (number: u8) {
  var keys: List<tui.Key> = [:enter, :tab, :backspace, :escape, :insert, :delete, :function(number)]
  keys.extend([:up, :down, :left, :right, :home, :end, :page_up, :page_down])
  keys.push(:char(Char(32 + number % 95)))

  var start = Desk.new(league_of("A B"))
  _ = start.press("2")
  for key in keys {
    for mods in tui.Mods.all {
      if mods is :ctrl and key is :char('c' | 'l' | 'z') { continue }

      var screen = copy start
      screen.session.send_event(:key(key, mods))
      is_refused = screen.render().text().contains("Type a score such as 2-1")
      expect is_refused or screen.state.draft?.text != "2"
    }
  }
}

// This knows nothing of the text in the cell, but only what was on the cards.
test "typing cards without looking records no score that wasn't on one" {
  seed = each(0..200)
  var rng = random.new(u64(seed)), screen = Desk.new(league_of("A B C D E F"))
  var on_cards = List<Outcome>()
  for index in 0..5 {
    var card = "{rng.below(12)}{["-", ":", " "][rng.below(3)]}{rng.below(12)}".char_list()

    // One card has a character missed or mistyped.
    if index == seed % 4 {
      at = rng.below(card.size)
      if rng.below(2) == 0 {
        _ = card.remove(at)
      } else {
        card[at] = ['l', '.', '0', ' '][rng.below(4)]
      }
    }

    if meaning(card) is some(outcome) { on_cards.push(outcome) }
    for char in card { screen.session.send_event(:key(:char(char), :plain)) }
    _ = screen.press(if rng.below(2) == 0 { right } else { "\r{right}" })
    for cell in screen.state.book.season.results[0][0] {
      if cell is some(outcome) { expect on_cards.has(outcome) }
    }
  }
}
