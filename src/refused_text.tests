// Types where no score can go, and checks after every key that none of it has run as a command.
import extra/term_ui as ui
import extra/tui
import ./desk {
  Desk, backspace, down, escape, left, mid_season, pasting, printable_ascii, right, up, words_from,
}
import ./samples { league_of, many_teams }

const refusal = "Scores go in the grid"

// Where no score can go: the keys that lead there, and the characters that are commands there.
table Place         | way_there: Text      | commands: Str {
  standings         | "\t"                 | "aeFnpqrtuUwx?"
  tie               | "t"                  | "eqt?"
  used_tiebreaker   | "r{down.repeat(6)}"  | " <>eqruU?"
  unused_tiebreaker | "r{down.repeat(11)}" | " <>eqruU?"
  empty_grid        | "xyxy"               | "aeqrtuU?"
  empty_standings   | "\txyxy"             | "aeqrtuU?"
}

fn desk_at(place: Place) -> Desk {
  var screen = if place is :empty_grid | :empty_standings {
    Desk.new(league_of("A B"))
  } else {
    mid_season()
  }

  // Ctrl-L clears the last message, and does nothing else.
  _ = screen.press("{place.way_there}\x0c")
  screen
}

test "where no score can go, text stays on show and is refused, until Esc leaves all as it was" {
  place = each(Place.all)
  start = desk_at(place)
  for first in printable_ascii() + ['é', '三'] {
    var screen = copy start
    untouched = screen.press("")
    words = words_from(first, u64(Int(first)))
    if place.commands.contains("{first}") {
      _ = screen.press(pasting(words))
    } else {
      screen.write(words, u64(Int(first)))
    }

    refused = screen.press("\r")
    expect refused.contains(refusal) and ui.highlighted_text(screen.render()).contains(words.trim())
    for arrow in [down, right, up, left] { expect screen.press(arrow) == refused }
    expect screen.press(escape) == untouched and screen.state.book == start.state.book
  }
}

test "no key reaches the pane behind refused text" {
  var keys: List<tui.Key> = [:enter, :tab, :backspace, :insert, :delete, :function(1)]
  keys.extend([:up, :down, :left, :right, :home, :end, :page_up, :page_down])
  keys.extend(printable_ascii().map(char => :char(char)))

  // The tie has more rows and columns than fit.
  place = each(Place.all)
  var start = desk_at(place)
  if place is :tie {
    start = Desk.new(many_teams(30))
    _ = start.press("t{right}{down}")
  }

  (untouched, mods) = (start.press(""), each(tui.Mods.plain, :shift, :ctrl))
  _ = start.press("0-3")
  for key in keys {
    if mods is :ctrl and key is :char('c' | 'l' | 'z') { continue }

    var screen = copy start
    screen.session.send_event(:key(key, mods))
    expect screen.press("").contains("0-") and not screen.session.has_quit()
    expect screen.press(escape) == untouched and screen.state.book == start.state.book
  }
}

test "refused text can be erased, and then an arrow moves again" {
  place = each(Place.standings, :used_tiebreaker)
  var erased = desk_at(place), plain = desk_at(place)
  expect erased.press("0-3\r{backspace.repeat(3)}{down}") == plain.press(down)
  expect erased.press("0{backspace}\r") == plain.press("")
}

test "the end of refused text that's wider than the screen is shown" {
  shown = desk_at(:standings).press("2-1{" and so on".repeat(9)} to the end\r")
  expect shown.lines().any(line => line.starts_with(" …") and line.contains("to the end"))
}
