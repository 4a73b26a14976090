// Types into the screen with no terminal, for the tests of the panes and dialogs.
import random
import extra/term_ui as ui
import extra/tui { Frame }
import ./app { App }
import ./league { League }
import ./report
import ./samples { three_teams }
import ./view

pub const up = "\x1b[A"
pub const down = "\x1b[B"
pub const right = "\x1b[C"
pub const left = "\x1b[D"
pub const page_up = "\x1b[5~"
pub const page_down = "\x1b[6~"
pub const home_key = "\x1b[H"
pub const end_key = "\x1b[F"
pub const delete = "\x1b[3~"
pub const backspace = "\x7f"
pub const escape = "\x1b"
pub const erase_line = "\x15"

pub const question_hint = "y goes ahead. n or Esc cancels."

// The keys that set the times that teams meet, from the grid and back to it if that's accepted.
pub fn setting_meetings(times: Int) -> Text { "r{up.repeat(4)}{down.repeat(4)}{times}\r{escape}" }

// The keys that a terminal sends for a paste.
pub fn pasting(text: Str) -> Text { "\x1b[200~{text}\x1b[201~" }

pub data Desk { state: App, session: ui.Session }

pub fn Desk.new(take season: League, size: (Int, Int) = (80, 24)) -> Desk {
  Desk { state: App.new(season), session: ui.Session.new(size) }
}

pub fn Desk.render(edit self) -> Frame {
  @session.render((edit provider) => with ui.View = edit provider { view.show(edit @state) })
}

// Types the keys, and returns the text on the screen.
pub fn Desk.press(edit self, keys: Str) -> Text {
  @session.send_keys(keys, uses_alt: false)
  @render().text()
}

// The text that's highlighted, which in the grid is the cursor's cell.
pub fn Desk.cell(edit self) -> Text { ui.highlighted_text(@render()).trim() }

pub fn Desk.season(self) -> League { @state.book.season.value }

// What an export would write now.
pub fn Desk.export(self) -> Text { report.text(@season()) }

// Each team's name and points, from the top of the standings down.
pub fn Desk.points(self) -> List<(Text, Int)> {
  @state.book.ranked.rows.map(row => (@state.name_of(row.team), row.points))
}

pub fn Desk.points_of(self, team: Str) -> Int {
  (@points().first_where(((name, _)) => name == team) else panic("{team} isn't listed")).1
}

// Types the keys into a new screen, and returns the league that results.
pub fn after_typing(take season: League, keys: Str) -> League {
  var desk = Desk.new(season)
  _ = desk.press(keys)
  desk.season()
}

// There's a change to undo, another to redo, and a tie between Birch and Cedar.
pub fn mid_season() -> Desk {
  var screen = Desk.new(three_teams())
  _ = screen.press("2-1\r3-1\ruy")
  screen
}

pub fn printable_ascii() -> List<Char> { List.filled_by(95, index => Char(u8(32 + index))) }

// Words that are rich in the commands' letters, and in the y that answers their questions.
pub fn words_from(first: Char, seed: u64) -> Text {
  var rng = random.new(seed), words = "{first}"
  likely = "aefFgnpqrtuUwx?yyyy <>2-".char_list()
  for _ in 0..rng.below(12) { words.push_char(likely[rng.below(likely.size)]) }
  words
}

// Types or pastes each character, and checks that all it does is appear on the screen.
pub fn Desk.write(edit self, words: Str, seed: u64) {
  var rng = random.new(seed), so_far = ""
  before = copy @state
  for char in words.chars {
    shown = @press(if rng.below(4) == 0 { pasting("{char}") } else { "{char}" })
    so_far.push_char(char)
    expect not so_far.is_ascii() or shown.contains(so_far.trim())
    expect @state.book == before.book and @state.pending_export is none and not @session.has_quit()
    expect (@state.pane, @state.grid, @state.team, @state.opponent, @state.selected_rule)
      == (before.pane, before.grid, before.team, before.opponent, before.selected_rule)
    expect @state.tie_page == before.tie_page
  }
}

pub fn char_key(char: Char) -> tui.Event { :key(:char(char), :plain) }

// Any key or paste, though mostly the likely ones.
pub fn random_event(edit rng: random.Rng, likely: [tui.Event]) -> tui.Event {
  named: [tui.Key; 10] = [
    :enter,
    :escape,
    :tab,
    :delete,
    :backspace,
    :up,
    :down,
    :left,
    :right,
    :page_down,
  ]
  match rng.below(10) {
    0 => :paste(["y", "n", "u", "2-1"][rng.below(4)])
    1 => :key(:char(['y', 'n', 'u', 'h'][rng.below(4)]), tui.Mods.all[rng.below(tui.Mods.all.size)])
    2 => char_key(Char(u8(32 + rng.below(95))))
    3 | 4 => :key(named[rng.below(named.size)], :plain)
    else => likely[rng.below(likely.size)]
  }
}
