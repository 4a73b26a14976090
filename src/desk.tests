// Types into the screen with no terminal, for the tests of the panes and dialogs.
import extra/term_ui as ui
import extra/tui { Frame }
import ./app { App }
import ./league { League }
import ./report
import ./view

pub const up = "\x1b[A"
pub const down = "\x1b[B"
pub const right = "\x1b[C"
pub const left = "\x1b[D"
pub const page_up = "\x1b[5~"
pub const page_down = "\x1b[6~"
pub const home_key = "\x1b[H"
pub const end_key = "\x1b[F"
pub const delete = "\x1b[3~"
pub const backspace = "\x7f"
pub const escape = "\x1b"
pub const erase_line = "\x15"

pub const question_hint = "y goes ahead. n or Esc cancels."

// The keys that set the times that teams meet, from the grid and back to it if that's accepted.
pub fn setting_meetings(times: Int) -> Text { "r{up.repeat(4)}{down.repeat(4)}{times}\r{escape}" }

// The keys that a terminal sends for a paste.
pub fn pasting(text: Str) -> Text { "\x1b[200~{text}\x1b[201~" }

pub data Desk { state: App, session: ui.Session }

pub fn Desk.new(take season: League, size: (Int, Int) = (80, 24)) -> Desk {
  Desk { state: App.new(season), session: ui.Session.new(size) }
}

pub fn Desk.render(edit self) -> Frame {
  @session.render((edit provider) => with ui.View = edit provider { view.show(edit @state) })
}

// Types the keys, and returns the text on the screen.
pub fn Desk.press(edit self, keys: Str) -> Text {
  @session.send_keys(keys, uses_alt: false)
  @render().text()
}

// The text that's highlighted, which in the grid is the cursor's cell.
pub fn Desk.cell(edit self) -> Text { ui.highlighted_text(@render()).trim() }

pub fn Desk.season(self) -> League { @state.book.season.value }

// What an export would write now.
pub fn Desk.export(self) -> Text { report.text(@season()) }

// Each team's name and points, from the top of the standings down.
pub fn Desk.points(self) -> List<(Text, Int)> {
  @state.book.ranked.rows.map(row => (@state.name_of(row.team), row.points))
}

pub fn Desk.points_of(self, team: Str) -> Int {
  (@points().first_where(((name, _)) => name == team) else panic("{team} isn't listed")).1
}

// Types the keys into a new screen, and returns the league that results.
pub fn after_typing(take season: League, keys: Str) -> League {
  var desk = Desk.new(season)
  _ = desk.press(keys)
  desk.season()
}
