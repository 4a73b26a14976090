// The league's rules. This takes the grid's place, so the standings are seen to follow each change.
import printf
import extra/term_ui as ui
import ./app { App, RuleLine }
import ./layout
import ./notes
import ./rules { Tiebreaker }

const title_width = 21
const line_breaks = ascii_set("\r\n")

pub fn show(edit state: App) {
  lines = state.rule_lines()
  ui.panel("Points and tiebreakers", width: :fill, height: :fill, padding: (1, 0), () => {
    selected =
      ui.list("rules", lines.size, state.selected_rule, index => draw_line(state, lines[index]))
    state.selected_rule = selected
  })
}

fn draw_line(state: App, line: RuleLine) {
  match line {
    :setting(setting) =>
      ui.label("{setting.title.pad_end(title_width)}{state.setting_text(setting)}")
    :tiebreaker(tiebreaker) => {
      if state.book.season.rules.tiebreakers.find(tiebreaker) is some(index) {
        ui.label("{notes.ordinal(index + 1).pad_end(4)} {tiebreaker.title}")
      } else {
        ui.label("off  {tiebreaker.title}", style: layout.muted)
      }
    }
  }
}

// A name can begin with any character, so none is a command on its line.
pub fn is_on_name(state: App) -> Bool {
  state.pane is :rules and state.selected_line() is :setting(:league_name)
}

pub fn handle_keys(edit state: App) {
  match state.selected_line() {
    :setting(setting) => {
      if ui.is_pressed(:enter, help: "change") {
        state.ask(:setting(setting), state.setting_text(setting))
      }
    }
    :tiebreaker(tiebreaker) => tiebreaker_keys(edit state, tiebreaker)
  }

  if ui.is_pressed(:escape, help: "back") { state.pane = :grid }
  if not is_on_name(state) and ui.is_pressed(:char('r')) { state.pane = :grid }
}

// Takes what's typed or pasted, other than commands.
pub fn take_text(edit state: App, text: Str) {
  match state.selected_line() {
    :setting(:league_name) => state.ask(:setting(:league_name), on_one_line(text))
    :setting(setting) => state.ask(:setting(setting), printf.replace_control_chars(text))
    :tiebreaker(_) => state.add_to_score(text)
  }
}

// A paste's line breaks become spaces, as they do in a field. A mark would be accepted in a name.
fn on_one_line(text: Str) -> Text {
  text.split_in(line_breaks).list().filter(line => not line.is_empty()).join(" ")
}

fn tiebreaker_keys(edit state: App, tiebreaker: Tiebreaker) {
  is_used = state.uses_tiebreaker(tiebreaker)
  if ui.is_pressed(:char(' '), help: if is_used { "drop" } else { "use" })
      or ui.is_pressed(:enter) {
    state.toggle_tiebreaker(tiebreaker)
  }

  if ui.is_pressed(:char('<'), help: if is_used { "earlier" } else { "" }) or ui.is_pressed(:left) {
    state.move_tiebreaker(tiebreaker, -1)
  }

  if ui.is_pressed(:char('>'), help: if is_used { "later" } else { "" }) or ui.is_pressed(:right) {
    state.move_tiebreaker(tiebreaker, 1)
  }
}

// Describes the selected line.
pub fn status(state: App) -> Text {
  match state.selected_line() {
    :setting(setting) => setting.description
    :tiebreaker(tiebreaker) if tiebreaker.is_head_to_head =>
      "This counts only the games among the teams that are still level."
    :tiebreaker(_) => "This counts all of a team's games."
  }
}
