// The league's rules. This takes the grid's place, so the standings are seen to follow each change.
import extra/term_ui as ui
import ./app { App, RuleLine }
import ./layout
import ./notes
import ./rules { Tiebreaker }

const title_width = 21

pub fn show(edit state: App) {
  lines = state.rule_lines()
  ui.panel("Points and tiebreakers", width: :fill, height: :fill, padding: (1, 0), () => {
    selected =
      ui.list("rules", lines.size, state.selected_rule, index => draw_line(state, lines[index]))
    state.selected_rule = selected
  })
}

fn draw_line(state: App, line: RuleLine) {
  match line {
    :setting(setting) =>
      ui.label("{setting.title.pad_end(title_width)}{state.setting_text(setting)}")
    :tiebreaker(tiebreaker) => {
      if state.book.season.rules.tiebreakers.find(tiebreaker) is some(index) {
        ui.label("{notes.ordinal(index + 1).pad_end(4)} {tiebreaker.title}")
      } else {
        ui.label("off  {tiebreaker.title}", style: layout.muted)
      }
    }
  }
}

pub fn handle_keys(edit state: App) {
  match state.selected_line() {
    :setting(setting) => {
      if ui.is_pressed(:enter, help: "change") {
        state.ask(:setting(setting), state.setting_text(setting))
      }
    }
    :tiebreaker(tiebreaker) => tiebreaker_keys(edit state, tiebreaker)
  }

  if ui.is_pressed(:escape, help: "back") { state.pane = :grid }
}

fn tiebreaker_keys(edit state: App, tiebreaker: Tiebreaker) {
  is_used = state.uses_tiebreaker(tiebreaker)
  if ui.is_pressed(:char(' '), help: if is_used { "drop" } else { "use" })
      or ui.is_pressed(:enter) {
    state.toggle_tiebreaker(tiebreaker)
  }

  if ui.is_pressed(:char('<'), help: if is_used { "earlier" } else { "" }) or ui.is_pressed(:left) {
    state.move_tiebreaker(tiebreaker, -1)
  }

  if ui.is_pressed(:char('>'), help: if is_used { "later" } else { "" }) or ui.is_pressed(:right) {
    state.move_tiebreaker(tiebreaker, 1)
  }
}

// Describes the selected line.
pub fn status(state: App) -> Text {
  match state.selected_line() {
    :setting(setting) => setting.description
    :tiebreaker(tiebreaker) if tiebreaker.is_head_to_head =>
      "This counts only the games among the teams that are still level."
    :tiebreaker(_) => "This counts all of a team's games."
  }
}
