// The questions that open over the panes.
import extra/term_ui as ui
import ./app { App, Dialog }
import ./layout
import ./league { Outcome }

pub fn show(edit state: App, dialog: Dialog) {
  match dialog {
    :add_team => {
      hint = "Enter adds it. Esc or a blank name finishes."
      if prompt(edit state, "Add a team", hint) { state.add_team() }
    }
    :rename_team => if prompt(edit state, "Rename the team") { state.rename_team() }
    :forfeit => forfeit(edit state)
  }
}

fn forfeit(edit state: App) {
  choices: List<(Char, Text, Outcome)> = [
    ('h', "{state.name_of(state.team)}, the home team", :home_forfeit),
    ('a', "{state.name_of(state.opponent)}, the away team", :away_forfeit),
    ('b', "Both teams", :double_forfeit),
  ]

  ui.dialog("forfeit", "Who forfeited?", () => {
    for (key, who, outcome) in choices {
      key_line("{key}", 1, who)
      if ui.is_pressed(:char(key)) {
        state.record(outcome)
        state.dialog = none
      }
    }

    footer(edit state, "Esc cancels.")
  })
}

fn key_line(key: Str, key_width: Size, meaning: Str) {
  ui.row(gap: 2, () => {
    ui.label(key, style: layout.accent, width: :fixed(key_width))
    ui.label(meaning)
  })
}

// Asks for one line of text, and returns true at Enter.
fn prompt(edit state: App, title: Str, hint: Str = "Enter accepts. Esc cancels.") -> Bool {
  var is_entered = false
  ui.dialog(title, title, () => {
    is_entered = ui.text_input("answer", edit state.typed)
    footer(edit state, hint)
  })

  is_entered
}

// Shows the hint, or what was wrong with the answer, and closes the dialog at Esc.
fn footer(edit state: App, hint: Str) {
  if state.notice is some(notice) and notice.is_problem {
    ui.text(notice.text, style: layout.problem)
  } else {
    ui.text(hint, style: layout.muted)
  }

  if ui.is_pressed(:escape) { state.dialog = none }
}
