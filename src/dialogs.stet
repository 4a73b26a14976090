// The questions that open over the panes.
import extra/term_ui as ui
import ./app { App, Dialog }
import ./layout

pub fn show(edit state: App, dialog: Dialog) {
  match dialog {
    :add_team => if prompt(
      edit state,
      "Add a team",
      "Enter adds it. Esc or a blank name finishes.",
    ) {
      state.add_team()
    }
  }
}

// Asks for one line of text, and returns true at Enter.
fn prompt(edit state: App, title: Str, hint: Str) -> Bool {
  var is_entered = false
  ui.dialog(title, title, () => {
    is_entered = ui.text_input("answer", edit state.typed)
    footer(edit state, hint)
  })

  is_entered
}

// Shows the hint, or what was wrong with the answer, and closes the dialog at Esc.
fn footer(edit state: App, hint: Str) {
  if state.notice is some(notice) and notice.is_problem {
    ui.text(notice.text, style: layout.problem)
  } else {
    ui.text(hint, style: layout.muted)
  }

  if ui.is_pressed(:escape) { state.dialog = none }
}
