// The questions that open over the panes.
import extra/term_ui as ui
import ./app { App, Command, Dialog }
import ./layout
import ./notes

const max_listed_penalties = 10

const key_list: List<(Text, Text)> = [
  ("Arrows", "Move, as do Home, End, Page Up and Page Down"),
  ("2-1", "Type a score, home team first, and then Enter"),
  ("Enter", "Correct a score, or in the standings, open a tie"),
  ("Delete", "Clear a result"),
  ("f", "Record a forfeit. In the grid, F forfeited and W won"),
  ("g", "Show the next grid, if teams meet more than twice"),
  ("Tab", "Switch between the grid and the standings"),
  ("t", "Go through the ties, which the standings bracket"),
  ("a", "Add teams"),
  ("n", "Rename the selected team (in the grid, the row's)"),
  ("p", "Give it a penalty, or take one back"),
  ("F", "Forfeit all its remaining games"),
  ("w", "Withdraw it, or reinstate it"),
  ("x", "Remove it, if it has no results or penalties"),
  ("r", "Set the league's name, points and tiebreakers"),
  ("e", "Export the standings"),
  ("u, U", "Undo, redo"),
  ("q", "Quit"),
]

pub fn show(edit state: App, dialog: Dialog) {
  match dialog {
    :add_team => {
      hint = "Enter adds it. Esc or a blank name finishes."
      if prompt(edit state, "Add a team", hint) { state.add_team() }
    }
    :rename_team => if prompt(edit state, "Rename the team") { state.rename_team() }
    :forfeit => forfeit(edit state)
    :penalties => penalties(edit state)
    :add_penalty => add_penalty(edit state)
    :setting(setting) => if prompt(edit state, setting.title) { state.change_setting(setting) }
    :export => if prompt(edit state, "Export the standings to") {
      state.request_export(may_replace: false)
    }
    :replace_export => replace_export(edit state)
    :confirm(command) => confirm(edit state, command)
    :help => help(edit state)
  }
}

fn forfeit(edit state: App) {
  // No key here changes the league, but the Enter that ends a line of text.
  claim state.book.season.value == old state.book.season.value or ui.text_input returned true

  ui.dialog("forfeit", "Who forfeited?", () => {
    key_line("h", 1, "{state.name_of(state.team)}, the home team")
    key_line("a", 1, "{state.name_of(state.opponent)}, the away team")
    key_line("b", 1, "Both teams")
    if field("Answer", edit state.typed) { state.answer_forfeit() }
    footer(edit state, "Enter accepts. Esc cancels.")
  })
}

fn penalties(edit state: App) {
  // No key here changes a result. Only Esc leads back to the grid, where the next key could.
  claim state.book.season.results == old state.book.season.results
  claim if old state.dialog is not none and state.dialog is none {
    any ui.is_pressed(key, _, _) returned true { key is :escape }
  }

  lines = state.penalties().map(penalty => notes.penalty(penalty))
  ui.dialog("penalties", "Penalties for {state.name_of(state.team)}", () => {
    if ui.is_pressed(:char('a')) { state.start_penalty() }
    if lines.is_empty() {
      ui.text("No penalties are left.")
      return footer(edit state, "a adds one. Esc closes.")
    }

    height: ui.Length = :fixed(min(lines.size, max_listed_penalties))
    state.selected_penalty = ui.list(
      "list",
      lines.size,
      state.selected_penalty,
      height: height,
      index => ui.label(lines[index]),
    )
    if ui.is_pressed(:delete) or ui.is_pressed(:backspace) { state.remove_penalty() }
    footer(edit state, "a adds one. Delete removes one. Esc closes.")
  })
}

fn add_penalty(edit state: App) {
  ui.dialog("add penalty", "Take points from {state.name_of(state.team)}", () => {
    if field("Points", edit state.typed) and state.typed_count() is not none { ui.focus("Reason") }
    if field("Reason", edit state.reason) { state.add_penalty() }
    footer(edit state, "Enter accepts each line. Esc cancels.")
  })
}

fn replace_export(edit state: App) {
  ui.dialog("replace", "Replace the file?", () => {
    ui.text("There's already a file called {state.typed.trim()}.")
    if ui.is_pressed(:char('y')) { state.request_export(may_replace: true) }
    if ui.is_pressed(:char('n')) { state.dialog = :export }
    footer(edit state, "y replaces it. n picks another name.")
  })
}

fn confirm(edit state: App, command: Command) {
  ui.dialog("confirm", "Are you sure?", () => {
    ui.text(question(state, command))
    if ui.is_pressed(:char('y')) {
      state.dialog = none
      match command {
        :toggle_withdrawal => state.toggle_withdrawal()
        :remove_team => state.remove_team()
        :forfeit_rest => state.forfeit_rest()
        :undo => state.undo()
      }
    }

    if ui.is_pressed(:char('n')) { state.dialog = none }
    footer(edit state, "y goes ahead. n or Esc cancels.")
  })
}

fn question(state: App, command: Command) -> Text {
  match command {
    :toggle_withdrawal if state.is_withdrawn() => "Reinstate {state.name_of(state.team)}?"
    :toggle_withdrawal => "Withdraw {state.name_of(state.team)}?"
    :remove_team => "Remove {state.name_of(state.team)}?"
    :forfeit_rest => {
      games = state.games_left().with_noun("remaining game", "remaining games")
      "Forfeit {state.name_of(state.team)}'s {games}?"
    }
    :undo => {
      change = state.book.last_change() else panic("it only asks if there's a change to undo")
      "Undo \"{change}\"?"
    }
  }
}

// A line of a form. Returns true at Enter.
fn field(name: Str, edit value: Text) -> Bool {
  var is_entered = false
  ui.row(gap: 2, () => {
    ui.label(name, style: layout.heading)
    is_entered = ui.text_input(name, edit value)
  })

  is_entered
}

fn help(edit state: App) {
  ui.dialog("help", "Keys", width: :fixed(66), () => {
    for (key, meaning) in key_list { key_line(key, 8, meaning) }
    footer(edit state, "Every change is saved at once. Esc closes this.")
  })
}

fn key_line(key: Str, key_width: Size, meaning: Str) {
  ui.row(gap: 2, () => {
    ui.label(key, style: layout.accent, width: :fixed(key_width))
    ui.label(meaning)
  })
}

// Asks for one line of text, and returns true at Enter.
fn prompt(edit state: App, title: Str, hint: Str = "Enter accepts. Esc cancels.") -> Bool {
  var is_entered = false
  ui.dialog(title, title, () => {
    is_entered = ui.text_input("answer", edit state.typed)
    footer(edit state, hint)
  })

  is_entered
}

// Shows the hint, or what was wrong with the answer, and closes the dialog at Esc.
fn footer(edit state: App, hint: Str) {
  if state.notice is some(notice) and notice.is_problem {
    ui.text(notice.text, style: layout.problem)
  } else {
    ui.text(hint, style: layout.muted)
  }

  if ui.is_pressed(:escape) { state.dialog = none }
}
