// The questions that open over the panes.
import extra/term_ui as ui
import ./app { App, Command, Dialog, Prompt }
import ./layout
import ./notes

const max_listed_penalties = 10

const key_list: List<(Text, Text)> = [
  ("Arrows", "Move, as do Home, End, Page Up and Page Down"),
  ("2-1", "Type a score, home team first, and then Enter"),
  ("Enter", "Correct a score, or in the standings, open a tie"),
  ("Delete", "Clear a result"),
  ("f", "Record a forfeit. In the grid, F forfeited and W won"),
  ("g", "Show the next grid, if teams meet more than twice"),
  ("Tab", "Switch between the grid and the standings"),
  ("t", "Go through the ties, which the standings bracket"),
  ("a", "Add teams"),
  ("n", "Rename the selected team (in the grid, the row's)"),
  ("p", "Give it a penalty, or take one back"),
  ("F", "Forfeit all its remaining games"),
  ("w", "Withdraw it, or reinstate it"),
  ("x", "Remove it, if it has no results or penalties"),
  ("r", "Set the league's name, points and tiebreakers"),
  ("e", "Export the standings"),
  ("u, U", "Undo, redo"),
  ("q", "Quit"),
]

// A dialog with a field or a list stores what that now holds before it acts on a key, since acting
// may close the dialog or open another.
pub fn show(edit state: App, dialog: Dialog) {
  match dialog {
    :prompt(asked, typed) => prompt(edit state, asked, typed)
    :forfeit(typed) => forfeit(edit state, typed)
    :penalties(selected) => penalties(edit state, selected)
    :add_penalty(points, reason) => add_penalty(edit state, points, reason)
    :replace_export(name) => replace_export(edit state, name)
    :confirm(command) => confirm(edit state, command)
    :help => help(edit state)
  }
}

fn prompt(edit state: App, asked: Prompt, take typed: Text) {
  title = title_of(asked)
  ui.dialog(title, title, () => {
    is_entered = ui.text_input("answer", edit typed)
    state.dialog = :prompt(asked, typed)
    if is_entered { accept(edit state, asked, typed) }
    footer(edit state, hint_for(asked))
  })
}

fn title_of(asked: Prompt) -> Str {
  match asked {
    :add_team => "Add a team"
    :rename_team => "Rename the team"
    :setting(setting) => setting.title
    :export => "Export the standings to"
  }
}

fn hint_for(asked: Prompt) -> Str {
  if asked is :add_team {
    "Enter adds it. Esc or a blank name finishes."
  } else {
    "Enter accepts. Esc cancels."
  }
}

fn accept(edit state: App, asked: Prompt, typed: Str) {
  match asked {
    :add_team => state.add_team(typed)
    :rename_team => state.rename_team(typed)
    :setting(setting) => state.change_setting(setting, typed)
    :export => state.request_export(typed, may_replace: false)
  }
}

fn forfeit(edit state: App, take typed: Text) {
  // No key here changes the league, but the Enter that ends a line of text.
  claim state.book.season.value == old state.book.season.value or ui.text_input returned true

  ui.dialog("forfeit", "Who forfeited?", () => {
    key_line("h", 1, "{state.name_of(state.team)}, the home team")
    key_line("a", 1, "{state.name_of(state.opponent)}, the away team")
    key_line("b", 1, "Both teams")
    is_entered = field("Answer", edit typed)
    state.dialog = :forfeit(typed)
    if is_entered { state.answer_forfeit(typed) }
    footer(edit state, "Enter accepts. Esc cancels.")
  })
}

fn penalties(edit state: App, was_selected: Size) {
  // No key here changes a result. Only Esc leads back to the grid, where the next key could.
  claim state.book.season.results == old state.book.season.results
  claim if old state.dialog is not none and state.dialog is none {
    any ui.is_pressed(key, _, _) returned true { key is :escape }
  }

  lines = state.penalties().map(penalty => notes.penalty(penalty))
  ui.dialog("penalties", "Penalties for {state.name_of(state.team)}", () => {
    if lines.is_empty() {
      ui.text("No penalties are left.")
    } else {
      height: ui.Length = :fixed(min(lines.size, max_listed_penalties))
      selected =
        ui.list("list", lines.size, was_selected, height: height, index => ui.label(lines[index]))
      state.dialog = :penalties(selected)
      if ui.is_pressed(:delete) or ui.is_pressed(:backspace) { state.remove_penalty(selected) }
    }

    if ui.is_pressed(:char('a')) { state.start_penalty() }
    removal = if lines.is_empty() { "" } else { " Delete removes one." }
    footer(edit state, "a adds one.{removal} Esc closes.")
  })
}

fn add_penalty(edit state: App, take points: Text, take reason: Text) {
  ui.dialog("add penalty", "Take points from {state.name_of(state.team)}", () => {
    if field("Points", edit points) and state.read_count(points) is not none { ui.focus("Reason") }
    is_entered = field("Reason", edit reason)
    state.dialog = :add_penalty(points, reason)
    if is_entered { state.add_penalty(points, reason) }
    footer(edit state, "Enter accepts each line. Esc cancels.")
  })
}

fn replace_export(edit state: App, name: Str) {
  ui.dialog("replace", "Replace the file?", () => {
    ui.text("There's already a file called {name.trim()}.")
    if ui.is_pressed(:char('y')) { state.request_export(name, may_replace: true) }
    if ui.is_pressed(:char('n')) { state.ask(:export, name) }
    footer(edit state, "y replaces it. n picks another name.")
  })
}

fn confirm(edit state: App, command: Command) {
  ui.dialog("confirm", "Are you sure?", () => {
    ui.text(question(state, command))
    if ui.is_pressed(:char('y')) {
      state.dialog = none
      match command {
        :toggle_withdrawal => state.toggle_withdrawal()
        :remove_team => state.remove_team()
        :forfeit_rest => state.forfeit_rest()
        :undo => state.undo()
      }
    }

    if ui.is_pressed(:char('n')) { state.dialog = none }
    footer(edit state, "y goes ahead. n or Esc cancels.")
  })
}

fn question(state: App, command: Command) -> Text {
  match command {
    :toggle_withdrawal if state.is_withdrawn() => "Reinstate {state.name_of(state.team)}?"
    :toggle_withdrawal => "Withdraw {state.name_of(state.team)}?"
    :remove_team => "Remove {state.name_of(state.team)}?"
    :forfeit_rest => {
      games = state.games_left().with_noun("remaining game", "remaining games")
      "Forfeit {state.name_of(state.team)}'s {games}?"
    }
    :undo => {
      change = state.book.last_change() else panic("it only asks if there's a change to undo")
      "Undo \"{change}\"?"
    }
  }
}

// A line of a form. Returns true at Enter.
fn field(name: Str, edit value: Text) -> Bool {
  var is_entered = false
  ui.row(gap: 2, () => {
    ui.label(name, style: layout.heading)
    is_entered = ui.text_input(name, edit value)
  })

  is_entered
}

fn help(edit state: App) {
  ui.dialog("help", "Keys", width: :fixed(66), () => {
    for (key, meaning) in key_list { key_line(key, 8, meaning) }
    footer(edit state, "Every change is saved at once. Esc closes this.")
  })
}

fn key_line(key: Str, key_width: Size, meaning: Str) {
  ui.row(gap: 2, () => {
    ui.label(key, style: layout.accent, width: :fixed(key_width))
    ui.label(meaning)
  })
}

// Shows the hint, or what was wrong with the answer, and closes the dialog at Esc.
fn footer(edit state: App, hint: Str) {
  if state.notice is some(notice) and notice.is_problem {
    ui.text(notice.text, style: layout.problem)
  } else {
    ui.text(hint, style: layout.muted)
  }

  if ui.is_pressed(:escape) { state.dialog = none }
}
