// Where a key goes. `intercept` sees each one first. After that, an open dialog takes them all.
// Otherwise a key is a move, or else a command, or else text for `App.destination`.
import extra/term_ui as ui
import ./app { App }
import ./export
import ./grid_pane
import ./moves
import ./rules_pane
import ./standings_pane
import ./tie_pane

// Call this before anything else that listens for a key or a paste.
pub fn intercept(edit state: App) {
  ui.intercept_keys(event => {
    state.notice = none

    // Anything but another u ends a run of undos.
    if event is not :key(:char('u'), :plain) { state.is_in_undo_run = false }

    // As in a spreadsheet, moving away records the score that's being typed. If that's refused, the
    // key stops here, before a list can take it.
    moves.is_move(event) and not state.finish_draft()
  })
}

pub fn handle(edit state: App) {
  move_keys(edit state)
  if state.draft is none { command_keys(edit state) } else { draft_keys(edit state) }
  text_keys(edit state)
}

// These listen during a draft too, since the key that records a score goes on to move. The rules
// and a tie's page are lists, which take these keys themselves.
fn move_keys(edit state: App) {
  if not state.has_teams() or state.tie_page is not none { return }

  match state.pane {
    :grid => if moves.pressed() is some(move) { grid_pane.handle_move(edit state, move) }
    :standings => if moves.pressed() is some(move) { standings_pane.handle_move(edit state, move) }
    :rules => {}
  }
}

// The screen's last line lists the commands in the order that they're checked.
fn command_keys(edit state: App) {
  if state.tie_page is not none {
    tie_pane.handle_keys(edit state)
    return general_keys(edit state)
  }

  match state.pane {
    :grid | :standings => grid_and_standings_keys(edit state)
    :rules => {
      rules_pane.handle_keys(edit state)

      // A name can begin with any character, so none is a command on its line.
      if state.destination() is :setting(:league_name) { return }
      if ui.is_pressed(:char('r')) { state.pane = :grid }
    }
  }

  undo_keys(edit state)
  general_keys(edit state)
}

fn grid_and_standings_keys(edit state: App) {
  if state.has_teams() {
    if state.pane is :grid {
      grid_pane.handle_keys(edit state)
    } else {
      standings_pane.handle_keys(edit state)
    }

    team_keys(edit state)
  }

  if ui.is_pressed(:char('a'), help: "add teams") { state.ask(:add_team) }
  if ui.is_pressed(:char('t'), help: "ties") { state.open_next_tie() }
  if ui.is_pressed(:char('r'), help: "rules") { state.pane = :rules }
}

// These act on the selected team.
fn team_keys(edit state: App) {
  if ui.is_pressed(:char('p'), help: "penalty") { state.open_penalties() }
  if ui.is_pressed(:char('w'), help: if state.is_withdrawn() { "reinstate" } else { "withdraw" }) {
    state.dialog = :confirm(:toggle_withdrawal)
  }

  if ui.is_pressed(:char('F')) { state.request_forfeits() }
  if ui.is_pressed(:char('n')) { state.ask(:rename_team, copy state.name_of(state.team)) }
  if ui.is_pressed(:char('x')) { state.request_removal() }
}

fn undo_keys(edit state: App) {
  if ui.is_pressed(:char('u'), help: "undo") { state.request_undo() }
  if ui.is_pressed(:char('U')) { state.redo() }
}

fn general_keys(edit state: App) {
  if ui.is_pressed(:char('e'), help: "export") {
    state.ask(:export, export.suggested_name(state.book.season))
  }

  if ui.is_pressed(:char('?'), help: "help") { state.dialog = :help }
  if ui.is_pressed(:char('q'), help: "quit") { ui.quit() }
}

// Once a draft is begun, these take the place of every command.
fn draft_keys(edit state: App) {
  // Some terminals send Backspace as Ctrl-H.
  if ui.is_pressed(:backspace) or ui.is_pressed(:char('h'), mods: :ctrl) { state.erase_character() }

  hint = if state.destination() is :cell { "record" } else { "" }
  if ui.is_pressed(:enter, help: hint) { _ = state.finish_draft() }
  if ui.is_pressed(:escape, help: "cancel") { state.draft = none }
}

// This comes after the commands, and takes the keys that they leave. If one were dropped,
// the rest could read as a different number.
fn text_keys(edit state: App) {
  ui.on_event(event => {
    text = match event {
      :key(:char(char), :plain) => "{char}"
      :paste(pasted) => pasted
      // These quit, redraw and suspend.
      :key(:char('c' | 'l' | 'z'), :ctrl) => return false
      :key(_, _) if state.draft is not none => app.slip_mark
      else => return false
    }

    state.type_text(text)
    true
  })
}
