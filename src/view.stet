// The whole screen, and the keys that aren't any one pane's.
import extra/term_ui as ui
import extra/tui { Style }
import ./app { App }
import ./dialogs
import ./export
import ./grid_pane
import ./layout
import ./league { League }
import ./moves
import ./report
import ./rules_pane
import ./standings_pane
import ./tie_pane

// This runs again after every key or timer, so change the state only inside a handler.
pub fn show(edit state: App) {
  // In every pane and dialog, it takes a y to withdraw, reinstate or remove a team.
  claim before League.set_withdrawn(_, _, _) {
    last ui.is_pressed(key, _, _) returned true and key is :char('y')
  }

  claim before League.remove_team(_, _) {
    last ui.is_pressed(key, _, _) returned true and key is :char('y')
  }

  // It takes one to forfeit a team's remaining games, too.
  claim before League.forfeit_rest(_, _) {
    last ui.is_pressed(key, _, _) returned true and key is :char('y')
  }

  ui.intercept_keys(event => {
    state.notice = none
    if event is not :key(:char('u'), :plain) { state.is_in_undo_run = false }

    // As in a spreadsheet, moving away records the score that's being typed. If that's refused, the
    // key stops here, before a list can take it.
    moves.is_move(event) and not state.finish_draft()
  })

  ui.row(gap: 2, () => {
    ui.label(state.book.season.name, style: layout.heading, width: :fill)
    ui.label(report.progress(state.book.season), style: layout.muted)
  })

  ui.with_size((columns, _) => ui.row(height: :fill, () => panes(edit state, columns)))
  if state.save_problem is some(why) { ui.text("Not saved: {why}", style: layout.problem) }
  if state.draft is some(draft) and state.destination() is :nowhere { refused_line(draft.text) }
  status_line(state)
  ui.key_help()

  move_keys(edit state)
  if state.draft is none { command_keys(edit state) } else { draft_keys(edit state) }
  text_keys(edit state)
  if state.dialog is some(dialog) { dialogs.show(edit state, dialog) }
}

fn panes(edit state: App, screen_width: Size) {
  if state.tie_page is some(page) { return tie_pane.show(edit state, page, screen_width) }

  match state.pane {
    :grid | :standings => grid_pane.show(state)
    :rules => rules_pane.show(edit state)
  }

  standings_pane.show(state, screen_width)
}

// Shows text that has no cell to go in.
fn refused_line(text: Str) {
  ui.canvas(
    height: :fixed(1),
    (edit frame) => layout.put_draft(edit frame, 0, 0, text, max(frame.columns - 1, 0)),
  )
}

fn status_line(state: App) {
  if state.notice is some(notice) {
    ui.text(
      notice.text,
      style: if notice.is_problem { layout.problem } else { Style { color: :green } },
    )
  } else {
    ui.label(pane_status(state))
  }
}

fn pane_status(state: App) -> Text {
  if state.tie_page is not none { return tie_pane.status }

  match state.pane {
    :grid | :standings if not state.has_teams() => ""
    :grid => grid_pane.status(state)
    :standings => standings_pane.status(state)
    :rules => rules_pane.status(state)
  }
}

// These listen during a draft too, since the key that records a score goes on to move. The rules
// and a tie's page are lists, which take these keys themselves.
fn move_keys(edit state: App) {
  if not state.has_teams() or state.tie_page is not none { return }

  match state.pane {
    :grid => if moves.pressed() is some(move) { grid_pane.handle_move(edit state, move) }
    :standings => if moves.pressed() is some(move) { standings_pane.handle_move(edit state, move) }
    :rules => {}
  }
}

fn command_keys(edit state: App) {
  if state.tie_page is not none {
    tie_pane.handle_keys(edit state)
    return league_keys(edit state)
  }

  match state.pane {
    :grid | :standings if not state.has_teams() => {}
    :grid => grid_pane.handle_keys(edit state)
    :standings => standings_pane.handle_keys(edit state)
    :rules => rules_pane.handle_keys(edit state)
  }

  if state.pane is :grid | :standings {
    if state.has_teams() { team_keys(edit state) }
    if ui.is_pressed(:char('a'), help: "add teams") { state.ask(:add_team) }
    if ui.is_pressed(:char('t'), help: "ties") { state.open_next_tie() }
    if ui.is_pressed(:char('r'), help: "rules") { state.pane = :rules }
  }

  // A name can begin with any character, so none is a command on its line.
  if state.destination() is :setting(:league_name) { return }
  if state.pane is :rules and ui.is_pressed(:char('r')) { state.pane = :grid }
  league_keys(edit state)
}

// These act on the selected team.
fn team_keys(edit state: App) {
  if ui.is_pressed(:char('p'), help: "penalty") { state.open_penalties() }
  if ui.is_pressed(:char('w'), help: if state.is_withdrawn() { "reinstate" } else { "withdraw" }) {
    state.dialog = :confirm(:toggle_withdrawal)
  }

  if ui.is_pressed(:char('F')) { state.request_forfeits() }
  if ui.is_pressed(:char('n')) { state.ask(:rename_team, copy state.name_of(state.team)) }
  if ui.is_pressed(:char('x')) { state.request_removal() }
}

fn league_keys(edit state: App) {
  if state.tie_page is none {
    if ui.is_pressed(:char('u'), help: "undo") { state.request_undo() }
    if ui.is_pressed(:char('U')) { state.redo() }
  }

  if ui.is_pressed(:char('e'), help: "export") {
    state.ask(:export, export.suggested_name(state.book.season))
  }

  if ui.is_pressed(:char('?'), help: "help") { state.dialog = :help }
  if ui.is_pressed(:char('q'), help: "quit") { ui.quit() }
}

// Once a draft is begun, these take the place of every command.
fn draft_keys(edit state: App) {
  // Some terminals send Backspace as Ctrl-H.
  if ui.is_pressed(:backspace) or ui.is_pressed(:char('h'), mods: :ctrl) { state.erase_character() }

  hint = if state.destination() is :cell { "record" } else { "" }
  if ui.is_pressed(:enter, help: hint) { _ = state.finish_draft() }
  if ui.is_pressed(:escape, help: "cancel") { state.draft = none }
}

// This comes after the commands, and takes the keys that they leave. If one were dropped,
// the rest could read as a different number.
fn text_keys(edit state: App) {
  ui.on_event(event => {
    text = match event {
      :key(:char(char), :plain) => "{char}"
      :paste(pasted) => pasted
      // These quit, redraw and suspend.
      :key(:char('c' | 'l' | 'z'), :ctrl) => return false
      :key(_, _) if state.draft is not none => app.slip_mark
      else => return false
    }

    state.type_text(text)
    true
  })
}
