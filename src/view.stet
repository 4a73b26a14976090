// The whole screen.
import extra/term_ui as ui
import extra/tui { Style }
import ./app { App }
import ./dialogs
import ./grid_pane
import ./keys
import ./layout
import ./league { League }
import ./report
import ./rules_pane
import ./standings_pane
import ./tie_pane

// This runs again after every key or timer, so change the state only inside a handler.
pub fn show(edit state: App) {
  // In every pane and dialog, it takes a y to withdraw, reinstate or remove a team.
  claim before League.set_withdrawn(_, _, _) {
    last ui.is_pressed(key, _, _) returned true and key is :char('y')
  }

  claim before League.remove_team(_, _) {
    last ui.is_pressed(key, _, _) returned true and key is :char('y')
  }

  // It takes one to forfeit a team's remaining games, too.
  claim before League.forfeit_rest(_, _) {
    last ui.is_pressed(key, _, _) returned true and key is :char('y')
  }

  keys.intercept(edit state)
  ui.row(gap: 2, () => {
    ui.label(state.book.season.name, style: layout.heading, width: :fill)
    ui.label(report.progress(state.book.season), style: layout.muted)
  })

  ui.with_size((columns, _) => ui.row(height: :fill, () => panes(edit state, columns)))
  if state.save_problem is some(why) { ui.text("Not saved: {why}", style: layout.problem) }
  if state.draft is some(draft) and state.destination() is :nowhere { refused_line(draft.text) }
  status_line(state)
  ui.key_help()

  keys.handle(edit state)
  if state.dialog is some(dialog) { dialogs.show(edit state, dialog) }
}

fn panes(edit state: App, screen_width: Size) {
  if state.tie_page is some(page) { return tie_pane.show(edit state, page, screen_width) }

  match state.pane {
    :grid | :standings => grid_pane.show(state)
    :rules => rules_pane.show(edit state)
  }

  standings_pane.show(state, screen_width)
}

// Shows text that has no cell to go in.
fn refused_line(text: Str) {
  ui.canvas(
    height: :fixed(1),
    (edit frame) => layout.put_draft(edit frame, 0, 0, text, max(frame.columns - 1, 0)),
  )
}

fn status_line(state: App) {
  if state.notice is some(notice) {
    ui.text(
      notice.text,
      style: if notice.is_problem { layout.problem } else { Style { color: :green } },
    )
  } else {
    ui.label(pane_status(state))
  }
}

fn pane_status(state: App) -> Text {
  if state.tie_page is not none { return tie_pane.status }

  match state.pane {
    :grid | :standings if not state.has_teams() => ""
    :grid => grid_pane.status(state)
    :standings => standings_pane.status(state)
    :rules => rules_pane.status(state)
  }
}
