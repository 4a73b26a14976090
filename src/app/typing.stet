// Text that's typed outside a dialog: where it goes, and what ends it.
part of app

// Stands in a draft for a slip that has no character of its own, so that the draft is refused.
pub const slip_mark = "\u{fffd}"

const line_breaks = ascii_set("\r\n")

// Text that's being typed over a pane. `was_refused` lasts until it's next changed.
pub data Draft { text: Text = "", was_refused: Bool = false }

// Where text goes when no dialog is open.
pub type Destination =
  | cell              // It's a draft in the cursor's cell, which may become a score.
  | setting(Setting)  // It opens that setting's dialog, and goes in the field.
  | nowhere           // It's a draft under the panes, which can only be refused.

pub fn App.destination(self) -> Destination {
  if @tie_page is not none { return :nowhere }

  match @pane {
    :grid if @has_teams() => :cell
    :rules if @selected_line() is :setting(setting) => :setting(setting)
    :grid | :standings | :rules => :nowhere
  }
}

// Takes what's typed or pasted, other than commands. Text that's sure to be refused gets a warning,
// but is kept too, or its letters would be run as commands.
pub fn App.type_text(edit self, text: Str) {
  match @destination() {
    :cell => {
      @add_to_draft(text)
      _ = @check_cell()
    }
    :setting(:league_name) => @ask(:setting(:league_name), on_one_line(text))
    :setting(setting) => @ask(:setting(setting), printf.replace_control_chars(text))
    :nowhere => {
      @add_to_draft(text)
      @warn_of_no_cell()
    }
  }
}

// A paste's line breaks become spaces, as they do in a field. A mark would be accepted in a name.
fn on_one_line(text: Str) -> Text {
  text.split_in(line_breaks).list().filter(line => not line.is_empty()).join(" ")
}

// Nothing is left out, since the rest could read as a different score. A character that can't be
// shown, such as a pasted line break, leaves a mark.
fn App.add_to_draft(edit self, text: Str) {
  draft = @draft else Draft {}

  // A digit just after a refused number is more likely the next card than the rest of that number.
  runs_on = draft.was_refused and is_digit(draft.text.bytes.last()) and is_digit(text.get(0))
  mark = if runs_on { slip_mark } else { "" }
  @draft = Draft { text: "{draft.text}{mark}{printf.replace_control_chars(text)}" }
}

fn is_digit(byte: u8?) -> Bool { byte is some('0'..='9') }

pub fn App.erase_character(edit self) {
  if edit @draft is some(draft) {
    _ = draft.text.pop()
    draft.was_refused = false
  }
}

// Closes the draft, and records the score in it. If it's refused, it stays and this returns false.
pub fn App.finish_draft(edit self) -> Bool {
  spec typed = (old @draft)?.text else ""
  claim result == (typed.is_empty() or (parse.score(typed) is not none and takes_score(old self)))

  // A refusal leaves a warning, keeps the text, and changes nothing else.
  claim if not result {
    @notice is some(notice)
      and notice.is_problem
      and @draft == Draft { text: typed, was_refused: true }
      and identical(self, App { ..old self, notice: @notice, draft: @draft })
  }

  // An accepted score goes in the cursor's cell, with the home team's goals first.
  claim every home: Count, away: Count {
    if rulebook.is_score(typed, home, away) and takes_score(old self) {
      result and has_entered(old self, self, :score(home, away))
    }
  }

  // Nothing else changes the league, and a draft that's accepted is closed.
  claim if typed.is_empty() { result and identical(@book, old @book) }
  claim if result { @draft is none }

  text: Text = @draft?.text else ""
  is_accepted = if text.is_empty() {
    true
  } else if @destination() is :cell {
    @record_score(text)
  } else {
    @warn_of_no_cell()
    false
  }

  @draft = if is_accepted { none } else { Draft { text, was_refused: true } }
  is_accepted
}

fn App.warn_of_no_cell(edit self) {
  condition = if @has_teams() { "" } else { ", once there are teams" }
  @warn("Scores go in the grid{condition}. Esc cancels this text.")
}

spec fn takes_score(state: App) -> Bool {
  state.pane is :grid
    and state.tie_page is none
    and state.book.season.teams.size > 0
    and not is_locked(state)
}
