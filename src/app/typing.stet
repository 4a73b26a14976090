// Text that's typed outside a dialog.
part of app

// Stands in a score for a slip that has no character of its own, so that the score is refused.
pub const slip_mark = "\u{fffd}"

// The text of a score. `was_refused` lasts until the text is next changed.
pub data Entry { text: Text = "", was_refused: Bool = false }

// Whether the keys go to a cell of the grid.
pub fn App.is_in_cell(self) -> Bool { @pane is :grid and @tie_page is none and @has_teams() }

// Returns whether a score can be recorded from here, and says why if it can't.
fn App.check_place(edit self) -> Bool {
  if @is_in_cell() { return @check_cell() }
  condition = if @has_teams() { "" } else { ", once there are teams" }
  @warn("Scores go in the grid{condition}. Esc cancels this text.")
  false
}

// Starts to edit the score that the cell already has, if any.
pub fn App.edit_score(edit self) {
  claim if @book.season.cell_refusal(@grid, @team, @opponent) is none { @score is not none }

  // The text that opens means the score that's there, so Enter twice doesn't change it.
  claim if old @score is none and @score is some(entry) {
    if @book.season.results[@grid][@team][@opponent] is some(:score(home, away)) {
      rulebook.is_score(entry.text, home, away)
    } else {
      entry.text.is_empty()
    }
  }

  if not @check_cell() { return }
  @score = if @book.season.results[@grid][@team][@opponent] is some(:score(home, away)) {
    Entry { text: "{home}-{away}" }
  } else {
    Entry {}
  }
}

// Begins a score, or adds to one. Nothing is left out, since the rest could read as a different
// score. A character that can't be shown, such as a pasted line break, leaves a mark.
pub fn App.add_to_score(edit self, text: Str) {
  entry = @score else Entry {}

  // A digit just after a refused number is more likely the next card than the rest of that number.
  runs_on = entry.was_refused and is_digit(entry.text.bytes.last()) and is_digit(text.get(0))
  mark = if runs_on { slip_mark } else { "" }
  @score = Entry { text: "{entry.text}{mark}{printf.replace_control_chars(text)}" }

  // A locked cell or another pane warns, but takes the text too, or its letters would be run as
  // commands.
  _ = @check_place()
}

fn is_digit(byte: u8?) -> Bool { byte is some('0'..='9') }

pub fn App.erase_character(edit self) {
  if edit @score is some(entry) {
    _ = entry.text.pop()
    entry.was_refused = false
  }
}

// Records the score that was typed. If that isn't a score, or can't be recorded from here, the text
// stays and this returns false.
pub fn App.finish_score(edit self) -> Bool {
  spec typed = (old @score)?.text else ""
  claim result == (typed.is_empty() or (parse.score(typed) is not none and takes_score(old self)))

  // A refusal leaves a warning, keeps the text, and changes nothing else.
  claim if not result {
    @notice is some(notice)
      and notice.is_problem
      and @score == Entry { text: typed, was_refused: true }
      and identical(self, App { ..old self, notice: @notice, score: @score })
  }

  // An accepted score goes in the cursor's cell, with the home team's goals first.
  claim every home: Count, away: Count {
    if rulebook.is_score(typed, home, away) and takes_score(old self) {
      result and has_entered(old self, self, :score(home, away))
    }
  }

  // Nothing else changes the league, and an entry that's accepted is closed.
  claim if typed.is_empty() { result and identical(@book, old @book) }
  claim if result { @score is none }

  if edit @score is some(entry) and not entry.text.is_empty() {
    // The entry outlasts this call only if it's refused.
    entry.was_refused = true
    parsed = parse.score(entry.text)
    if not @check_place() { return false }
    outcome = parsed else {
      @warn(
        "Type a score such as 2-1, home team first, with numbers up to {rules.max_count.with_commas()}."
      )
      return false
    }

    @record(outcome)
  }

  @score = none
  true
}

spec fn takes_score(state: App) -> Bool {
  state.pane is :grid
    and state.tie_page is none
    and state.book.season.teams.size > 0
    and not is_locked(state)
}
