// The result in the cursor's cell.
part of app

// Returns whether the cursor's cell can be changed, and says why if it can't.
pub fn App.check_cell(edit self) -> Bool {
  refusal = @book.season.cell_refusal(@grid, @team, @opponent) else return true
  @refuse(refusal)
  false
}

// Starts to edit the score that the cell already has, if any.
pub fn App.edit_score(edit self) {
  claim if @book.season.cell_refusal(@grid, @team, @opponent) is none { @draft is not none }

  // The text that opens means the score that's there, so Enter twice doesn't change it.
  claim if old @draft is none and @draft is some(draft) {
    if @book.season.results[@grid][@team][@opponent] is some(:score(home, away)) {
      rulebook.is_score(draft.text, home, away)
    } else {
      draft.text.is_empty()
    }
  }

  if not @check_cell() { return }
  @draft = if @book.season.results[@grid][@team][@opponent] is some(:score(home, away)) {
    Draft { text: "{home}-{away}" }
  } else {
    Draft {}
  }
}

// Returns false, with a warning, if the cell is locked or the text isn't a score.
fn App.record_score(edit self, text: Str) -> Bool {
  if not @check_cell() { return false }
  outcome = parse.score(text) else {
    largest = rules.max_count.with_commas()
    @warn("Type a score such as 2-1, home team first, with numbers up to {largest}.")
    return false
  }

  @record(outcome)
  true
}

pub fn App.record(edit self, outcome: Outcome?) {
  claim has_entered(old self, self, outcome)

  (grid, home, away) = (@grid, @team, @opponent)
  earlier = @book.season.results[grid][home][away]
  var change = notes.game(@book.season, home, away, outcome)
  if @book.season.has_several_grids() { change.add(" in grid {grid + 1}") }
  if not @apply(change, (edit season) => season.record(grid, home, away, outcome)) { return }

  // It's easy to type over a result, by forgetting to move or with the wrong grid on show.
  if earlier is not none and outcome is not none and outcome != earlier {
    @tell("{change}. It replaced {notes.game(@book.season, home, away, earlier)}.")
  }
}

// The cell where the cursor was holds this outcome, and nothing else in the league has changed. If
// that cell is locked, the league is as it was and there's a warning.
spec fn has_entered(before: App, after: App, outcome: Outcome?) -> Bool {
  (was, now, home, away) =
    (before.book.season.value, after.book.season.value, before.team, before.opponent)
  if before.grid >= was.results.size or home >= was.teams.size or away >= was.teams.size {
    return false
  }

  if is_locked(before) { return has_warned(before, after) }

  now.name == was.name
    and now.teams == was.teams
    and now.rules == was.rules
    and now.meetings == was.meetings
    and every grid in 0..was.results.size, row in 0..was.teams.size, column in 0..was.teams.size {
      is_cursor = grid == before.grid and row == home and column == away
      now.results[grid][row][column]
        == if is_cursor { outcome } else { was.results[grid][row][column] }
    }
}

// The cursor is where a team meets itself, opposite the result of a pair's one game in that grid,
// or on a game of a team that has withdrawn.
spec fn is_locked(state: App) -> Bool {
  season = state.book.season.value
  opposite = league.cell(season.results, state.grid, state.opponent, state.team)
  state.team == state.opponent
    or (season.meetings == 2 * state.grid + 1 and opposite is not none)
    or any id, team in season.teams {
      team.is_withdrawn and (id == state.team or id == state.opponent)
    }
}
