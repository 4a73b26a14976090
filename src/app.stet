// The state of the interface, and what the secretary can do to it. There are no ports here.
import printf
import ./export
import ./league { GridId, League, Outcome, Penalty, Refusal, TeamId }
import ./notes
import ./parse
import ./rulebook
import ./rules { Count, Meetings, Rules }
import ./scorebook { Scorebook }

// The part of the screen that takes the keys.
pub type Pane = grid | standings | rules | tie

pub type Dialog =
  | add_team
  | rename_team
  | forfeit
  | penalties
  | add_penalty
  | setting(Setting)
  | export
  | replace_export
  | confirm(Command)
  | help

// These wait for a y, since their keys are easy to hit by mistake for a score's first digit.
pub type Command = toggle_withdrawal | remove_team | forfeit_rest | undo

pub table Setting | title: Str            | description: Str {
  league_name     | "League name"         | "This heads the screen and the export."
  win_points      | "Points for a win"    | "A forfeit by the other team is a win too."
  draw_points     | "Points for a draw"   | "A loss is worth nothing."
  forfeit_goals   | "Goals for a forfeit" | "The other team wins by this many goals to none."
  meetings        | "Times teams meet"    | "Each two meetings have a grid. In the grid, g shows the next one."
}

// Stands in a score for a slip that has no character of its own, so that the score is refused.
pub const slip_mark = "\u{fffd}"

// A message that stays until the next key.
pub data Notice { text: Text, is_problem: Bool = false }

// The text of a score. `was_refused` lasts until the text is next changed.
pub data Entry { text: Text = "", was_refused: Bool = false }

pub data App {
  book: Scorebook,
  pane: Pane = :grid,
  // The grid that's on show.
  grid: GridId = 0,
  // The selected team, which is the cursor's row in the grid. It's 0 if there are no teams.
  team: TeamId = 0,
  // The cursor's column.
  opponent: TeamId = 0,
  // The score that's being typed. Where there's no cell for it, it's shown only to be refused.
  score: Entry? = none,
  dialog: Dialog? = none,
  // The text in the dialog's field.
  typed: Text = "",
  // A new penalty has a second field.
  reason: Text = "",
  selected_penalty: Size = 0,
  selected_rule: Size = 0,
  // The open tie's position among the ties, and the pane that the first of them was opened from.
  tie_index: Size = 0,
  pane_behind_tie: Pane = :grid,
  // How many columns of a tie's games are scrolled out of sight.
  tie_column: Size = 0,
  notice: Notice? = none,
  // Whether the latest key carried out an undo or a redo, and whether the one before it did.
  has_retraced: Bool = false,
  had_retraced: Bool = false,
  // An export that main has yet to carry out.
  pending_export: export.Request? = none,
  // Why the league isn't saved. It's shown for as long as that lasts.
  save_problem: Text? = none,
}

pub fn App.new(take season: League) -> App {
  // No score has been typed in a later grid than the one on show, which has one or is the first.
  claim every grid in result.grid + 1..(old season).results.size { not has_score(old season, grid) }
  claim result.grid == 0 or has_score(old season, result.grid)

  grid = season.grid_to_open_on()
  var app = App { book: Scorebook.new(season), grid }
  if app.has_teams() { app.move_cursor(0, 1) } else { app.open(:add_team) }
  app
}

pub fn App.has_teams(self) -> Bool { not @book.season.teams.is_empty() }

pub fn App.name_of(self, team: TeamId) -> Str { @book.season.teams[team].name }

pub fn App.open(edit self, dialog: Dialog, typed: Str = "") {
  @dialog = dialog
  @typed = typed
}

// This comes before anything else handles a key or a paste.
pub fn App.begin_key(edit self) {
  @notice = none
  @had_retraced = replace(edit @has_retraced, false)
}

pub fn App.tell(edit self, text: Str) { @notice = Notice { text } }

pub fn App.warn(edit self, text: Str) { @notice = Notice { text, is_problem: true } }

fn App.refuse(edit self, refusal: Refusal) { @warn(notes.refusal(@book.season, refusal)) }

// Changes the league and says so, or else says why not and returns false.
pub fn App.apply(edit self, change: Str, make: fn(edit League) fails Refusal) -> Bool {
  @book.apply(change, make) catch refusal {
    @refuse(refusal)
    return false
  }

  @tell(change)
  @keep_cursor_in_grid()
  true
}

// Asks first, unless this carries on a run of undos and redos, or there's nothing to undo.
pub fn App.request_undo(edit self) {
  claim old @had_retraced or @book.season.value == old @book.season.value

  if @had_retraced or @book.last_change() is none { @undo() } else { @open(:confirm(:undo)) }
}

pub fn App.undo(edit self) {
  claim @book.season.value == (old @book).timeline()[max(old @book.position() - 1, 0)]

  if @book.undo() is some(change) {
    @tell("Undone: {change}")
    @has_retraced = true
  } else {
    @warn("There's nothing to undo.")
  }

  @keep_cursor_in_grid()
}

pub fn App.redo(edit self) {
  spec timeline = (old @book).timeline()
  claim @book.season.value == timeline[min(old @book.position() + 1, timeline.size - 1)]

  if @book.redo() is some(change) {
    @tell("Redone: {change}")
    @has_retraced = true
  } else {
    @warn("There's nothing to redo.")
  }

  @keep_cursor_in_grid()
}

// The cursor stops at the edges of the grid.
pub fn App.move_cursor(edit self, rows: Int, columns: Int) {
  last = max(@book.season.teams.size - 1, 0)
  @team = (@team + rows).clamp(0, last)
  @opponent = (@opponent + columns).clamp(0, last)
}

// If the grid on show has gone, the cursor goes to the last one that's left.
fn App.keep_cursor_in_grid(edit self) {
  @grid = min(@grid, @book.season.results.size - 1)
  @move_cursor(0, 0)
}

// After the last grid comes the first. The cursor stays on the same teams.
pub fn App.show_next_grid(edit self) {
  if not @book.season.has_several_grids() { return @tell("There's only one grid.") }
  @grid = (@grid + 1) % @book.season.results.size
}

// Opens the selected team's tie.
pub fn App.open_tie(edit self) {
  claim has_only_looked(old self, self)

  index = @book.ranked.ties.find_where(tie => tie.teams.has(@team))
    else return @warn("{@name_of(@team)} isn't in a tie.")
  @show_tie(index)
}

// Opens the highest tie, or if one is open, the one below it. After the last comes the first.
pub fn App.open_next_tie(edit self) {
  claim has_only_looked(old self, self)

  ties = @book.ranked.ties
  if ties.is_empty() { return @warn("No teams are level on points.") }
  @show_tie(if @pane is :tie { (@tie_index + 1) % ties.size } else { 0 })
}

fn App.show_tie(edit self, index: Size) {
  if @pane is not :tie { @pane_behind_tie = @pane }
  @pane = :tie
  @tie_index = index
  @tie_column = 0
}

pub fn App.close_tie(edit self) {
  claim has_only_looked(old self, self) and @pane == working_pane(old self)

  if @pane is :tie { @pane = @pane_behind_tie }
}

// The dialog stays open for the next team, until a blank name closes it.
pub fn App.add_team(edit self) {
  name = copy @typed
  if name.is_blank() {
    @dialog = none
  } else if @apply("Added {name.trim()}", (edit season) => season.add_team(name)) {
    @typed.clear()
    if @team == @opponent { @move_cursor(0, 1) }
  }
}

pub fn App.rename_team(edit self) {
  claim league.changes_only_team(old @book.season.value, @book.season.value, old @team)

  (team, name) = (@team, copy @typed)
  change = "Renamed {@name_of(team)} to {name.trim()}"
  if @apply(change, (edit season) => season.rename_team(team, name)) { @dialog = none }
}

pub fn App.request_removal(edit self) {
  if @book.season.has_history(@team) { return @refuse(:has_history) }
  @open(:confirm(:remove_team))
}

pub fn App.remove_team(edit self) {
  team = @team
  _ = @apply("Removed {@name_of(team)}", (edit season) => season.remove_team(team))
}

pub fn App.is_withdrawn(self) -> Bool { @book.season.teams[@team].is_withdrawn }

pub fn App.toggle_withdrawal(edit self) {
  claim league.changes_only_team(old @book.season.value, @book.season.value, old @team)
  claim @book.season.teams[old @team].is_withdrawn != old @is_withdrawn()

  (team, withdraws) = (@team, not @is_withdrawn())
  change = if withdraws { "Withdrew {@name_of(team)}" } else { "Reinstated {@name_of(team)}" }
  _ = @apply(change, (edit season) => season.set_withdrawn(team, withdraws))
}

// How many games the selected team has yet to play.
pub fn App.games_left(self) -> Size { @book.season.games_left(@team).size }

pub fn App.request_forfeits(edit self) {
  claim identical(@book, old @book)

  if @is_withdrawn() { return @refuse(:withdrawn) }
  if @games_left() == 0 { return @warn("{@name_of(@team)} has no games left.") }
  @open(:confirm(:forfeit_rest))
}

pub fn App.forfeit_rest(edit self) {
  claim league.forfeits_rest(old @book.season.value, @book.season.value, old @team)

  team = @team
  change = "Recorded {@games_left().with_noun("forfeit", "forfeits")} by {@name_of(team)}"
  _ = @apply(change, (edit season) => season.forfeit_rest(team))
}

pub fn App.penalties(self) -> [Penalty] { @book.season.teams[@team].penalties }

// Lists the selected team's penalties, or asks for its first.
pub fn App.open_penalties(edit self) {
  @selected_penalty = 0
  if @penalties().is_empty() { @start_penalty() } else { @open(:penalties) }
}

pub fn App.start_penalty(edit self) {
  if @is_withdrawn() { return @refuse(:withdrawn) }
  @reason.clear()
  @open(:add_penalty)
}

pub fn App.add_penalty(edit self) {
  claim league.changes_only_team(old @book.season.value, @book.season.value, old @team)

  // Either there's a warning and no change, or the team loses just the points that were typed.
  spec was = old @penalties()
  claim if not has_warned(old self, self) {
    now = @book.season.teams[old @team].penalties
    now.size == was.size + 1
      and was.is_prefix_of(now)
      and rulebook.is_number(old @typed, now[was.size].points)
  }

  points = @typed_count() else return
  (team, reason) = (@team, copy @reason)
  change = "Took {points.with_noun("point", "points")} from {@name_of(team)}"
  if @apply(change, (edit season) => season.add_penalty(team, points, reason)) { @dialog = none }
}

pub fn App.remove_penalty(edit self) {
  claim league.changes_only_team(old @book.season.value, @book.season.value, old @team)
  claim if not old @is_withdrawn() {
    @book.season.teams[old @team].penalties == (old @penalties()).without(old @selected_penalty)
  }

  (team, index) = (@team, @selected_penalty)
  change = "Gave {@penalties()[index].points.with_noun("point", "points")} back to {@name_of(team)}"
  if @apply(change, (edit season) => season.remove_penalty(team, index)) {
    @selected_penalty = min(index, max(@penalties().size - 1, 0))
  }
}

pub fn App.setting_text(self, setting: Setting) -> Text {
  match setting {
    :league_name => @book.season.name
    :win_points => "{@book.season.rules.win_points}"
    :draw_points => "{@book.season.rules.draw_points}"
    :forfeit_goals => "{@book.season.rules.forfeit_goals}"
    :meetings => "{@book.season.meetings}"
  }
}

pub fn App.change_setting(edit self, setting: Setting) {
  // A number that's typed goes in that rule, and in no other.
  spec was = old @book.season.rules
  claim @book.season.teams == old @book.season.teams
    and league.has_same_results(old @book.season.value, @book.season.value)
  claim setting is :meetings
    or (@book.season.meetings == old @book.season.meetings
      and @book.season.results == old @book.season.results)
  claim every count: Count {
    if rulebook.is_number(old @typed, count) {
      @book.season.rules == match setting {
        :league_name | :meetings => was
        :win_points => Rules { ..was, win_points: count }
        :draw_points => Rules { ..was, draw_points: count }
        :forfeit_goals => Rules { ..was, forfeit_goals: count }
      }
    }
  }

  claim @book.season.rules == was or parse.count(old @typed) is not none

  // The meetings become the number that was typed if the results fit, or else there's a warning.
  claim every meetings: Meetings {
    if setting is :meetings
        and rulebook.is_number(old @typed, meetings)
        and league.would_fit(old @book.season.value, meetings) {
      @book.season.meetings == meetings
    }
  }

  claim if setting is :meetings {
    rulebook.is_number(old @typed, @book.season.meetings) or has_warned(old self, self)
  }

  (name, change) = (copy @typed, "{setting.title}: {@typed.trim()}")
  var scoring = copy @book.season.rules
  match setting {
    :league_name => {
      if @apply(change, (edit season) => season.rename(name)) { @dialog = none }
      return
    }
    :win_points => scoring.win_points = @typed_count() else return
    :draw_points => scoring.draw_points = @typed_count() else return
    :forfeit_goals => scoring.forfeit_goals = @typed_count() else return
    :meetings => {
      meetings = @typed_meetings() else return
      if @apply(change, (edit season) => season.set_meetings(meetings)) { @dialog = none }
      return
    }
  }

  if @apply(change, (edit season) => season.rules = scoring) { @dialog = none }
}

pub fn App.request_export(edit self, may_replace: Bool) {
  @pending_export = export.Request { name: @typed.trim(), may_replace }
}

pub fn App.finish_export(edit self, answer: export.Answer) {
  match answer {
    :written => {
      @dialog = none
      @tell("Exported the standings to {@typed.trim()}")
    }
    :name_is_taken => @dialog = :replace_export
    :failed(why) => {
      @dialog = :export
      @warn(why)
    }
  }
}

// Reads the dialog's field as a number, and says so if it isn't one.
pub fn App.typed_count(edit self) -> Count? {
  count = parse.count(@typed)
  if count is none {
    @warn("Type a whole number with no sign, up to {rules.max_count.with_commas()}.")
  }

  count
}

fn App.typed_meetings(edit self) -> Meetings? {
  if parse.count(@typed) is some(count) and Meetings.of(count) is some(meetings) { return meetings }
  @warn("Type a whole number from 1 to {rules.max_meetings}.")
  none
}

// Returns whether the cursor's cell can be changed, and says why if it can't.
pub fn App.check_cell(edit self) -> Bool {
  refusal = @book.season.cell_refusal(@grid, @team, @opponent) else return true
  @refuse(refusal)
  false
}

// Whether the keys go to a cell of the grid.
pub fn App.is_in_cell(self) -> Bool { @pane is :grid and @has_teams() }

// Returns whether a score can be recorded from here, and says why if it can't.
fn App.check_place(edit self) -> Bool {
  if @is_in_cell() { return @check_cell() }
  condition = if @has_teams() { "" } else { ", once there are teams" }
  @warn("Scores go in the grid{condition}. Esc cancels this text.")
  false
}

// Starts to edit the score that the cell already has, if any.
pub fn App.edit_score(edit self) {
  claim if @book.season.cell_refusal(@grid, @team, @opponent) is none { @score is not none }

  // The text that opens means the score that's there, so Enter twice doesn't change it.
  claim if old @score is none and @score is some(entry) {
    if @book.season.results[@grid][@team][@opponent] is some(:score(home, away)) {
      rulebook.is_score(entry.text, home, away)
    } else {
      entry.text.is_empty()
    }
  }

  if not @check_cell() { return }
  @score = if @book.season.results[@grid][@team][@opponent] is some(:score(home, away)) {
    Entry { text: "{home}-{away}" }
  } else {
    Entry {}
  }
}

// Begins a score, or adds to one. Nothing is left out, since the rest could read as a different
// score. A character that can't be shown, such as a pasted line break, leaves a mark.
pub fn App.add_to_score(edit self, text: Str) {
  entry = @score else Entry {}

  // A digit just after a refused number is more likely the next card than the rest of that number.
  runs_on = entry.was_refused and is_digit(entry.text.bytes.last()) and is_digit(text.get(0))
  mark = if runs_on { slip_mark } else { "" }
  @score = Entry { text: "{entry.text}{mark}{printf.replace_control_chars(text)}" }

  // A locked cell or another pane warns, but takes the text too, or its letters would be run as
  // commands.
  _ = @check_place()
}

fn is_digit(byte: u8?) -> Bool { byte is some('0'..='9') }

pub fn App.erase_character(edit self) {
  if edit @score is some(entry) {
    _ = entry.text.pop()
    entry.was_refused = false
  }
}

// Records the score that was typed. If that isn't a score, or can't be recorded from here, the text
// stays and this returns false.
pub fn App.finish_score(edit self) -> Bool {
  spec typed = (old @score)?.text else ""
  claim result == (typed.is_empty() or (parse.score(typed) is not none and takes_score(old self)))

  // A refusal leaves a warning, keeps the text, and changes nothing else.
  claim if not result {
    @notice is some(notice)
      and notice.is_problem
      and @score == Entry { text: typed, was_refused: true }
      and identical(self, App { ..old self, notice: @notice, score: @score })
  }

  // An accepted score goes in the cursor's cell, with the home team's goals first.
  claim every home: Count, away: Count {
    if rulebook.is_score(typed, home, away) and takes_score(old self) {
      result and has_entered(old self, self, :score(home, away))
    }
  }

  // Nothing else changes the league, and an entry that's accepted is closed.
  claim if typed.is_empty() { result and identical(@book, old @book) }
  claim if result { @score is none }

  if edit @score is some(entry) and not entry.text.is_empty() {
    // The entry outlasts this call only if it's refused.
    entry.was_refused = true
    parsed = parse.score(entry.text)
    if not @check_place() { return false }
    outcome = parsed else {
      @warn(
        "Type a score such as 2-1, home team first, with numbers up to {rules.max_count.with_commas()}."
      )
      return false
    }

    @record(outcome)
  }

  @score = none
  true
}

// Records the forfeit that the dialog's field names. Otherwise the question stays open.
pub fn App.answer_forfeit(edit self) {
  claim if parse.forfeit(old @typed) is some(outcome) {
    has_entered(old self, self, outcome) and @dialog is none
  } else {
    has_warned(old self, self) and @dialog == old @dialog and @typed == old @typed
  }

  outcome = parse.forfeit(@typed) else return @warn("Type home, away or both, or just h, a or b.")
  @record(outcome)
  @dialog = none
}

pub fn App.record(edit self, outcome: Outcome?) {
  claim has_entered(old self, self, outcome)

  (grid, home, away) = (@grid, @team, @opponent)
  earlier = @book.season.results[grid][home][away]
  var change = notes.game(@book.season, home, away, outcome)
  if @book.season.has_several_grids() { change.add(" in grid {grid + 1}") }
  if not @apply(change, (edit season) => season.record(grid, home, away, outcome)) { return }

  // It's easy to type over a result, by forgetting to move or with the wrong grid on show.
  if earlier is not none and outcome is not none and outcome != earlier {
    @tell("{change}. It replaced {notes.game(@book.season, home, away, earlier)}.")
  }
}

// The cell where the cursor was holds this outcome, and nothing else in the league has changed. If
// that cell is locked, the league is as it was and there's a warning.
spec fn has_entered(before: App, after: App, outcome: Outcome?) -> Bool {
  (was, now, home, away) =
    (before.book.season.value, after.book.season.value, before.team, before.opponent)
  if before.grid >= was.results.size or home >= was.teams.size or away >= was.teams.size {
    return false
  }

  if is_locked(before) { return has_warned(before, after) }

  now.name == was.name
    and now.teams == was.teams
    and now.rules == was.rules
    and now.meetings == was.meetings
    and every grid in 0..was.results.size, row in 0..was.teams.size, column in 0..was.teams.size {
      is_cursor = grid == before.grid and row == home and column == away
      now.results[grid][row][column]
        == if is_cursor { outcome } else { was.results[grid][row][column] }
    }
}

// The league, the grid on show and the cursor, whose row is the selected team, are as they were.
// So is the pane to go back to.
spec fn has_only_looked(before: App, after: App) -> Bool {
  identical(after.book, before.book)
    and working_pane(after) == working_pane(before)
    and after.grid == before.grid
    and after.team == before.team
    and after.opponent == before.opponent
}

spec fn working_pane(state: App) -> Pane {
  if state.pane is :tie { state.pane_behind_tie } else { state.pane }
}

spec fn has_score(season: League, grid: GridId) -> Bool {
  any home: TeamId, away: TeamId {
    league.cell(season.results, grid, home, away) is some(:score(_, _))
  }
}

// There's a warning, and the league is as it was.
spec fn has_warned(before: App, after: App) -> Bool {
  after.book.season.value == before.book.season.value
    and after.notice is some(notice)
    and notice.is_problem
}

spec fn takes_score(state: App) -> Bool {
  state.pane is :grid and state.book.season.teams.size > 0 and not is_locked(state)
}

// The cursor is where a team meets itself, opposite the result of a pair's one game in that grid,
// or on a game of a team that has withdrawn.
spec fn is_locked(state: App) -> Bool {
  season = state.book.season.value
  opposite = league.cell(season.results, state.grid, state.opponent, state.team)
  state.team == state.opponent
    or (season.meetings == 2 * state.grid + 1 and opposite is not none)
    or any id, team in season.teams {
      team.is_withdrawn and (id == state.team or id == state.opponent)
    }
}
