// The state of the interface, and what the secretary can do to it. There are no ports here.
part app/exports, app/forfeits, app/penalties, app/results, app/settings, app/teams, app/ties
part app/typing, app/undo

import printf
import ./export
import ./league { GridId, League, Outcome, Penalty, Refusal, TeamId }
import ./notes
import ./parse
import ./rulebook
import ./rules { Count, Meetings, Rules, Tiebreaker }
import ./scorebook { Scorebook }

// The part of the screen that takes the keys, unless a tie's page or a dialog is open over it.
pub type Pane = grid | standings | rules

// Each has what's been typed or selected in it, which goes when it closes.
pub type Dialog =
  | prompt(Prompt, typed: Text)
  | forfeit(typed: Text)
  | penalties(selected: Size)
  | add_penalty(points: Text, reason: Text)
  | replace_export(name: Text)
  | confirm(Command)
  | help

// What a dialog with just a line of text is asking for.
pub type Prompt = add_team | rename_team | setting(Setting) | export

// These wait for a y, since their keys are easy to hit by mistake for a score's first digit.
pub type Command = toggle_withdrawal | remove_team | forfeit_rest | undo

// A message that stays until the next key.
pub data Notice { text: Text, is_problem: Bool = false }

pub data App {
  book: Scorebook,
  pane: Pane = :grid,
  // The grid that's on show.
  grid: GridId = 0,
  // The selected team, which is the cursor's row in the grid. It's 0 if there are no teams.
  team: TeamId = 0,
  // The cursor's column.
  opponent: TeamId = 0,
  // The selected line of the rules. They open on it again after they've been closed.
  selected_rule: Size = 0,
  draft: Draft? = none,
  dialog: Dialog? = none,
  tie_page: TiePage? = none,
  notice: Notice? = none,
  // An undo or a redo has just been carried out, so another undo needs no question.
  is_in_undo_run: Bool = false,
  // An export that main has yet to carry out.
  pending_export: export.Request? = none,
  // Why the league isn't saved. It's shown for as long as that lasts.
  save_problem: Text? = none,
}

pub fn App.new(take season: League) -> App {
  // No score has been typed in a later grid than the one on show, which has one or is the first.
  claim every grid in result.grid + 1..(old season).results.size { not has_score(old season, grid) }
  claim result.grid == 0 or has_score(old season, result.grid)

  grid = season.grid_to_open_on()
  var app = App { book: Scorebook.new(season), grid }
  if app.has_teams() { app.move_cursor(0, 1) } else { app.ask(:add_team) }
  app
}

pub fn App.has_teams(self) -> Bool { not @book.season.teams.is_empty() }

pub fn App.name_of(self, team: TeamId) -> Str { @book.season.teams[team].name }

pub fn App.ask(edit self, prompt: Prompt, typed: Str = "") { @dialog = :prompt(prompt, typed) }

fn App.tell(edit self, text: Str) { @notice = Notice { text } }

fn App.warn(edit self, text: Str) { @notice = Notice { text, is_problem: true } }

fn App.refuse(edit self, refusal: Refusal) { @warn(notes.refusal(@book.season, refusal)) }

// Every change to the league comes through here. It says what it did, or else says why not and
// returns false.
fn App.apply(edit self, change: Str, make: fn(edit League) fails Refusal) -> Bool {
  @book.apply(change, make) catch refusal {
    @refuse(refusal)
    return false
  }

  @tell(change)
  @keep_cursor_in_grid()
  true
}

// The cursor stops at the edges of the grid.
pub fn App.move_cursor(edit self, rows: Int, columns: Int) {
  last = max(@book.season.teams.size - 1, 0)
  @team = (@team + rows).clamp(0, last)
  @opponent = (@opponent + columns).clamp(0, last)
}

// If the grid on show has gone, the cursor goes to the last one that's left.
fn App.keep_cursor_in_grid(edit self) {
  @grid = min(@grid, @book.season.results.size - 1)
  @move_cursor(0, 0)
}

// After the last grid comes the first. The cursor stays on the same teams.
pub fn App.show_next_grid(edit self) {
  if not @book.season.has_several_grids() { return @tell("There's only one grid.") }
  @grid = (@grid + 1) % @book.season.results.size
}

// Reads a field as a number, and says so if it isn't one.
pub fn App.read_count(edit self, typed: Str) -> Count? {
  count = parse.count(typed)
  if count is none {
    @warn("Type a whole number with no sign, up to {rules.max_count.with_commas()}.")
  }

  count
}

spec fn has_score(season: League, grid: GridId) -> Bool {
  any home: TeamId, away: TeamId {
    league.cell(season.results, grid, home, away) is some(:score(_, _))
  }
}

// There's a warning, and the league is as it was.
spec fn has_warned(before: App, after: App) -> Bool {
  after.book.season.value == before.book.season.value
    and after.notice is some(notice)
    and notice.is_problem
}
