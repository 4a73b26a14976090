// Opening the page of a tie, and going back.
part of app

// Opens the selected team's tie.
pub fn App.open_tie(edit self) {
  claim has_only_looked(old self, self)

  index = @book.ranked.ties.find_where(tie => tie.teams.has(@team))
    else return @warn("{@name_of(@team)} isn't in a tie.")
  @show_tie(index)
}

// Opens the highest tie, or if one is open, the one below it. After the last comes the first.
pub fn App.open_next_tie(edit self) {
  claim has_only_looked(old self, self)

  ties = @book.ranked.ties
  if ties.is_empty() { return @warn("No teams are level on points.") }
  @show_tie(if @pane is :tie { (@tie_index + 1) % ties.size } else { 0 })
}

fn App.show_tie(edit self, index: Size) {
  if @pane is not :tie { @pane_behind_tie = @pane }
  @pane = :tie
  @tie_index = index
  @tie_column = 0
}

pub fn App.close_tie(edit self) {
  claim has_only_looked(old self, self) and @pane == working_pane(old self)

  if @pane is :tie { @pane = @pane_behind_tie }
}

// The league, the grid on show and the cursor, whose row is the selected team, are as they were.
// So is the pane to go back to.
spec fn has_only_looked(before: App, after: App) -> Bool {
  identical(after.book, before.book)
    and working_pane(after) == working_pane(before)
    and after.grid == before.grid
    and after.team == before.team
    and after.opponent == before.opponent
}

spec fn working_pane(state: App) -> Pane {
  if state.pane is :tie { state.pane_behind_tie } else { state.pane }
}
