// Opening the page of a tie, and going back. The page covers the panes, and leaves them as they
// are.
part of app

pub data TiePage {
  // The tie's position among the ties.
  index: Size,
  // How many columns of its games are scrolled out of sight.
  first_column: Size = 0,
}

// Opens the selected team's tie.
pub fn App.open_tie(edit self) {
  claim has_only_looked(old self, self)

  index = @book.ranked.ties.find_where(tie => tie.teams.has(@team))
    else return @warn("{@name_of(@team)} isn't in a tie.")
  @tie_page = TiePage { index }
}

// Opens the highest tie, or if one is open, the one below it. After the last comes the first.
pub fn App.open_next_tie(edit self) {
  claim has_only_looked(old self, self)

  ties = @book.ranked.ties
  if ties.is_empty() { return @warn("No teams are level on points.") }
  index = if @tie_page is some(page) { (page.index + 1) % ties.size } else { 0 }
  @tie_page = TiePage { index }
}

pub fn App.close_tie(edit self) {
  claim has_only_looked(old self, self) and @tie_page is none

  @tie_page = none
}

// All is as it was but the page and the message. That includes the league, the pane to go back to,
// the grid on show and the cursor, whose row is the selected team.
spec fn has_only_looked(before: App, after: App) -> Bool {
  identical(after, App { ..before, tie_page: after.tie_page, notice: after.notice })
}
