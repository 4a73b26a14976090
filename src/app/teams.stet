// Adding, renaming, removing, withdrawing and reinstating teams.
part of app

// The dialog stays open for the next team, until a blank name closes it.
pub fn App.add_team(edit self, name: Str) {
  if name.is_blank() {
    @dialog = none
  } else if @apply("Added {name.trim()}", (edit season) => season.add_team(name)) {
    @ask(:add_team)
    if @team == @opponent { @move_cursor(0, 1) }
  }
}

pub fn App.rename_team(edit self, name: Str) {
  claim league.changes_only_team(old @book.season.value, @book.season.value, old @team)

  team = @team
  change = "Renamed {@name_of(team)} to {name.trim()}"
  if @apply(change, (edit season) => season.rename_team(team, name)) { @dialog = none }
}

pub fn App.request_removal(edit self) {
  if @book.season.has_history(@team) { return @refuse(:has_history) }
  @dialog = :confirm(:remove_team)
}

pub fn App.remove_team(edit self) {
  team = @team
  _ = @apply("Removed {@name_of(team)}", (edit season) => season.remove_team(team))
}

pub fn App.is_withdrawn(self) -> Bool { @book.season.teams[@team].is_withdrawn }

pub fn App.toggle_withdrawal(edit self) {
  claim league.changes_only_team(old @book.season.value, @book.season.value, old @team)
  claim @book.season.teams[old @team].is_withdrawn != old @is_withdrawn()

  (team, withdraws) = (@team, not @is_withdrawn())
  change = if withdraws { "Withdrew {@name_of(team)}" } else { "Reinstated {@name_of(team)}" }
  _ = @apply(change, (edit season) => season.set_withdrawn(team, withdraws))
}
