// The selected team's penalties.
part of app

pub fn App.penalties(self) -> [Penalty] { @book.season.teams[@team].penalties }

// Lists the selected team's penalties, or asks for its first.
pub fn App.open_penalties(edit self) {
  if @penalties().is_empty() { @start_penalty() } else { @dialog = :penalties(0) }
}

pub fn App.start_penalty(edit self) {
  if @is_withdrawn() { return @refuse(:withdrawn) }
  @dialog = :add_penalty("", "")
}

pub fn App.add_penalty(edit self, typed: Str, reason: Str) {
  claim league.changes_only_team(old @book.season.value, @book.season.value, old @team)

  // Either there's a warning and no change, or the team loses just the points that were typed.
  spec was = old @penalties()
  claim if not has_warned(old self, self) {
    now = @book.season.teams[old @team].penalties
    now.size == was.size + 1
      and was.is_prefix_of(now)
      and rulebook.is_number(typed, now[was.size].points)
  }

  points = @read_count(typed) else return
  team = @team
  change = "Took {points.with_noun("point", "points")} from {@name_of(team)}"
  if @apply(change, (edit season) => season.add_penalty(team, points, reason)) { @dialog = none }
}

// The list stays open, with the next penalty selected, or the one before if there is no next.
pub fn App.remove_penalty(edit self, index: Size) {
  claim league.changes_only_team(old @book.season.value, @book.season.value, old @team)
  claim if not old @is_withdrawn() {
    @book.season.teams[old @team].penalties == (old @penalties()).without(index)
  }

  team = @team
  change = "Gave {@penalties()[index].points.with_noun("point", "points")} back to {@name_of(team)}"
  if @apply(change, (edit season) => season.remove_penalty(team, index)) {
    @dialog = :penalties(min(index, max(@penalties().size - 1, 0)))
  }
}
