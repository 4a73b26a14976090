// Forfeits: of the cursor's game, and of all that the selected team has left.
part of app

// Records the forfeit that the answer names. Otherwise the question stays open, with its text.
pub fn App.answer_forfeit(edit self, typed: Str) {
  claim if parse.forfeit(typed) is some(outcome) {
    has_entered(old self, self, outcome) and @dialog is none
  } else {
    has_warned(old self, self) and @dialog == old @dialog
  }

  outcome = parse.forfeit(typed) else return @warn("Type home, away or both, or just h, a or b.")
  @record(outcome)
  @dialog = none
}

// How many games the selected team has yet to play.
pub fn App.games_left(self) -> Size { @book.season.games_left(@team).size }

pub fn App.request_forfeits(edit self) {
  claim identical(@book, old @book)

  if @is_withdrawn() { return @refuse(:withdrawn) }
  if @games_left() == 0 { return @warn("{@name_of(@team)} has no games left.") }
  @dialog = :confirm(:forfeit_rest)
}

pub fn App.forfeit_rest(edit self) {
  claim league.forfeits_rest(old @book.season.value, @book.season.value, old @team)

  team = @team
  change = "Recorded {@games_left().with_noun("forfeit", "forfeits")} by {@name_of(team)}"
  _ = @apply(change, (edit season) => season.forfeit_rest(team))
}
