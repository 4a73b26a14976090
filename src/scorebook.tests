import ./samples { league_of }

test "the standings follow a change, its undoing and its redoing" {
  var book = Scorebook.new(league_of("A B"))
  book.apply("B won", (edit season) => season.record(0, 1, 0, :score(1, 0)))
  expect book.ranked.rows[0].team == 1

  expect book.undo() == "B won" and book.ranked.is_shared(1)
  expect book.undo() is none
  expect book.redo() == "B won" and book.ranked.rows[0].team == 1
  expect book.redo() is none and book.revision == 3
}

test "a new change ends what can be redone" {
  var book = Scorebook.new(league_of("A"))
  book.apply("B", (edit season) => season.add_team("B"))
  _ = book.undo()
  book.apply("C", (edit season) => season.add_team("C"))
  expect book.redo() is none and book.season.value == league_of("A C")
}

test "a change that's refused, or that changes nothing, leaves no trace" {
  var book = Scorebook.new(league_of("A"))
  book.apply("nothing", (edit season) => season.rename_team(0, "A"))
  expect book.apply("twice", (edit season) => {
    season.add_team("B")
    season.add_team("B")
  }) fails :name_taken

  expect book.season.value == league_of("A") and book.revision == 0 and book.undo() is none
}
