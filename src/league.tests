import ./samples { league_of }

test "a result goes where the home team's row meets the away team's column" {
  var sample = league_of("A B", ["A 2-1 B"])
  sample.add_team("C")
  expect sample.results == [[none, :score(2, 1), none], [none, none, none], [none, none, none]]

  sample.record(0, 1, none)
  expect sample == league_of("A B C")
}

test "a team doesn't play itself" {
  var sample = league_of("A B")
  expect sample.record(1, 1, :score(1, 0)) fails :plays_itself
}

test "names are trimmed, printable and different from each other" {
  var sample = league_of("Étoile B")
  expect sample.add_team(" étoile ") fails :name_taken
  expect sample.add_team(" \u{a0}") fails :blank_name
  expect sample.add_team("a\x1bb") fails :unprintable
  expect sample.rename_team(1, "ÉTOILE") fails :name_taken

  sample.rename_team(0, " ÉTOILE ")
  expect sample == league_of("ÉTOILE B")
}

test "only a team with no results can be removed, and the others keep theirs" {
  var sample = league_of("A B C", ["C 2-1 A"])
  expect sample.remove_team(0) fails :has_history
  expect sample.remove_team(2) fails :has_history

  sample.remove_team(1)
  expect sample == league_of("A C", ["C 2-1 A"])
}
