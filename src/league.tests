import ./samples { league_of }

test "a result goes where the home team's row meets the away team's column" {
  var sample = league_of("A B", ["A 2-1 B"])
  sample.add_team("C")
  expect sample.results[0] == [[none, :score(2, 1), none], [none, none, none], [none, none, none]]

  sample.record(0, 0, 1, none)
  expect sample == league_of("A B C")
}

test "a team doesn't play itself" {
  var sample = league_of("A B")
  expect sample.record(0, 1, 1, :score(1, 0)) fails :plays_itself
}

test "names are trimmed, printable and different from each other" {
  var sample = league_of("Étoile B")
  expect sample.add_team(" étoile ") fails :name_taken
  expect sample.add_team(" \u{a0}") fails :blank_name
  expect sample.add_team("a\x1bb") fails :unprintable
  expect sample.rename_team(1, "ÉTOILE") fails :name_taken

  sample.rename_team(0, " ÉTOILE ")
  expect sample == league_of("ÉTOILE B")
}

test "only a team with no results can be removed, and the others keep theirs" {
  var sample = league_of("A B C", ["C 2-1 A"])
  expect sample.remove_team(0) fails :has_history
  expect sample.remove_team(2) fails :has_history

  sample.remove_team(1)
  expect sample == league_of("A C", ["C 2-1 A"])
}

test "a withdrawn team's results and penalties are locked" {
  var sample = league_of("A B", ["A 2-1 B"])
  sample.add_penalty(1, 2, "late")
  before = copy sample

  sample.set_withdrawn(1, true)
  expect sample.active_teams() == [0]
  expect sample.record(0, 0, 1, none) fails :withdrawn
  expect sample.record(0, 1, 0, :score(1, 0)) fails :withdrawn
  expect sample.add_penalty(1, 1, "") fails :withdrawn
  expect sample.remove_penalty(1, 0) fails :withdrawn

  sample.set_withdrawn(1, false)
  expect sample == before
}

test "a penalty is at least one point, and keeps its team from being removed" {
  var sample = league_of("A")
  expect sample.add_penalty(0, 0, "") fails :empty_penalty

  sample.add_penalty(0, 1, " late ")
  expect sample.teams[0].penalties == [Penalty { points: 1, reason: "late" }]
  expect sample.remove_team(0) fails :has_history
}
