import ./samples { league_meeting, league_of }

test "a result goes where the home team's row meets the away team's column" {
  var sample = league_of("A B", ["A 2-1 B"])
  sample.add_team("C")
  expect sample.results[0] == [[none, :score(2, 1), none], [none, none, none], [none, none, none]]

  sample.record(0, 0, 1, none)
  expect sample == league_of("A B C")
}

test "a team doesn't play itself" {
  var sample = league_of("A B")
  expect sample.record(0, 1, 1, :score(1, 0)) fails :plays_itself
}

test "names are trimmed, printable and different from each other" {
  var sample = league_of("Étoile B")
  expect sample.add_team(" étoile ") fails :name_taken
  expect sample.add_team(" \u{a0}") fails :blank_name
  expect sample.add_team("a\x1bb") fails :unprintable
  expect sample.rename_team(1, "ÉTOILE") fails :name_taken

  sample.rename_team(0, " ÉTOILE ")
  expect sample == league_of("ÉTOILE B")
}

test "only a team with no results can be removed, and the others keep theirs" {
  var sample = league_of("A B C", ["C 2-1 A"])
  expect sample.remove_team(0) fails :has_history
  expect sample.remove_team(2) fails :has_history

  sample.remove_team(1)
  expect sample == league_of("A C", ["C 2-1 A"])
}

test "a withdrawn team's results and penalties are locked" {
  var sample = league_of("A B", ["A 2-1 B"])
  sample.add_penalty(1, 2, "late")
  before = copy sample

  sample.set_withdrawn(1, true)
  expect sample.active_teams() == [0]
  expect sample.record(0, 0, 1, none) fails :withdrawn
  expect sample.record(0, 1, 0, :score(1, 0)) fails :withdrawn
  expect sample.add_penalty(1, 1, "") fails :withdrawn
  expect sample.remove_penalty(1, 0) fails :withdrawn

  sample.set_withdrawn(1, false)
  expect sample == before
}

test "a penalty is at least one point, and keeps its team from being removed" {
  var sample = league_of("A")
  expect sample.add_penalty(0, 0, "") fails :empty_penalty

  sample.add_penalty(0, 1, " late ")
  expect sample.teams[0].penalties == [Penalty { points: 1, reason: "late" }]
  expect sample.remove_team(0) fails :has_history
}

test "each two meetings have a grid, and an odd number has one more" {
  (meetings, grids) = each((1, 1), (2, 1), (3, 2), (4, 2), (5, 3), (6, 3))
  expect league_meeting(Meetings(meetings), "A B").results.size == grids
}

test "where a pair has one game, its result locks the opposite cell until it's cleared" {
  var sample = league_meeting(3, "A B", [["A 2-1 B", "B 1-0 A"], ["A 0-4 B"]])
  expect sample.record(
    1,
    1,
    0,
    each(some(Outcome.score(1, 0)), some(Outcome.home_forfeit), none),
  ) fails :played_opposite(Fixture { grid: 1, home: 0, away: 1 })

  sample.record(1, 0, 1, none)
  sample.record(1, 1, 0, :score(4, 0))
  expect sample == league_meeting(3, "A B", [["A 2-1 B", "B 1-0 A"], ["B 4-0 A"]])
}

test "the meetings go up and come down again with every result in its cell" {
  before = league_meeting(3, "A B", [["A 2-1 B", "B 1-0 A"], ["B 0-4 A"]])
  var sample = copy before
  sample.set_meetings(6)
  expect sample == league_meeting(6, "A B", [["A 2-1 B", "B 1-0 A"], ["B 0-4 A"], []])

  sample.set_meetings(3)
  expect sample == before
}

test "the meetings can't go below what's been played, even by a team that has withdrawn" {
  var sample = league_meeting(6, "A B C", [[], ["B 1-0 C", "C 1-0 B"], ["C 2-2 A"]])
  sample.set_withdrawn(2, each(false, true))
  expect sample.set_meetings(4) fails :grid_in_use(Fixture { grid: 2, home: 2, away: 0 })
  expect sample.set_meetings(3) fails :met_twice(Fixture { grid: 1, home: 1, away: 2 })
  sample.set_meetings(5)
}

test "a result in any grid keeps its teams from being removed, and stays with them" {
  var sample = league_meeting(4, "A B C", [[], ["C 2-1 A"]])
  expect sample.remove_team(each(0, 2)) fails :has_history

  sample.remove_team(1)
  sample.add_team("D")
  expect sample == league_meeting(4, "A C D", [[], ["C 2-1 A"]])
}

test "a team forfeits the games that it has left, at home and away, in every grid" {
  var sample = league_meeting(4, "A B C", [["A 2-1 B", "A 0-0 C"], ["B 0-4 C"]])
  expect sample.games_left(1).size == 6

  sample.forfeit_rest(1)
  expect sample.results == [
    [
      [none, :score(2, 1), :score(0, 0)],
      [:home_forfeit, none, :home_forfeit],
      [none, :away_forfeit, none],
    ],
    [[none, :away_forfeit, none], [:home_forfeit, none, :score(0, 4)], [none, :away_forfeit, none]],
  ]
  expect sample.games_left(1).is_empty()
}

test "a pair's one game is forfeited once, in the team's row, unless it's been played" {
  var sample = league_meeting(1, "A B C D", [["A 2-1 B", "B 0-0 D"]])
  expect sample.games_left(1) == [Fixture { grid: 0, home: 1, away: 2 }]

  var expected = copy sample
  expected.record(0, 1, 2, :home_forfeit)
  sample.forfeit_rest(1)
  expect sample == expected
}

test "no game of a withdrawn team is forfeited, by it or to it" {
  var sample = league_of("A B C")
  sample.set_withdrawn(2, true)
  expect sample.games_left(0).size == 2 and sample.games_left(2).is_empty()

  sample.forfeit_rest(0)
  sample.forfeit_rest(2)
  expect sample.results == [[[none, :home_forfeit, none], [:away_forfeit, none, none], [none; 3]]]

  sample.set_withdrawn(2, false)
  expect sample.games_left(0).size == 2
}
