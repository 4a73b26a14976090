import ./samples { league_meeting, league_of }

// The stats are played, won, drawn, lost, scored, conceded, difference, away goals, forfeits and
// points.
fn stats(season: League, team: TeamId, opponents: [TeamId]) -> List<Int> {
  Stat.all.map(stat => total(season, stat, team, opponents))
}

test "home and away games both count" {
  season = league_of("A B C", ["A 2-1 B", "B 3-3 A", "C 5-1 A"])
  expect stats(season, 0, [0, 1, 2]) == [3, 1, 1, 1, 6, 9, -3, 4, 0, 4]
  expect stats(season, 1, [0, 1, 2]) == [2, 0, 1, 1, 4, 5, -1, 1, 0, 1]
}

test "the games of every grid count" {
  season = league_meeting(5, "A B", [["A 2-1 B", "B 3-3 A"], ["A 2-1 B"], ["B 5-1 A"]])
  expect stats(season, 0, [0, 1]) == [4, 2, 1, 1, 8, 10, -2, 4, 0, 7]
}

test "only games against the chosen opponents count" {
  season = league_of("A B C", ["A 2-1 B", "C 5-1 A"])
  expect stats(season, 0, [0, 1]) == [1, 1, 0, 0, 2, 1, 1, 0, 0, 3]
}

test "the secretary chooses the points for wins and draws" {
  var season = league_of("A B", ["A 2-1 B", "B 0-0 A"])
  season.rules = Rules { win_points: 10, draw_points: 4 }
  expect total(season, :game_points, 0, [1]) == 14
}

test "a forfeit is a loss, and a win for the other team by the chosen score" {
  var season = league_of("A B")
  season.record(0, 0, 1, :home_forfeit)
  expect stats(season, 0, [1]) == [1, 0, 0, 1, 0, 3, -3, 0, 1, 0]
  expect stats(season, 1, [0]) == [1, 1, 0, 0, 3, 0, 3, 3, 0, 3]

  season.record(0, 0, 1, :away_forfeit)
  season.rules.forfeit_goals = 0
  expect stats(season, 0, [1]) == [1, 1, 0, 0, 0, 0, 0, 0, 0, 3]
}

test "both teams lose a double forfeit" {
  var season = league_of("A B")
  season.record(0, 0, 1, :double_forfeit)
  expect stats(season, each(0, 1), [0, 1]) == [1, 0, 0, 1, 0, 0, 0, 0, 1, 0]
}

test "penalties come off a team's points, even below zero" {
  var season = league_of("A B", ["A 2-1 B"])
  season.add_penalty(0, 1, "late")
  season.add_penalty(0, 4, "")
  expect points(season, 0) == -2

  season.remove_penalty(0, 1)
  expect points(season, 0) == 2
}

test "a win over a withdrawn team counts again once it's reinstated" {
  var season = league_of("A B C", ["A 2-1 B", "C 1-1 A"])
  season.set_withdrawn(1, true)
  expect points(season, 0) == 1

  season.set_withdrawn(1, false)
  expect points(season, 0) == 4
}
