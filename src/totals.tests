import ./samples { league_of }

// The stats are played, won, drawn, lost, scored, conceded, difference, away goals and points.
fn stats(season: League, team: TeamId, opponents: [TeamId]) -> List<Int> {
  Stat.all.map(stat => total(season, stat, team, opponents))
}

test "home and away games both count" {
  season = league_of("A B C", ["A 2-1 B", "B 3-3 A", "C 5-1 A"])
  expect stats(season, 0, [0, 1, 2]) == [3, 1, 1, 1, 6, 9, -3, 4, 4]
  expect stats(season, 1, [0, 1, 2]) == [2, 0, 1, 1, 4, 5, -1, 1, 1]
}

test "only games against the chosen opponents count" {
  season = league_of("A B C", ["A 2-1 B", "C 5-1 A"])
  expect stats(season, 0, [0, 1]) == [1, 1, 0, 0, 2, 1, 1, 0, 3]
}

test "the secretary chooses the points for wins and draws" {
  var season = league_of("A B", ["A 2-1 B", "B 0-0 A"])
  season.rules = Rules { win_points: 10, draw_points: 4 }
  expect total(season, :game_points, 0, [1]) == 14
}
