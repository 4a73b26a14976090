import ./samples { league_meeting, league_of, random_league }

test "a league reads back as it was saved" (seed: u64) {
  season = random_league(seed, Meetings(each(1..=6)))
  expect decode(encode(season)) == season
}

test "any name that's accepted reads back" (name: Text) {
  var season = league_of("")
  season.add_team(name) catch _ { return }
  season.rename(name)
  season.add_penalty(0, 1, name)
  expect decode(encode(season)) == season
}

const game = `{"home":"A","away":"B","result":{"score":[2,1]}}`

fn file_with(games: Str, scoring: Str = "") -> Text {
  `{"name":"League","rules":{`
    + scoring
    + `},"teams":[{"name":"A"},{"name":"B"}],"games":[`
    + games
    + "]}"
}

fn refusal(contents: Str) -> Text {
  _ = decode(contents) catch e { return e.reason }
  "accepted"
}

test "a file that was written by hand is read" {
  expect decode(file_with(game)) == league_of("A B", ["A 2-1 B"])
}

test "a file that makes no sense is refused" {
  expect refusal(file_with("{game},{game}")) == "A v B is listed twice."
  expect refusal(file_with(game.replace("B", "C"))) == "A v C names a team that isn't listed."
  expect refusal(file_with(game.replace("B", "A"))) == "A team doesn't play itself."
  expect refusal(file_with("").replace("B", "a")) == "Another team has that name."
  expect refusal(file_with("", `"tiebreakers":["most_wins","most_wins"]`))
    == "A tiebreaker is listed twice."
  expect decode(file_with(game.replace("2", "-2"))) fails Invalid { .. }
  expect decode(each("", `{}`, "shopping list")) fails Invalid { .. }
}

test "a file that doesn't say how often its teams meet has them meet twice" {
  season = decode(file_with(`{"home":"B","away":"A","result":{"score":[1,0]}},` + game))
  expect season.meetings == 2 and season == league_of("A B", ["A 2-1 B", "B 1-0 A"])
}

test "a file whose meetings or grids couldn't have been entered is refused" {
  file = encode(league_meeting(4, "A B", [[], ["A 2-1 B", "B 1-0 A"]]))
  expect refusal(file) == "accepted"
  expect refusal(file.replace(`"meetings": 4`, `"meetings": 3`))
    == "B v A is listed both ways round in grid 2, which has one game for each pair."
  expect refusal(file.replace(`"meetings": 4`, `"meetings": 2`))
    == "A v B is in grid 2, which this league doesn't have."

  for number in ["0", "7", "-4", "4.5", `"4"`, "null"] {
    expect decode(file.replace(`"meetings": 4`, `"meetings": ` + number)) fails Invalid { .. }
  }

  for number in ["0", "3", "-1", "1.5", "9223372036854775807", "null"] {
    expect decode(file.replace(`"grid": 2`, `"grid": ` + number)) fails Invalid { .. }
  }
}
