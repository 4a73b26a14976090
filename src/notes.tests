import ./samples { league_of, three_way_tie }

fn first_note(season: League) -> List<Text> { explain(season, standings.of(season).ties[0]) }

test "a note gives the figures that decided, and each restart" {
  expect first_note(three_way_tie()) == [
    "Ash, Birch and Cedar are level on 3 points. They are equal on head-to-head points (3 each). "
      + "Separated by head-to-head goal difference: Ash +2, Birch -1, Cedar -1.",
    "Birch and Cedar are still level, so the tiebreakers restart with just these teams. "
      + "Separated by head-to-head points: Birch 3, Cedar 0.",
  ]
}

test "where fewer is better, the team with fewest comes first" {
  var season = three_way_tie()
  season.rules.tiebreakers = [:fewest_conceded]
  expect first_note(season)[0].ends_with("fewest goals conceded: Birch 3, Ash 4, Cedar 5.")
}

test "a note says when nothing separates the teams" {
  var season = league_of("A B C", ["A 2-2 B", "C 1-0 A", "C 1-0 B"])
  season.rules.tiebreakers = [:goal_difference, :goals_scored]
  expect first_note(season) == [
    "A and B are level on 1 point. They are equal on overall goal difference (-1 each) and "
      + "overall goals scored (2 each). Nothing separates them, so they share 2nd place.",
  ]
}

expect [1, 2, 3, 4, 11, 12, 13, 21, 112].map(place => ordinal(place)).join(" ")
  == "1st 2nd 3rd 4th 11th 12th 13th 21st 112th"
