import random
import ./samples { league_of, three_way_tie }

fn order(season: League) -> Text {
  of(season).rows.map(row => "{row.place} {season.teams[row.team].name}").join(", ")
}

test "teams are in order of points" {
  expect order(league_of("A B C", ["C 1-0 A", "B 1-1 A", "B 2-2 C"])) == "1 C, 2 B, 3 A"
  expect order(league_of("")) == "" and order(league_of("A")) == "1 A"
}

test "the procedure restarts among the teams that are still level" {
  // Going on to the third tiebreaker, without a restart, would put Cedar above Birch.
  season = three_way_tie()
  expect order(season) == "1 Ash, 2 Birch, 3 Cedar, 4 Dale"

  rounds = [
    Round { teams: [3, 2, 0], place: 1, decider: :head_to_head_difference },
    Round { teams: [2, 0], place: 2, decider: :head_to_head_points },
  ]
  expect of(season).ties == [Tie { teams: [3, 2, 0], place: 1, points: 3, rounds }]
}

test "the order of the tiebreakers decides" {
  var season = three_way_tie()
  season.rules.tiebreakers = [:goals_scored, :head_to_head_points]
  expect order(season) == "1 Ash, 2 Cedar, 3 Birch, 4 Dale"

  season.rules.tiebreakers = [:fewest_conceded]
  expect order(season) == "1 Birch, 2 Ash, 3 Cedar, 4 Dale"
}

test "teams that nothing separates share a place, in order of their names" {
  season = league_of("D c B A", ["A 1-0 D", "A 0-0 B", "c 0-0 A"])
  expect order(season) == "1 A, 2 B, 2 c, 4 D"
  expect of(season).is_shared(2) and not of(season).is_shared(1)

  var unbroken = three_way_tie()
  unbroken.rules.tiebreakers = []
  expect order(unbroken) == "1 Ash, 1 Birch, 1 Cedar, 4 Dale"
}

test "an accent doesn't send a team to the end of those that share a place" {
  expect order(league_of("Zebra Étoile Everton Ash")) == "1 Ash, 1 Étoile, 1 Everton, 1 Zebra"
}

test "teams that share a place are in the order that they'd have with no accents" (seed: u64) {
  spellings = [
    ["a", "A", "à", "Å"],
    ["c", "C", "ç", "Č"],
    ["e", "É", "e\u{301}", "ë"],
    ["z", "Z", "ž", "Ż"],
  ]
  var rng = random.new(seed), season = league_of(""), plain = List<Text>()
  for team in 0..8 {
    letters = List.filled_by(3, _ => rng.below(4))
    season.add_team("{letters.map(letter => spellings[letter][rng.below(4)]).join("")}{team}")
    plain.push("{letters.map(letter => spellings[letter][0]).join("")}{team}")
  }

  expect of(season).rows.map(row => plain[row.team]) == plain.sorted()
}

test "a penalty can make a tie, but doesn't count in its head-to-head games" {
  var season = league_of("A B", ["B 1-0 A"])
  season.add_penalty(1, 3, "")
  expect order(season) == "1 B, 2 A"
    and of(season).ties[0].rounds[0].decider == :head_to_head_points
}
