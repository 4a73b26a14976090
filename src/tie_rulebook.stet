// What it takes for the record of a tie to be true, by the rulebook. The notes and the tie pages
// are drawn from that record. None of this is built into the program.
import ./league { League, TeamId }
import ./rulebook
import ./rules { Tiebreaker }
import ./standings { Round, Tie }

// The tie has just the teams with its points, and the rounds that each of them went through.
pub spec fn is_true(season: League, tie: Tie) -> Bool {
  opaque
  level = rulebook.with_points(season, tie.points)
  level.size >= 2
    and is_permutation(tie.teams, level)
    and tie.place == 1 + rulebook.with_more_points(season, tie.points)
    and settles(season, level, tie.place, tie.rounds)
}

// These are the rounds for teams that are level from `place` down, with none left out or made up.
pub spec fn settles(season: League, level: [TeamId], place: Int, rounds: [Round]) -> Bool {
  opaque

  claim if result { rounds.is_empty() == (level.size < 2) }

  are_among(rounds, level)
    and every team in level { is_path(season, level, place, team, rounds_of(rounds, team)) }
}

spec fn are_among(rounds: [Round], level: [TeamId]) -> Bool {
  every round in rounds {
    round.teams.size >= 2 and every team in round.teams { level.has(team) }
  }
}

spec fn rounds_of(rounds: [Round], team: TeamId) -> [Round] {
  rounds.filter(round => round.teams.has(team))
}

// A team goes through one round with all that are level with it, and then restarts with those that
// the deciding tiebreaker left level, until it stands alone or nothing separates them.
spec fn is_path(season: League, level: [TeamId], place: Int, team: TeamId, path: [Round]) -> Bool {
  decreases path.size

  if level.size < 2 { return path.is_empty() }
  first = path.first() else return false
  if not is_permutation(first.teams, level)
      or first.place != place
      or first.decider != rulebook.decider(season, level) {
    return false
  }

  tiebreaker = first.decider else return path.size == 1
  own = rulebook.merit(season, tiebreaker, level, team)
  is_path(
    season,
    rulebook.still_level(season, tiebreaker, level, own),
    place + rulebook.better(season, tiebreaker, level, own),
    team,
    path[1..],
  )
}

// What a team that reads a round would check: the round never contradicts the table. A note works
// its figures out from the round's own list of teams, so this does too.
pub proof fn agrees_with_the_table(
  season: League,
  tie: Tie,
  round: Round,
  first: TeamId,
  second: TeamId,
) {
  require is_true(season, tie) and tie.rounds.has(round)
  require round.teams.has(first) and round.teams.has(second)
  claim rulebook.playing(season).has(first) and rulebook.points(season, first) == tie.points
  claim round.decider == rulebook.decider(season, round.teams)
  claim if round.decider is some(tiebreaker) {
    if rulebook.merit(season, tiebreaker, round.teams, first)
        > rulebook.merit(season, tiebreaker, round.teams, second) {
      rulebook.place(season, first) < rulebook.place(season, second)
    }
  } else {
    rulebook.place(season, first) == round.place
  }

  level = rulebook.with_points(season, tie.points)
  prove level.has(first) and level.has(second)
  keeps_its_place(season, level, tie.place, first, rounds_of(tie.rounds, first), round)
  keeps_its_place(season, level, tie.place, second, rounds_of(tie.rounds, second), round)
  if round.decider is some(tiebreaker)
      and rulebook.merit(season, tiebreaker, round.teams, first)
        > rulebook.merit(season, tiebreaker, round.teams, second) {
    rulebook.more_merit_is_higher(season, tiebreaker, round.teams, first, second)
  }
}

// Starting from any round on its path, a team ends in the same place.
proof fn keeps_its_place(
  season: League,
  level: [TeamId],
  place: Int,
  team: TeamId,
  path: [Round],
  round: Round,
) {
  require is_path(season, level, place, team, path) and path.has(round)
  claim round.decider == rulebook.decider(season, round.teams)
  claim round.place + rulebook.above(season, round.teams, team)
    == place + rulebook.above(season, level, team)
  decreases path.size

  if round == path[0] {
    same_decider(season, round.teams, level)
    same_place(season, round.teams, level, team)
  } else if path[0].decider is some(tiebreaker) {
    own = rulebook.merit(season, tiebreaker, level, team)
    keeps_its_place(
      season,
      rulebook.still_level(season, tiebreaker, level, own),
      place + rulebook.better(season, tiebreaker, level, own),
      team,
      path[1..],
      round,
    )
  }
}

// A round lists its teams by name. These three show that their order makes no difference.

proof fn same_merit(
  season: League,
  tiebreaker: Tiebreaker,
  listed: [TeamId],
  level: [TeamId],
  team: TeamId,
) {
  require is_permutation(listed, level)
  claim rulebook.merit(season, tiebreaker, listed, team)
    == rulebook.merit(season, tiebreaker, level, team)
}

proof fn same_decider(season: League, listed: [TeamId], level: [TeamId]) {
  require is_permutation(listed, level)
  claim rulebook.decider(season, listed) == rulebook.decider(season, level)

  prove every tiebreaker: Tiebreaker {
    rulebook.separates(season, tiebreaker, listed) == rulebook.separates(season, tiebreaker, level)
  } by {
    prove every team: TeamId {
      rulebook.merit(season, tiebreaker, listed, team)
        == rulebook.merit(season, tiebreaker, level, team)
    }
  }
}

proof fn same_place(season: League, listed: [TeamId], level: [TeamId], team: TeamId) {
  require is_permutation(listed, level)
  claim rulebook.above(season, listed, team) == rulebook.above(season, level, team)
  decreases level.size

  same_decider(season, listed, level)
  tiebreaker = rulebook.decider(season, level) else return
  prove every other: TeamId {
    rulebook.merit(season, tiebreaker, listed, other)
      == rulebook.merit(season, tiebreaker, level, other)
  } by {
    same_merit(season, tiebreaker, listed, level, other)
  }

  own = rulebook.merit(season, tiebreaker, level, team)
  count_same(
    listed,
    other => rulebook.merit(season, tiebreaker, listed, other) > own,
    other => rulebook.merit(season, tiebreaker, level, other) > own,
  )
  same_place(
    season,
    rulebook.still_level(season, tiebreaker, listed, own),
    rulebook.still_level(season, tiebreaker, level, own),
    team,
  )
}

// A row has a tie just if another team has its points, and the tie's rows run from its place to its
// last position. The bracket on the screen and the note in the export are placed by those.
pub proof fn a_tie_spans_its_rows(season: League, index: Size) {
  spec ranked = standings.of(season)

  require index < ranked.rows.size

  spec row = ranked.rows[index]
  claim (ranked.tie_of(row.team) is none) == (rulebook.with_points(season, row.points).size < 2)
  claim if ranked.tie_of(row.team) is some(tie) { tie.points == row.points }
  claim every tie in ranked.ties {
    (row.points == tie.points) == (tie.place <= index + 1 <= tie.last_position())
      and tie.last_position() <= ranked.rows.size
  }

  (listed, playing) = (ranked.rows.map(each => each.team), rulebook.playing(season))
  prove every id: TeamId { listed.count_of(id) == playing.count_of(id) } by {
    listed_once(season, season.teams.size, id)
  }

  prove is_permutation(listed, playing)
  prove every each in ranked.rows { playing.has(each.team) }
  prove every tie in ranked.ties {
    is_permutation(tie.teams, rulebook.with_points(season, tie.points))
      and tie.teams.size >= 2
      and tie.place == 1 + rulebook.with_more_points(season, tie.points)
  }

  prove every tie in ranked.ties { tie.teams.has(row.team) == (tie.points == row.points) }

  marks = listed.map(team => rulebook.points(season, team))
  prove every i in 1..marks.size { marks[i - 1] >= marks[i] } by {
    if marks[i] > marks[i - 1] {
      rulebook.more_points_is_a_better_place(season, listed[i], listed[i - 1])
    }
  }

  prove every tie in ranked.ties {
    (row.points == tie.points) == (tie.place <= index + 1 < tie.place + tie.teams.size)
      and tie.place + tie.teams.size <= ranked.rows.size + 1
  } by {
    prove marks.count(mark => mark > tie.points) == rulebook.with_more_points(season, tie.points)
    prove marks.count(mark => mark == tie.points) == tie.teams.size
    run_of_equals(marks, tie.points, index)
  }
}

proof fn listed_once(season: League, count: Size, id: TeamId) {
  require count <= season.teams.size
  claim rulebook.playing_among(season, count).count_of(id)
    == if id < count and not season.teams[id].is_withdrawn { 1 } else { 0 }
}

// In a list that never rises, the marks equal to `own` come just after the higher ones.
proof fn run_of_equals(marks: [Int], own: Int, index: Size) {
  require index < marks.size and every i in 1..marks.size { marks[i - 1] >= marks[i] }

  spec higher = marks.count(mark => mark > own)
  spec equal = marks.count(mark => mark == own)
  claim (marks[index] == own) == (higher <= index < higher + equal) and higher + equal <= marks.size

  higher_come_first(marks, own, index)
  higher_come_first(marks, own - 1, index)
  prove marks.count(mark => mark > own - 1) == higher + equal
}

proof fn higher_come_first(marks: [Int], own: Int, index: Size) {
  require index < marks.size and every i in 1..marks.size { marks[i - 1] >= marks[i] }
  claim (marks[index] > own) == (index < marks.count(mark => mark > own))
}

// What follows are the steps by which standings.stet proves its record.

// These are the restarts after a tiebreaker has split a level, for the merits that are done so far.
pub spec fn has_restarted(
  season: League,
  tiebreaker: Tiebreaker,
  level: [TeamId],
  place: Int,
  done: [Int],
  rounds: [Round],
) -> Bool {
  opaque
  are_among(rounds, level) and every team in level {
    own = rulebook.merit(season, tiebreaker, level, team)
    if done.has(own) {
      is_path(
        season,
        rulebook.still_level(season, tiebreaker, level, own),
        place + rulebook.better(season, tiebreaker, level, own),
        team,
        rounds_of(rounds, team),
      )
    } else {
      rounds_of(rounds, team).is_empty()
    }
  }
}

pub proof fn one_more_restart(
  season: League,
  tiebreaker: Tiebreaker,
  level: [TeamId],
  place: Int,
  done: [Int],
  earlier: [Round],
  own: Int,
  added: [Round],
) {
  require has_restarted(season, tiebreaker, level, place, done, earlier) and not done.has(own)
  require settles(
    season,
    rulebook.still_level(season, tiebreaker, level, own),
    place + rulebook.better(season, tiebreaker, level, own),
    added,
  )
  claim has_restarted(season, tiebreaker, level, place, done + [own], earlier + added)

  prove every team in level {
    rulebook.merit(season, tiebreaker, level, team) == own or rounds_of(added, team).is_empty()
  }
}

pub proof fn all_restarted(
  season: League,
  tiebreaker: Tiebreaker,
  level: [TeamId],
  first: Round,
  done: [Int],
  later: [Round],
) {
  require level.size >= 2 and is_permutation(first.teams, level)
  require first.decider == tiebreaker and rulebook.decider(season, level) == tiebreaker
  require has_restarted(season, tiebreaker, level, first.place, done, later)
  require every team in level { done.has(rulebook.merit(season, tiebreaker, level, team)) }
  claim settles(season, level, first.place, [first] + later)
}
