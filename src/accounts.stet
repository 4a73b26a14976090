// What it takes for the record of a tie to be true, by the rulebook. The notes and the tie pages
// are drawn from that record. None of this is built into the program.
import ./league { League, TeamId }
import ./rulebook
import ./rules { Tiebreaker }
import ./standings { Round, Tie }

// The tie has just the teams with its points, and the rounds that each of them went through.
pub spec fn is_true(season: League, tie: Tie) -> Bool {
  opaque
  level = rulebook.with_points(season, tie.points)
  level.size >= 2
    and is_permutation(tie.teams, level)
    and tie.place == 1 + rulebook.with_more_points(season, tie.points)
    and settles(season, level, tie.place, tie.rounds)
}

// These are the rounds for teams that are level from `place` down, with none left out or made up.
pub spec fn settles(season: League, level: [TeamId], place: Int, rounds: [Round]) -> Bool {
  opaque

  claim if result { rounds.is_empty() == (level.size < 2) }

  are_among(rounds, level)
    and every team in level { is_path(season, level, place, team, rounds_of(rounds, team)) }
}

spec fn are_among(rounds: [Round], level: [TeamId]) -> Bool {
  every round in rounds {
    round.teams.size >= 2 and every team in round.teams { level.has(team) }
  }
}

spec fn rounds_of(rounds: [Round], team: TeamId) -> [Round] {
  rounds.filter(round => round.teams.has(team))
}

// A team goes through one round with all that are level with it, and then restarts with those that
// the deciding tiebreaker left level, until it stands alone or nothing separates them.
spec fn is_path(season: League, level: [TeamId], place: Int, team: TeamId, path: [Round]) -> Bool {
  decreases path.size

  if level.size < 2 { return path.is_empty() }
  first = path.first() else return false
  if not is_permutation(first.teams, level)
      or first.place != place
      or first.decider != rulebook.decider(season, level) {
    return false
  }

  tiebreaker = first.decider else return path.size == 1
  own = rulebook.merit(season, tiebreaker, level, team)
  is_path(
    season,
    rulebook.still_level(season, tiebreaker, level, own),
    place + rulebook.better(season, tiebreaker, level, own),
    team,
    path[1..],
  )
}

// What follows are the steps by which standings.stet proves its record.

// These are the restarts after a tiebreaker has split a level, for the merits that are done so far.
pub spec fn has_restarted(
  season: League,
  tiebreaker: Tiebreaker,
  level: [TeamId],
  place: Int,
  done: [Int],
  rounds: [Round],
) -> Bool {
  opaque
  are_among(rounds, level) and every team in level {
    own = rulebook.merit(season, tiebreaker, level, team)
    if done.has(own) {
      is_path(
        season,
        rulebook.still_level(season, tiebreaker, level, own),
        place + rulebook.better(season, tiebreaker, level, own),
        team,
        rounds_of(rounds, team),
      )
    } else {
      rounds_of(rounds, team).is_empty()
    }
  }
}

pub proof fn one_more_restart(
  season: League,
  tiebreaker: Tiebreaker,
  level: [TeamId],
  place: Int,
  done: [Int],
  earlier: [Round],
  own: Int,
  added: [Round],
) {
  require has_restarted(season, tiebreaker, level, place, done, earlier) and not done.has(own)
  require settles(
    season,
    rulebook.still_level(season, tiebreaker, level, own),
    place + rulebook.better(season, tiebreaker, level, own),
    added,
  )
  claim has_restarted(season, tiebreaker, level, place, done + [own], earlier + added)

  prove every team in level {
    rounds_of(earlier + added, team) == rounds_of(earlier, team) + rounds_of(added, team)
  }

  prove every team in level {
    rulebook.merit(season, tiebreaker, level, team) == own or rounds_of(added, team).is_empty()
  }
}

pub proof fn all_restarted(
  season: League,
  tiebreaker: Tiebreaker,
  level: [TeamId],
  first: Round,
  done: [Int],
  later: [Round],
) {
  require level.size >= 2 and is_permutation(first.teams, level)
  require first.decider == tiebreaker and rulebook.decider(season, level) == tiebreaker
  require has_restarted(season, tiebreaker, level, first.place, done, later)
  require every team in level { done.has(rulebook.merit(season, tiebreaker, level, team)) }
  claim settles(season, level, first.place, [first] + later)

  prove every team in level {
    rounds_of([first] + later, team) == [first] + rounds_of(later, team)
  }
}
