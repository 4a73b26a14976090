// Puts the teams in order, and keeps a record of how each tie was settled.
import unicode
import ./league { League, TeamId }
import ./rulebook
import ./rules { Tiebreaker }
import ./tie_rulebook
import ./totals

// Teams that share a place have the same `place`, and the places after it are skipped.
pub data Row { team: TeamId, place: Int, points: Int }

// One run through the tiebreakers, among teams that are level from `place` down. `decider` is the
// first tiebreaker that tells any of them apart. If there's none, they share that place.
pub data Round { teams: List<TeamId>, place: Int, decider: Tiebreaker? }

// Two or more teams with the same points. The first round is among all of them, and each later one
// is a restart among some that were still level.
pub data Tie { teams: List<TeamId>, place: Int, points: Int, rounds: List<Round> }

pub data Standings { rows: List<Row>, ties: List<Tie> }

// The teams of a group that have the same merit, and how many in the group have more.
data Level { teams: List<TeamId>, merit: Int, ahead: Size }

pub fn of(season: League) -> Standings {
  // Each team that hasn't withdrawn is listed once, and no other is.
  claim every id: TeamId {
    listings(result.rows, id)
      == if id < season.teams.size and not season.teams[id].is_withdrawn { 1 } else { 0 }
  }

  claim every row in result.rows {
    row.points == rulebook.points(season, row.team)
      and row.place == rulebook.place(season, row.team)
  }

  claim is_in_order(result.rows)

  // Teams with the same points have one tie, whose rounds are those that the rulebook goes through.
  claim every tie in result.ties { tie_rulebook.is_true(season, tie) }
  claim every team in rulebook.playing(season) {
    if rulebook.with_points(season, rulebook.points(season, team)).size >= 2 {
      result.ties.any(tie => tie.points == rulebook.points(season, team))
    }
  }

  claim every later in 0..result.ties.size, earlier in 0..later {
    result.ties[earlier].points > result.ties[later].points
  }

  teams = season.active_teams()
  points = points_of(season, teams)
  var rows = List<Row>(), ties = List<Tie>()
  all_levels = levels(teams, points)
  for index, level in all_levels {
    invariant every id: TeamId { listings(rows, id) == members(all_levels[..index], id) }

    // Each level of points adds its own rows and its own tie, and those are right when they're
    // added.
    invariant every row in rows {
      row.points == rulebook.points(season, row.team)
        and row.place == rulebook.place(season, row.team)
    }

    // No later level changes a tie.
    invariant every tie in ties { tie_rulebook.is_true(season, tie) }
    invariant every done in all_levels[..index] {
      if done.teams.size >= 2 { ties.any(tie => tie.points == done.merit) }
    }

    invariant every tie in ties, later in index..all_levels.size {
      tie.points > all_levels[later].merit
    }

    invariant every row in rows {
      every later in index..all_levels.size { row.place <= all_levels[later].ahead }
    }

    var rounds = List<Round>()
    place = 1 + level.ahead
    rows.append(settle(season, level.teams, place, level.merit, edit rounds))
    prove level.teams == rulebook.with_points(season, level.merit)
    prove level.ahead == rulebook.with_more_points(season, level.merit)
    if not rounds.is_empty() {
      ties.push(Tie { teams: by_name(season, level.teams), place, points: level.merit, rounds })
    }
  }

  Standings { rows, ties }
}

// Returns the rows for a group of teams that are level so far, whose places start at `place`.
fn settle(
  season: League,
  group: [TeamId],
  place: Int,
  points: Int,
  edit rounds: List<Round>,
) -> List<Row> {
  claim every id: TeamId { listings(result, id) == group.count(team => team == id) }
  claim every row in result {
    group.has(row.team)
      and row.points == points
      and row.place == place + rulebook.above(season, group, row.team)
  }

  claim every row in result { place <= row.place < place + group.size }
  claim is_in_order(result)

  // It adds this group's rounds to those that were there.
  spec start = old rounds.size
  claim (old rounds).is_prefix_of(rounds)
    and tie_rulebook.settles(season, group, place, rounds[start..])

  if group.size < 2 { return sharing(season, group, place, points) }

  decider = first_to_separate(season, group)
  rounds.push(Round { teams: by_name(season, group), place, decider })
  tiebreaker = decider else return sharing(season, group, place, points)

  var rows = List<Row>()
  merit_of = merits(season, tiebreaker, group)
  all_levels = levels(group, merit_of)
  for index, level in all_levels {
    invariant every id: TeamId { listings(rows, id) == members(all_levels[..index], id) }

    invariant every row in rows {
      every later in index..all_levels.size { row.place < place + all_levels[later].ahead }
    }

    invariant tie_rulebook.has_restarted(
      season,
      tiebreaker,
      group,
      place,
      all_levels[..index].map(done => done.merit),
      rounds[start + 1..],
    )

    proof count_same(
      group,
      team => merit_of[team] > level.merit,
      team => rulebook.merit(season, tiebreaker, group, team) > level.merit,
    )
    spec earlier = rounds
    rows.append(settle(season, level.teams, place + level.ahead, points, edit rounds))
    proof tie_rulebook.one_more_restart(
      season,
      tiebreaker,
      group,
      place,
      all_levels[..index].map(done => done.merit),
      earlier[start + 1..],
      level.merit,
      rounds[earlier.size..],
    )
  }

  proof tie_rulebook.all_restarted(
    season,
    tiebreaker,
    group,
    rounds[start],
    all_levels.map(done => done.merit),
    rounds[start + 1..],
  )
  rows
}

// The rows for teams that share a place, or for one that has it alone.
fn sharing(season: League, group: [TeamId], place: Int, points: Int) -> List<Row> {
  claim every id: TeamId { listings(result, id) == group.count(team => team == id) }
  claim every row in result {
    group.has(row.team) and row.place == place and row.points == points
  }

  by_name(season, group).map(team => Row { team, place, points })
}

fn by_name(season: League, group: [TeamId]) -> List<TeamId> {
  claim is_permutation(result, group)

  group.sorted_by(team => alphabetical_key(season.teams[team].name))
}

// Case doesn't count, and accents count only between names that are otherwise the same.
fn alphabetical_key(name: Str) -> (Text, Text) {
  key = unicode.name_key(name)
  var letters = ""
  for char in unicode.nfd(key).chars {
    if unicode.category(char) is not :nonspacing_mark { letters.push_char(char) }
  }

  (letters, key)
}

fn first_to_separate(season: League, group: [TeamId]) -> Tiebreaker? {
  claim result == rulebook.decider(season, group)

  for index, tiebreaker in season.rules.tiebreakers {
    invariant every earlier in season.rules.tiebreakers[..index] {
      not rulebook.separates(season, earlier, group)
    }

    merit_of = merits(season, tiebreaker, group)
    if group.any(team => merit_of[team] != merit_of[group[0]]) { return tiebreaker }
  }

  none
}

fn points_of(season: League, teams: [TeamId]) -> Map<TeamId, Int> {
  claim every team in teams { result.get(team) == rulebook.points(season, team) }

  Map.of(teams, team => (team, totals.points(season, team)))
}

fn merits(season: League, tiebreaker: Tiebreaker, group: [TeamId]) -> Map<TeamId, Int> {
  claim every team in group {
    result.get(team) == rulebook.merit(season, tiebreaker, group, team)
  }

  Map.of(group, team => (team, tiebreaker.merit(figure(season, tiebreaker, group, team))))
}

// The number that a tiebreaker compares for one team of a group.
pub fn figure(season: League, tiebreaker: Tiebreaker, group: [TeamId], team: TeamId) -> Int {
  claim rulebook.merit(season, tiebreaker, group, team)
    == if tiebreaker.prefers_fewer { -result } else { result }

  opponents = if tiebreaker.is_head_to_head { copy group } else { season.active_teams() }
  totals.total(season, tiebreaker.stat, team, opponents)
}

// Splits a group by merit, with the best first.
fn levels(group: [TeamId], merit_of: Map<TeamId, Int>) -> List<Level> {
  require group.all(team => merit_of.has(team))
  claim every level in result {
    level.teams == group.filter(team => merit_of[team] == level.merit)
      and level.ahead == group.count(team => merit_of[team] > level.merit)
      and level.ahead + level.teams.size <= group.size
  }

  claim every id: TeamId { members(result, id) == group.count(team => team == id) }
  claim are_stacked(result)
  claim every later in 0..result.size, earlier in 0..later {
    result[earlier].merit > result[later].merit
  }

  claim every team in group { result.any(level => level.merit == merit_of[team]) }

  var found = List<Level>(), rest = copy group
  while rest.map(team => merit_of[team]).max() is some(merit) {
    invariant every team in rest { group.has(team) }
    invariant every team in group, other in rest {
      rest.has(team) or merit_of[team] > merit_of[other]
    }

    invariant every id: TeamId {
      members(found, id) == if rest.has(id) { 0 } else { group.count(team => team == id) }
    }

    invariant every level in found, team in rest { merit_of[team] < level.merit }
    invariant every level in found {
      level.teams == group.filter(team => merit_of[team] == level.merit)
        and level.ahead == group.count(team => merit_of[team] > level.merit)
        and level.ahead + level.teams.size <= group.size
    }

    invariant are_stacked(found)

    prove every team in group { rest.has(team) == (merit_of[team] <= merit) }
    prove every level in found { level.merit > merit }
    prove every level in found {
      level.ahead + level.teams.size <= group.count(team => merit_of[team] > merit)
    } by {
      rulebook.outranking(group.map(team => merit_of[team]), level.merit, merit)
    }

    found.push(level_at(group, merit_of, merit))
    rest.retain(team => merit_of[team] < merit)
  }

  found
}

fn level_at(group: [TeamId], merit_of: Map<TeamId, Int>, merit: Int) -> Level {
  require group.all(team => merit_of.has(team))
  claim result.ahead + result.teams.size <= group.size

  proof rulebook.outranking(group.map(team => merit_of[team]), merit, merit - 1)
  teams = group.filter(team => merit_of[team] == merit)
  Level { teams, merit, ahead: group.count(team => merit_of[team] > merit) }
}

// No two levels' places overlap.
spec fn are_stacked(split: [Level]) -> Bool {
  every later in 0..split.size, earlier in 0..later {
    split[earlier].ahead + split[earlier].teams.size <= split[later].ahead
  }
}

spec fn listings(rows: [Row], id: TeamId) -> Int { rows.count(row => row.team == id) }

spec fn members(split: [Level], id: TeamId) -> Int {
  split.sum(level => level.teams.count(team => team == id))
}

spec fn is_in_order(rows: [Row]) -> Bool {
  every i in 1..rows.size { rows[i - 1].place <= rows[i].place }
}

// How far down the table the last of its teams is, counting from 1.
pub fn Tie.last_position(self) -> Int { @place + @teams.size - 1 }

pub fn Standings.tie_of(self, team: TeamId) -> read Tie? {
  @ties.first_where(tie => tie.teams.has(team))
}

pub fn Standings.is_shared(self, place: Int) -> Bool { @rows.count(row => row.place == place) > 1 }
