// Puts the teams in order, and keeps a record of how each tie was settled.
import unicode
import ./league { League, TeamId }
import ./rules { Tiebreaker }
import ./totals

// Teams that share a place have the same `place`, and the places after it are skipped.
pub data Row { team: TeamId, place: Int, points: Int }

// One run through the tiebreakers, among teams that are level from `place` down. `decider` is the
// first tiebreaker that tells any of them apart. If there's none, they share that place.
pub data Round { teams: List<TeamId>, place: Int, decider: Tiebreaker? }

// Two or more teams with the same points. The first round is among all of them, and each later one
// is a restart among some that were still level.
pub data Tie { teams: List<TeamId>, place: Int, points: Int, rounds: List<Round> }

pub data Standings { rows: List<Row>, ties: List<Tie> }

// The teams of a group that have the same merit, and how many in the group have more.
data Level { teams: List<TeamId>, merit: Int, ahead: Size }

pub fn of(season: League) -> Standings {
  // Every later step keeps this order among equals, so teams that share a place are listed by name.
  teams = season.active_teams().sorted_by(team => unicode.name_key(season.teams[team].name))

  var rows = List<Row>(), ties = List<Tie>()
  for level in levels(teams, teams.map(team => totals.points(season, team))) {
    var rounds = List<Round>()
    place = 1 + level.ahead
    rows.append(settle(season, level.teams, place, level.merit, edit rounds))
    if not rounds.is_empty() {
      ties.push(Tie { teams: level.teams, place, points: level.merit, rounds })
    }
  }

  Standings { rows, ties }
}

// Returns the rows for a group of teams that are level so far, whose places start at `place`.
fn settle(
  season: League,
  group: [TeamId],
  place: Int,
  points: Int,
  edit rounds: List<Round>,
) -> List<Row> {
  if group.size < 2 { return group.map(team => Row { team, place, points }) }

  decider = first_to_separate(season, group)
  rounds.push(Round { teams: copy group, place, decider })
  tiebreaker = decider else return group.map(team => Row { team, place, points })

  var rows = List<Row>()
  for level in levels(group, merits(season, tiebreaker, group)) {
    rows.append(settle(season, level.teams, place + level.ahead, points, edit rounds))
  }

  rows
}

fn first_to_separate(season: League, group: [TeamId]) -> Tiebreaker? {
  for tiebreaker in season.rules.tiebreakers {
    group_merits = merits(season, tiebreaker, group)
    if group_merits.any(merit => merit != group_merits[0]) { return tiebreaker }
  }

  none
}

fn merits(season: League, tiebreaker: Tiebreaker, group: [TeamId]) -> List<Int> {
  group.map(team => tiebreaker.merit(figure(season, tiebreaker, group, team)))
}

// The number that a tiebreaker compares for one team of a group.
pub fn figure(season: League, tiebreaker: Tiebreaker, group: [TeamId], team: TeamId) -> Int {
  opponents = if tiebreaker.is_head_to_head { copy group } else { season.active_teams() }
  totals.total(season, tiebreaker.stat, team, opponents)
}

// Splits a group by merit, with the best first. `group_merits[i]` is the merit of `group[i]`.
fn levels(group: [TeamId], group_merits: [Int]) -> List<Level> {
  var distinct = group_merits.sorted()
  distinct.dedup()
  distinct.reversed().map(merit => {
    var teams = List<TeamId>()
    for index, team in group {
      if group_merits[index] == merit { teams.push(team) }
    }

    Level { teams, merit, ahead: group_merits.count(other => other > merit) }
  })
}

// How far down the table the last of its teams is, counting from 1.
pub fn Tie.last_position(self) -> Int { @place + @teams.size - 1 }

pub fn Standings.tie_of(self, team: TeamId) -> read Tie? {
  @ties.first_where(tie => tie.teams.has(team))
}

pub fn Standings.is_shared(self, place: Int) -> Bool { @rows.count(row => row.place == place) > 1 }
