// A league as JSON. Games name their teams, so that a person can read the file.
import json { Json }
import ./league { League, Outcome, Team, TeamId }
import ./notes
import ./rules { Meetings, Rules }

// Grids are counted from 1, as on the screen. The defaults are for files that had just one.
data SavedGame is Json { home: Text, away: Text, result: Outcome, grid: GridNumber = 1 }

data SavedLeague {
  name: Text,
  meetings: Meetings = 2,
  rules: Rules,
  teams: List<Team>,
  games: List<SavedGame>,
}

type GridNumber = Int where it >= 1

SavedLeague is Json { is_saved = true }

pub data Invalid { reason: Text }

pub fn encode(season: League) -> Text {
  var games = List<SavedGame>()
  for grid, rows in season.results {
    for home, row in rows {
      for away, cell in row {
        outcome = cell else continue
        games.push(SavedGame {
          home: season.teams[home].name,
          away: season.teams[away].name,
          result: outcome,
          grid: grid + 1,
        })
      }
    }
  }

  file = SavedLeague {
    name: season.name,
    meetings: season.meetings,
    rules: season.rules,
    teams: season.teams,
    games,
  }

  "{json.pretty(json.encode(file))}\n"
}

pub fn decode(contents: [u8]) -> League {
  file = json.decode_saved<SavedLeague>(contents) catch e { fail Invalid { reason: "{e}" } }
  var season = League.new()
  rebuild(edit season, file) catch league.Refusal(refusal) {
    fail Invalid { reason: notes.refusal(season, refusal) }
  }

  season
}

// Enters everything as the secretary would, so a file can hold nothing that she couldn't type.
fn rebuild(edit season: League, file: SavedLeague) {
  var ids = Map<Text, TeamId>()
  season.rename(file.name)
  season.set_meetings(file.meetings)
  season.rules = file.rules
  if file.rules.tiebreakers.any(used => file.rules.tiebreakers.count(other => other == used) > 1) {
    fail Invalid { reason: "A tiebreaker is listed twice." }
  }

  for id, team in file.teams {
    season.add_team(team.name)
    ids[team.name] = id
    for penalty in team.penalties { season.add_penalty(id, penalty.points, penalty.reason) }
  }

  for game in file.games {
    (some(home), some(away)) = (ids.get(game.home), ids.get(game.away))
      else fail Invalid { reason: "{game.home} v {game.away} names a team that isn't listed." }

    if game.grid > season.results.size {
      fail Invalid {
        reason: "{game.home} v {game.away} is in grid {game.grid}, which this league doesn't have.",
      }
    }

    grid = game.grid - 1
    if season.results[grid][home][away] is not none {
      fail Invalid { reason: "{game.home} v {game.away} is listed twice." }
    }

    if season.is_played_opposite(grid, home, away) {
      fail Invalid {
        reason: "{game.home} v {game.away} is listed both ways round in grid {game.grid}, which has one game for each pair.",
      }
    }

    season.record(grid, home, away, game.result)
  }

  // This comes last, since it locks a team's results.
  for id, team in file.teams { season.set_withdrawn(id, team.is_withdrawn) }
}
