// A league as JSON. Games name their teams, so that a person can read the file.
import json { Json }
import ./league { League, Outcome, Team, TeamId }
import ./notes
import ./rules { Rules }

data SavedGame is Json { home: Text, away: Text, result: Outcome }
data SavedLeague { name: Text, rules: Rules, teams: List<Team>, games: List<SavedGame> }

SavedLeague is Json { is_saved = true }

pub data Invalid { reason: Text }

pub fn encode(season: League) -> Text {
  var games = List<SavedGame>()
  for home, row in season.results[0] {
    for away, cell in row {
      outcome = cell else continue
      games.push(SavedGame {
        home: season.teams[home].name,
        away: season.teams[away].name,
        result: outcome,
      })
    }
  }

  file = SavedLeague { name: season.name, rules: season.rules, teams: season.teams, games }
  "{json.pretty(json.encode(file))}\n"
}

pub fn decode(contents: [u8]) -> League {
  file = json.decode_saved<SavedLeague>(contents) catch e { fail Invalid { reason: "{e}" } }
  var season = League.new()
  rebuild(edit season, file) catch league.Refusal(refusal) {
    fail Invalid { reason: notes.refusal(season, refusal) }
  }

  season
}

// Enters everything as the secretary would, so a file can hold nothing that she couldn't type.
fn rebuild(edit season: League, file: SavedLeague) {
  var ids = Map<Text, TeamId>()
  season.rename(file.name)
  season.rules = file.rules
  if file.rules.tiebreakers.any(used => file.rules.tiebreakers.count(other => other == used) > 1) {
    fail Invalid { reason: "A tiebreaker is listed twice." }
  }

  for id, team in file.teams {
    season.add_team(team.name)
    ids[team.name] = id
    for penalty in team.penalties { season.add_penalty(id, penalty.points, penalty.reason) }
  }

  for game in file.games {
    (some(home), some(away)) = (ids.get(game.home), ids.get(game.away))
      else fail Invalid { reason: "{game.home} v {game.away} names a team that isn't listed." }

    if season.results[0][home][away] is not none {
      fail Invalid { reason: "{game.home} v {game.away} is listed twice." }
    }

    season.record(0, home, away, game.result)
  }

  // This comes last, since it locks a team's results.
  for id, team in file.teams { season.set_withdrawn(id, team.is_withdrawn) }
}
