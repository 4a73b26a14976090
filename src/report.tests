import ./plain_pages { squeezed }
import ./rules { Meetings }
import ./samples {
  id, league_meeting, random_league, random_named_league, some_meetings, three_way_tie,
}

test "the export has a note under the tie, and footnotes for all else that moved the table" {
  var season = three_way_tie()
  season.rename("Sunday League")
  season.add_team("Elm")
  season.record(0, id(season, "Elm"), id(season, "Ash"), :score(9, 0))
  season.set_withdrawn(id(season, "Elm"), true)
  season.add_team("Fir")
  season.record(0, id(season, "Dale"), id(season, "Fir"), :away_forfeit)
  season.add_penalty(id(season, "Dale"), 2, "ineligible player")
  expect text(season) == """
    Sunday League
    4 of 20 games played

    Pos  Team    P  W  D  L  F  A  GD  Pts
    1    Ash     2  1  0  1  6  4  +2    3
    2    Birch   2  1  0  1  2  3  -1    3
    3    Cedar   2  1  0  1  4  5  -1    3
           Ash, Birch and Cedar are level on 3 points. They are equal on
           head-to-head points (3 each). Separated by head-to-head goal
           difference: Ash +2, Birch -1, Cedar -1.
           Birch and Cedar are still level, so the tiebreakers restart with just
           these teams. Separated by head-to-head points: Birch 3, Cedar 0.
    4    Dale *  1  1  0  0  3  0  +3    1
    5    Fir     1  0  0  1  0  3  -3    0

    * Dale: 2 points deducted (ineligible player)
    Elm withdrew, and its results don't count.
    Fir forfeited 1 game.
    Points: 3 for a win and 1 for a draw. A forfeit is scored 3-0.
    Tiebreakers, in order: head-to-head points, head-to-head goal difference,
    head-to-head goals scored, overall goal difference, overall goals scored.

    """
}

// This reads only the page, as a player would.
test "under each run of teams with equal points is a note that names them all" (seed: u64) {
  page = text(random_league(seed, Meetings(each(1..=6))))
  lines = page.lines()[4..].split_where(line => line.is_empty())[0]

  var level = List<List<Str>>(), note = ""
  for index, line in lines {
    if line.starts_with(" ") {
      note.add(" {line.trim()}")
    } else {
      expect note.is_empty()
      level.push(line.words().list())
    }

    if lines.get(index + 1) is some(next) {
      if next.starts_with(" ") or next.words().list().last() == level[0].last() { continue }
    }

    expect note.is_empty() == (level.size == 1)
    expect level.size == 1 or level.all(words => note.contains(words[1]))
    expect note.contains("Separated by") == level.any(words => words[0] != level[0][0])
    expect note.contains("share") == level.any(words => words[0].ends_with("="))
    (level, note) = ([], "")
  }
}

test "every row and every note in the export is the plain model's, word for word" {
  var all_notes = ""
  for seed in 0..1500 {
    for meetings in some_meetings(seed) {
      season = random_named_league(u64(seed), meetings)
      var expected = List<Text>()
      for level in plain_pages.levels(season) {
        for line in level { expected.push(plain_pages.row(season, line)) }
        for round in plain_pages.rounds(season, level) {
          expected.push(round.note)
          all_notes.add(round.note)
        }
      }

      page = text(season)
      lines = page.lines()[4..].split_where(line => line.is_empty())[0]
      expect squeezed(lines.join(" ")) == expected.join(" ")
    }
  }

  // These leagues would show little if some kind of note never came up.
  expect all_notes.count("restart") > 100 and all_notes.count("Nothing separates") > 100
  for tiebreaker in rules.Tiebreaker.all {
    expect all_notes.contains("Separated by {tiebreaker.title}:")
      and all_notes.contains("{tiebreaker.title} (")
  }
}

test "the export counts the games to play, and says how often teams meet unless it's twice" {
  (meetings, games, ending) = each(
    (1, 3, "Each pair of teams meets once.\n"),
    (2, 6, ""),
    (3, 9, "Each pair of teams meets 3 times.\n"),
    (6, 18, "Each pair of teams meets 6 times.\n"),
  )
  page = text(league_meeting(Meetings(meetings), "A B C", [["B 2-1 A"]]))
  expect page.lines()[1] == "1 of {games} games played"
  expect page.ends_with("overall goals scored.\n{ending}")
}

// This enters each game whichever way round it's taken, and knows nothing of what a grid holds.
test "a finished league has every pair meet just that often, and counts each game once" {
  (meetings, size) = (each(1..=6), each(2..=5))
  var season = league_meeting(Meetings(meetings), "ABCDE"[..size].chars.map(c => "{c}").join(" "))
  var entered = 0
  for grid in 0..season.results.size {
    for home in 0..size {
      for away in 0..size {
        season.record(grid, home, away, :score(1, 1)) catch _ { continue }
        entered += 1
      }
    }
  }

  lines = text(season).lines()
  expect lines[1] == "{entered} of {entered} games played"
  games = meetings * (size - 1)
  for line in lines[4..4 + size] {
    expect squeezed(line).ends_with(" {games} 0 {games} 0 {games} {games} 0 {games}")
  }
}
