// Presses keys at random, in every pane and dialog, and looks for the harm that a stray one could
// do. It goes by the keys, the screen and the scorebook, and knows nothing of how a key is handled.
import random
import extra/term_ui as ui
import extra/tui
import ./desk { Desk, char_key, down, escape, question_hint, random_event }
import ./league { League }
import ./rules { Meetings }
import ./samples { id, league_meeting, league_of, random_league }
import ./scorebook { Scorebook }

// What one key did, if it's something that has to be asked about or that goes through the history.
type Step = undid(change: Text) | redid | changed_team(question: Text) | forfeited | other

fn step_between(before: Scorebook, event: tui.Event, after: Scorebook) -> Step {
  var undone = copy before, redone = copy before
  if undone.undo() is some(change) and undone == after { return :undid(change) }

  // Making an undone change again can look just like redoing it, so this goes by the key too.
  if event == char_key('U') and redone.redo() is not none and redone == after { return :redid }

  for id, team in before.season.teams {
    if after.season.teams.size < before.season.teams.size {
      if after.season.find_team(team.name) is none { return :changed_team("Remove {team.name}?") }
    } else if after.season.teams[id].is_withdrawn != team.is_withdrawn {
      return :changed_team(
        "{if team.is_withdrawn { "Reinstate" } else { "Withdraw" }} {team.name}?"
      )
    }
  }

  if new_forfeits(before.season, after.season).is_empty() { :other } else { :forfeited }
}

// The team that forfeited, for each empty cell that now holds one team's forfeit.
fn new_forfeits(before: League, after: League) -> List<Text> {
  var names = List<Text>()
  for grid, rows in before.results.first_items(after.results.size) {
    for home, row in rows {
      for away, was in row {
        match (was, after.results[grid][home][away]) {
          (none, some(:home_forfeit)) => names.push(before.teams[home].name)
          (none, some(:away_forfeit)) => names.push(before.teams[away].name)
          else => {}
        }
      }
    }
  }

  names
}

// The question named the team and the number of its forfeits, and no other cell has changed.
fn check_forfeits(before: League, asked: Str, after: League) {
  names = new_forfeits(before, after)
  expect names.all(name => asked.contains("Forfeit {name}'s {names.size} remaining game"))

  (was, now) = (before.results.join([]).join([]), after.results.join([]).join([]))
  expect List.filled_by(was.size, at => was[at] != now[at]).count(differs => differs) == names.size
}

test "only y, to a question that says so, changes a team, forfeits its games or begins to undo" {
  var likely = "wxFuuuuUyyyyr".chars.map(char => char_key(char))
  likely.push(:key(:escape, :plain))

  var agreed = 0, repeated = 0, forfeited = 0
  for seed in 0..40 {
    var rng = random.new(u64(seed)), screen = Desk.new(league_of("A B C D", ["B 1-0 C"]))

    // This gives undo something to go back through.
    var shown = screen.press("aE\rF\rG\rH\rI\r\r"), previous: Step = :other
    for _ in 0..80 {
      // A score takes every letter, so most runs would never get out of one.
      gives_up = screen.state.draft is not none and rng.below(2) == 0
      event: tui.Event = if gives_up {
        :key(:escape, :plain)
      } else {
        random_event(edit rng, likely)
      }

      (before, asked) = (screen.state.book, shown)
      screen.session.send_event(event)
      shown = screen.press("")
      if screen.session.has_quit() { break }

      step = step_between(before, event, screen.state.book)
      match step {
        :undid(_) if event == char_key('u') and previous is :undid(_) | :redid => repeated += 1
        :undid(change) => expect event == char_key('y') and asked.contains("Undo \"{change}\"?")
        :changed_team(question) => expect event == char_key('y') and asked.contains(question)
        :forfeited if not asked.contains("Who forfeited?") => {
          expect event == char_key('y')
          check_forfeits(before.season, asked, screen.state.book.season)
          forfeited += 1
        }
        :redid | :forfeited | :other => {}
      }

      if asked.contains(question_hint) {
        if event == char_key('y') {
          expect step is :undid(_) | :changed_team(_) | :forfeited and screen.state.dialog is none
          agreed += 1
        } else if event == char_key('n') or event == :key(:escape, :plain) {
          expect screen.state.book == before and screen.state.dialog is none
        } else {
          expect screen.state.book == before and shown == asked
        }
      }

      previous = step
    }
  }

  expect agreed > 100 and repeated > 10 and forfeited > 10
}

fn check_score(screen: Desk, ending: Str) {
  var trial = copy screen
  shown = trial.press("7-5{ending}")
  (was, now) = (screen.state, trial.state)
  if now.book == was.book {
    expect now.notice is some(notice) and notice.is_problem and shown.contains(notice.text[..20])
    expect ui.highlighted_text(trial.render()).contains("7-5")
  } else {
    var expected = copy was.book.season.value
    expected.record(was.grid, was.team, was.opponent, :score(7, 5))
    expect was.pane is :grid and was.tie_page is none and now.book.season.value == expected
  }
}

test "whatever keys came before, a score is recorded in the cursor's cell or refused in sight" {
  set_time_limit(120s)
  var likely = "ttrwxxFyyg".chars.map(char => char_key(char))
  likely.extend([:key(:escape, :plain), :key(:escape, :plain), :key(:tab, :plain)])

  seed = each(0..40)
  var rng = random.new(u64(seed)), screen = Desk.new(league_meeting(1 + seed % 6, "A B C"))
  for _ in 0..60 {
    screen.session.send_event(random_event(edit rng, likely))
    _ = screen.render()
    if screen.session.has_quit() { break }
    if screen.state.draft is not none { _ = screen.press(escape) }
    if screen.state.dialog is not none or screen.state.pane is :rules { continue }

    for ending in ["\r", down] { check_score(screen, ending) }
  }
}

test "no keys, on a screen of any size, move the cursor off the grid" (
  seed: u64,
  meetings: Meetings,
  columns: u8,
  rows: u8,
  choices: List<u8>,
) {
  var screen = Desk.new(random_league(seed, meetings), (Int(columns) / 2, Int(rows) / 6))
  _ = screen.render()
  for choice in choices.first_items(60) {
    var events = screen.session.active_events()

    // A number takes any character, so none is listed as a shortcut.
    for char in "0123456789- :x½".chars { events.push(:key(:char(char), :plain)) }

    screen.session.send_event(events[choice % events.size])
    _ = screen.render()
    expect max(screen.state.team, screen.state.opponent)
      < max(screen.state.book.season.teams.size, 1)
    expect screen.state.grid < screen.state.book.season.results.size
  }
}
