// Presses keys at random, in every pane and dialog, and looks for the harm that a stray one could
// do. It goes by the keys, the screen and the scorebook, and knows nothing of how a key is handled.
import random
import extra/term_ui as ui
import extra/tui
import ./desk { Desk, down, escape, question_hint }
import ./league { League }
import ./samples { league_meeting, league_of }
import ./scorebook { Scorebook }

fn typed(char: Char) -> tui.Event { :key(:char(char), :plain) }

// Any key or paste, though mostly the likely ones.
fn stray(edit rng: random.Rng, likely: [tui.Event]) -> tui.Event {
  named: [tui.Key; 10] = [
    :enter,
    :escape,
    :tab,
    :delete,
    :backspace,
    :up,
    :down,
    :left,
    :right,
    :page_down,
  ]
  match rng.below(10) {
    0 => :paste(["y", "n", "u", "2-1"][rng.below(4)])
    1 => :key(:char(['y', 'n', 'u', 'h'][rng.below(4)]), tui.Mods.all[rng.below(tui.Mods.all.size)])
    2 => typed(Char(u8(32 + rng.below(95))))
    3 | 4 => :key(named[rng.below(named.size)], :plain)
    else => likely[rng.below(likely.size)]
  }
}

// What one key did, if it's something that has to be asked about or that goes through the history.
type Step = undid(change: Text) | redid | changed_team(question: Text) | forfeited | other

fn step_between(before: Scorebook, event: tui.Event, after: Scorebook) -> Step {
  var undone = copy before, redone = copy before
  if undone.undo() is some(change) and undone == after { return :undid(change) }

  // Making an undone change again can look just like redoing it, so this goes by the key too.
  if event == typed('U') and redone.redo() is not none and redone == after { return :redid }

  for id, team in before.season.teams {
    if after.season.teams.size < before.season.teams.size {
      if after.season.find_team(team.name) is none { return :changed_team("Remove {team.name}?") }
    } else if after.season.teams[id].is_withdrawn != team.is_withdrawn {
      return :changed_team(
        "{if team.is_withdrawn { "Reinstate" } else { "Withdraw" }} {team.name}?"
      )
    }
  }

  if new_forfeits(before.season, after.season).is_empty() { :other } else { :forfeited }
}

// The team that forfeited, for each empty cell that now holds one team's forfeit.
fn new_forfeits(before: League, after: League) -> List<Text> {
  var names = List<Text>()
  for grid, rows in before.results.first_items(after.results.size) {
    for home, row in rows {
      for away, was in row {
        match (was, after.results[grid][home][away]) {
          (none, some(:home_forfeit)) => names.push(before.teams[home].name)
          (none, some(:away_forfeit)) => names.push(before.teams[away].name)
          else => {}
        }
      }
    }
  }

  names
}

// The question named the team and the number of its forfeits, and no other cell has changed.
fn check_forfeits(before: League, asked: Str, after: League) {
  names = new_forfeits(before, after)
  expect names.all(name => asked.contains("Forfeit {name}'s {names.size} remaining game"))

  (was, now) = (before.results.join([]).join([]), after.results.join([]).join([]))
  expect List.filled_by(was.size, at => was[at] != now[at]).count(differs => differs) == names.size
}

test "only y, to a question that says so, changes a team, forfeits its games or begins to undo" {
  var likely = "wxFuuuuUyyyyr".chars.map(char => typed(char))
  likely.push(:key(:escape, :plain))

  var agreed = 0, repeated = 0, forfeited = 0
  for seed in 0..40 {
    var rng = random.new(u64(seed)), screen = Desk.new(league_of("A B C D", ["B 1-0 C"]))

    // This gives undo something to go back through.
    var shown = screen.press("aE\rF\rG\rH\rI\r\r"), previous: Step = :other
    for _ in 0..80 {
      // A score takes every letter, so most runs would never get out of one.
      gives_up = screen.state.score is not none and rng.below(2) == 0
      event: tui.Event = if gives_up { :key(:escape, :plain) } else { stray(edit rng, likely) }
      (before, asked) = (screen.state.book, shown)
      screen.session.send_event(event)
      shown = screen.press("")
      if screen.session.has_quit() { break }

      step = step_between(before, event, screen.state.book)
      match step {
        :undid(_) if event == typed('u') and previous is :undid(_) | :redid => repeated += 1
        :undid(change) => expect event == typed('y') and asked.contains("Undo \"{change}\"?")
        :changed_team(question) => expect event == typed('y') and asked.contains(question)
        :forfeited if not asked.contains("Who forfeited?") => {
          expect event == typed('y')
          check_forfeits(before.season, asked, screen.state.book.season)
          forfeited += 1
        }
        :redid | :forfeited | :other => {}
      }

      if asked.contains(question_hint) {
        if event == typed('y') {
          expect step is :undid(_) | :changed_team(_) | :forfeited and screen.state.dialog is none
          agreed += 1
        } else if event == typed('n') or event == :key(:escape, :plain) {
          expect screen.state.book == before and screen.state.dialog is none
        } else {
          expect screen.state.book == before and shown == asked
        }
      }

      previous = step
    }
  }

  expect agreed > 100 and repeated > 10 and forfeited > 10
}

test "keys in the list of penalties remove just the selected one, and never reach the grid" (
  seed: u64,
) {
  var rng = random.new(seed), season = league_of("A B", ["A 2-1 B"])

  // There may be more than fit in the list.
  var points = List.filled_by(1 + rng.below(14), index => index + 1), selected = 0
  for taken in points { season.add_penalty(0, taken, "no. {taken}") }
  is_locked = rng.below(8) == 0
  season.set_withdrawn(0, is_locked)

  var screen = Desk.new(season), versions: List<List<Int>> = []
  _ = screen.press("p")
  likely: [tui.Event; 3] = [:key(:delete, :plain), :key(:backspace, :plain), :key(:down, :plain)]
  for _ in 0..30 {
    event = stray(edit rng, likely)
    match event {
      // These leave the list, as they're meant to.
      :key(:escape | :char('a'), :plain) => continue
      :key(:delete | :backspace, :plain) => if not points.is_empty() and not is_locked {
        versions.push(points)
        _ = points.remove(selected)
      }
      :key(:up, :plain) => selected -= 1
      :key(:down, :plain) => selected += 1
      // A page keeps one of the ten rows in sight.
      :key(:page_down, :plain) => selected += 9
      else => {}
    }

    selected = selected.clamp(0, max(points.size - 1, 0))
    screen.session.send_event(event)
    frame = screen.render()
    expect frame.text().contains("Penalties for A")
    expect screen.state.book.season.results == season.results
    expect screen.state.penalties().map(penalty => Int(penalty.points)) == points
    expect frame.text().contains("No penalties are left.") == points.is_empty()
    if points.get(selected) is some(taken) {
      expect ui.highlighted_text(frame).contains("(no. {taken})")
    }
  }

  // Each removal is its own step of undo.
  for version in reverse versions {
    screen.state.undo()
    expect screen.state.penalties().map(penalty => Int(penalty.points)) == version
  }
}

fn check_score(screen: Desk, ending: Str) {
  var trial = copy screen
  shown = trial.press("7-5{ending}")
  (was, now) = (screen.state, trial.state)
  if now.book == was.book {
    expect now.notice is some(notice) and notice.is_problem and shown.contains(notice.text[..20])
    expect ui.highlighted_text(trial.render()).contains("7-5")
  } else {
    var expected = copy was.book.season.value
    expected.record(was.grid, was.team, was.opponent, :score(7, 5))
    expect was.pane is :grid and now.book.season.value == expected
  }
}

test "whatever keys came before, a score is recorded in the cursor's cell or refused in sight" {
  set_time_limit(120s)
  var likely = "ttrwxxFyyg".chars.map(char => typed(char))
  likely.extend([:key(:escape, :plain), :key(:escape, :plain), :key(:tab, :plain)])

  seed = each(0..40)
  var rng = random.new(u64(seed)), screen = Desk.new(league_meeting(1 + seed % 6, "A B C"))
  for _ in 0..60 {
    screen.session.send_event(stray(edit rng, likely))
    _ = screen.render()
    if screen.session.has_quit() { break }
    if screen.state.score is not none { _ = screen.press(escape) }
    if screen.state.dialog is not none or screen.state.pane is :rules { continue }

    for ending in ["\r", down] { check_score(screen, ending) }
  }
}
