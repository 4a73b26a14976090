import random
import extra/term_ui as ui
import extra/tui
import ../desk { Desk, backspace, delete, down, escape, random_event }
import ../plain_pages { squeezed }
import ../samples { league_of, three_teams }

test "penalties are added with a reason, listed and removed" {
  var screen = Desk.new(league_of("A B"))
  expect screen.press("p3\rlate\r").contains("A *")
  expect screen.press("pa1\r\rp").contains("3 points deducted (late)")
  expect screen.state.book.ranked.rows[1].points == -4

  expect screen.press("{down}{delete}").contains("Gave 1 point back to A")
  expect screen.state.book.ranked.rows[1].points == -3
}

test "a penalty has to be a whole number of points" {
  expect Desk.new(league_of("A"))
    .press("p{each("", "-3", "1.5", "x")}\r")
    .contains("Type a whole number")
  expect Desk.new(league_of("A")).press("p0\r\r").contains("at least one point")
}

test "a penalty that was cancelled leaves nothing behind for the next" {
  var screen = Desk.new(three_teams())
  blank = screen.press("p")
  _ = screen.press("2\rlate{escape}")
  expect screen.season() == three_teams() and screen.press("p") == blank

  _ = screen.press("1\r\r")
  lines = screen.export().lines().map(line => squeezed(line))
  expect lines.has("3 Ash * 0 0 0 0 0 0 0 -1") and lines.has("* Ash: 1 point deducted")
}

test "the list of penalties stays open as they're removed, and the result stays" {
  var screen = Desk.new(three_teams())
  _ = screen.press("2-1\rp1\rlate\rpa2\rcards\r")
  expect screen.points_of("Ash") == 0

  _ = screen.press("p{delete}")
  expect ui.highlighted_text(screen.render()).contains("2 points deducted (cards)")
  expect screen.points_of("Ash") == 1

  expect screen.press("{delete}{delete}{backspace}").contains("No penalties are left.")
  expect screen.season() == three_teams(["Ash 2-1 Birch"]) and screen.points_of("Ash") == 3

  _ = screen.press("{escape}uy")
  expect screen.state.penalties().map(penalty => penalty.reason) == ["cards"]
}

test "a penalty can be added to a list that has been emptied" {
  var screen = Desk.new(three_teams())
  _ = screen.press("p1\rlate\rp{delete}a2\rcards\r")
  expect screen.state.penalties().map(penalty => penalty.reason) == ["cards"]
}

test "keys in the list of penalties remove just the selected one, and never reach the grid" (
  seed: u64,
) {
  var rng = random.new(seed), season = league_of("A B", ["A 2-1 B"])

  // There may be more than fit in the list.
  var points = List.filled_by(1 + rng.below(14), index => index + 1), selected = 0
  for taken in points { season.add_penalty(0, taken, "no. {taken}") }
  is_locked = rng.below(8) == 0
  season.set_withdrawn(0, is_locked)

  var screen = Desk.new(season), versions: List<List<Int>> = []
  _ = screen.press("p")
  likely: [tui.Event; 3] = [:key(:delete, :plain), :key(:backspace, :plain), :key(:down, :plain)]
  for _ in 0..30 {
    event = random_event(edit rng, likely)
    match event {
      // These leave the list, as they're meant to.
      :key(:escape | :char('a'), :plain) => continue
      :key(:delete | :backspace, :plain) => if not points.is_empty() and not is_locked {
        versions.push(points)
        _ = points.remove(selected)
      }
      :key(:up, :plain) => selected -= 1
      :key(:down, :plain) => selected += 1
      // A page keeps one of the ten rows in sight.
      :key(:page_down, :plain) => selected += 9
      else => {}
    }

    selected = selected.clamp(0, max(points.size - 1, 0))
    screen.session.send_event(event)
    frame = screen.render()
    expect frame.text().contains("Penalties for A")
    expect screen.state.book.season.results == season.results
    expect screen.state.penalties().map(penalty => Int(penalty.points)) == points
    expect frame.text().contains("No penalties are left.") == points.is_empty()
    if points.get(selected) is some(taken) {
      expect ui.highlighted_text(frame).contains("(no. {taken})")
    }
  }

  // Each removal is its own step of undo.
  for version in reverse versions {
    screen.state.undo()
    expect screen.state.penalties().map(penalty => Int(penalty.points)) == version
  }
}
