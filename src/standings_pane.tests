import ./desk { Desk, down, end_key, escape, home_key, page_down, page_up }
import ./plain_pages { squeezed }
import ./rules { Meetings }
import ./samples { league_of, random_named_league, three_way_tie }

// The right-hand pane's lines that aren't blank, without its borders.
fn shown(screen: Str) -> List<Text> {
  title = screen.lines()[1]
  start = title.cut_text("Standings").0.char_count() - 1
  lines = screen.lines()[2..].filter(line => line.starts_with("│"))
  cells: List<Text> = lines.map(line => {
    var text = ""
    chars = line.char_list()
    for char in chars[start..chars.size - 1] { text.push_char(char) }
    text.trim_end()
  })

  cells.filter(line => not line.is_empty())
}

test "the standings change as soon as a score is entered" {
  var screen = Desk.new(league_of("A B C"))
  expect shown(screen.press("")) == [
    "  #   Team  P  GD  Pts",
    "╭ 1=  A     0   0    0",
    "│ 1=  B     0   0    0",
    "╰ 1=  C     0   0    0",
  ]
  expect shown(screen.press("0-2\r")) == [
    "  #  Team  P  GD  Pts",
    "  1  B     1  +2    3",
    "╭ 2  C     0   0    0",
    "╰ 3  A     1  -2    0",
  ]
}

test "with the focus it has every column, and the arrows follow the table's order" {
  var screen = Desk.new(three_way_tie())
  expect shown(screen.press("\t"))[0] == "  #  Team   P  W  D  L  F  A  GD  Pts"
  expect ui.highlighted_text(screen.render()).contains("Cedar")
  expect screen.press(down).contains("Dale is 4th, with 0 points.")
}

test "a page is ten teams, and Home and End go to the top and the bottom" {
  var screen = Desk.new(league_of("A B C D E F G H I J K L"))
  steps: [(Str, Str); 6] = [
    ("\t", "A"),
    (page_down, "K"),
    (page_down, "L"),
    (page_up, "B"),
    (end_key, "L"),
    (home_key, "A"),
  ]
  for (key, team) in steps { expect screen.press(key).contains("{team} is joint 1st") }

  expect screen.press("{end_key}{escape}").contains("L v B: no result")
}

test "on a narrow screen, a team's points are whole or visibly cut" {
  var season = league_of("A B", ["A 1-0 B"])
  season.rules.win_points = 248
  for columns in 30..45 {
    words = Desk.new(season, (columns, 24)).press("\t").lines()[3].replace("│", " ").words().list()
    expect not words.has("2") and not words.has("24")
  }
}

test "a withdrawn team's line isn't cut short when there's room for it" {
  var season = league_of("A Wanderers")
  season.set_withdrawn(1, true)
  expect Desk.new(season).press("").contains("Wanderers (withdrawn)")
}

test "a shared place is called joint" {
  expect Desk.new(league_of("A B")).press("\t").contains("A is joint 1st, with 0 points.")
}

test "the rows are the plain model's, with a bracket around each tie" (
  seed: u64,
  meetings: Meetings,
) {
  season = random_named_league(seed, meetings)
  if season.teams.is_empty() { return }

  var expected: List<Text> = ["# Team P W D L F A GD Pts"]
  for level in plain_pages.levels(season) {
    for index, line in level {
      edge = if level.size == 1 {
        ""
      } else if index == 0 {
        "╭ "
      } else if index == level.size - 1 {
        "╰ "
      } else {
        "│ "
      }

      expected.push("{edge}{plain_pages.row(season, line)}")
    }
  }

  for team in season.teams {
    if team.is_withdrawn { expected.push("{team.name} (withdrawn)") }
  }

  expect shown(Desk.new(season, (130, 16)).press(each("", "\t"))).map(line => squeezed(line))
    == expected
}
