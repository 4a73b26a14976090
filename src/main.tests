// These tests run the real main, with a simulated terminal and disk.
import sockets { FakeSignals }
import system { FakeDisk, FakeEnv, FakeLog, FakeStdin, FakeStdout }
import unix { FakeTerminal }
import extra/tui
import server/scenarios {
  HostProcess, becomes_true, main_host, power_loss, read_file, remove_file, run_command,
  set_disk_fault, start_command, write_file,
}
import ./desk { down, erase_line, escape, home_key, left, right, setting_meetings, up }
import ./plain_pages { squeezed }
import ./samples { league_of, three_teams }

fn screen(program: HostProcess) -> Text {
  var pane = tui.Pane.new(80, 24, 0)
  _ = pane.push(program.terminal_output().bytes)
  pane.frame(0).text()
}

// Types the keys, and waits for the screen to show the text.
fn press(program: HostProcess, keys: Str, expected: Str) {
  program.type_text(keys)
  expect becomes_true(5s, () => screen(program).contains(expected))
}

// Starts the program on a league of A and B.
fn start_league() -> HostProcess {
  write_file("league.json", saved.encode(league_of("A B")))
  program = start_command("", has_terminal: true)
  press(program, "", "A v B")
  program
}

fn league_in(name: Str) -> League {
  saved.decode(read_file(name) else panic("{name} is missing"))
}

fn file_count() -> Int { main_host().edit_disk(disk => disk.files.size) }

type WayOut = quit | ctrl_c | term | hangup | interrupt

// Ends the program, and returns its exit code.
fn end(program: HostProcess, how: WayOut) -> Int {
  match how {
    :quit => program.type_text("q")
    :ctrl_c => program.type_text("\x03")
    :term => program.signal(:term)
    :hangup => program.signal(:hup)
    :interrupt => program.signal(:int)
  }

  program.wait_for_exit(10s) else panic("it didn't end")
}

// Quits, and starts the program again.
fn reopen(program: HostProcess) -> HostProcess {
  expect end(program, :quit) == 0
  start_command("", has_terminal: true)
}

// Saving each change.

test "a league is saved as it's typed, and carries on in the next run" with scenarios {
  scenarios.run(main, autostart: false, () => {
    first = start_command("cup.json", has_terminal: true)
    press(first, "A\rB\r\r2-1\r", "A 2-1 B")
    first.signal(each(:kill, :term, :hup))
    _ = first.wait_for_exit(10s)
    expect league_in("cup.json") == league_of("A B", ["A 2-1 B"])

    second = start_command("cup.json", has_terminal: true)
    press(second, "", "1 of 2 games played")
    second.type_text("q")
    expect second.wait_for_exit(1s) == 0
    expect run_command("cup.json --print").stdout == report.text(league_in("cup.json"))
  })
}

test "a result that's on the screen survives a power cut" with scenarios {
  scenarios.run(main, autostart: false, () => {
    press(start_league(), "2-1\r", "A 2-1 B")
    power_loss()
    expect league_in("league.json") == league_of("A B", ["A 2-1 B"])
  })
}

test "a score that's refused isn't saved" with scenarios {
  scenarios.run(main, autostart: false, () => {
    program = start_league()
    press(program, "3.5-4{right}", "Type a score such as 2-1")
    program.type_text("{escape}q")
    expect program.wait_for_exit(1s) == 0 and league_in("league.json") == league_of("A B")
  })
}

test "a slip for a score's first digit leaves the file as it was" with scenarios {
  scenarios.run(main, autostart: false, () => {
    program = start_league()
    press(program, "2-1\r{right}u-1\r", `Undo "A 2-1 B"?`)
    expect league_in("league.json") == league_of("A B", ["A 2-1 B"])
  })
}

test "text where no score can go is refused in sight, and changes no file" with scenarios {
  scenarios.run(main, autostart: false, () => {
    program = start_command("", has_terminal: true)
    press(program, "Ash\rBirch\rCedar\r\r2-1\r", "Ash 2-1 Birch")
    before = read_file("league.json")

    press(program, "\t", "Ash is 1st")
    for keys in ["0-3\r", down] {
      press(program, keys, "Scores go in the grid")
      expect screen(program).contains("0-3") and not screen(program).contains("Tie for")
    }

    press(program, escape, "Ash is 1st")
    expect not screen(program).contains("0-3")

    places: [(Text, Str); 3] = [
      ("", "Ash is 1st"),
      ("t", "Each row has a team's totals"),
      ("{escape}r{down.repeat(5)}", "This counts only the games among"),
    ]
    for (way_there, status) in places {
      press(program, way_there, status)
      press(program, "Tuesday League\r", "Tuesday League")
      expect screen(program).contains("Scores go in the grid")
      press(program, escape, status)
      expect read_file("league.json") == before and file_count() == 1
    }
  })
}

test "typing the league's name sets it, and neither undoes nor exports" with scenarios {
  scenarios.run(main, autostart: false, () => {
    program = start_command("", has_terminal: true)
    press(program, "Ash\rBirch\rCedar\r\r2-1\r", "Ash 2-1 Birch")
    var expected = three_teams(["Ash 2-1 Birch"])

    press(program, "r", "League name")
    for name in ["Tuesday League", "U12 League", "quiet league"] {
      press(program, "{name}\r", "League name: {name}")
      expected.rename(name)
      expect squeezed(screen(program)).starts_with("{name} 1 of 6 games")
      expect league_in("league.json") == expected and file_count() == 1
    }

    press(program, "Sunday", "Sunday")
    press(program, "{escape}{escape}u", `Undo "League name: quiet league"?`)
    press(program, "y", "Undone")
    expected.rename("U12 League")
    expect league_in("league.json") == expected
  })
}

test "a team's forfeits are saved at once, and print as they were exported" with scenarios {
  scenarios.run(main, autostart: false, () => {
    program = start_command("", has_terminal: true)
    press(program, "Ash\rBirch\rCedar\r\r2-1{down}{down}{left}1-0\rF", "3 remaining games?")
    played = three_teams(["Ash 2-1 Birch", "Cedar 1-0 Ash"])
    expect league_in("league.json") == played

    press(program, "y", "5 of 6 games")
    expect report.progress(league_in("league.json")) == "5 of 6 games played"
    press(program, "e\r", "Exported")
    exported = read_file("league-standings.txt") else panic("the export is missing")
    expect exported.contains("Cedar forfeited 3 games.")

    press(program, "F", "Cedar has no games left.")
    press(program, "uy", "2 of 6 games")
    expect league_in("league.json") == played
    press(program, "U", "5 of 6 games")
    expect end(program, :quit) == 0 and run_command("--print").stdout == exported
  })
}

test "a save that fails is shown, and tried again" with scenarios {
  scenarios.run(main, autostart: false, () => {
    program = start_league()
    set_disk_fault(each(:full, :error))
    press(program, "2-1\r", "Not saved")
    set_disk_fault(:ok)
    expect becomes_true(5s, () => not screen(program).contains("Not saved"))
    expect league_in("league.json") == league_of("A B", ["A 2-1 B"])
  })
}

test "two copies that edit one file lose nothing of each other's" with scenarios {
  scenarios.run(main, autostart: false, () => {
    (first, second) = (start_league(), start_league())
    write_file("unsaved-league-1.json", "from another day")
    first.type_text("2-1\rq")
    second.type_text("0-5\rq")

    codes = [first.wait_for_exit(5s) else -1, second.wait_for_exit(5s) else -1]
    kept = [league_in("league.json"), league_in("unsaved-league-2.json")]
    expect codes.sorted() == [0, 1] and read_file("unsaved-league-1.json") == "from another day"
    expect kept.has(league_of("A B", ["A 2-1 B"])) and kept.has(league_of("A B", ["A 0-5 B"]))
  })
}

// Opening a league.

test "a file that isn't a league is left alone" with scenarios {
  scenarios.run(main, autostart: false, () => {
    write_file("list.txt", "shopping list")
    result = run_command("list.txt", has_terminal: true)
    expect result.exit_code == 1 and read_file("list.txt") == "shopping list"
    expect run_command("list.txt --print").stderr.contains("doesn't hold a league")
    expect run_command("--print").stderr.contains("there's no league")
  })
}

test "it says so if there's no terminal" with scenarios {
  scenarios.run(main, autostart: false, () => {
    result = run_command("")
    expect result.exit_code == 1 and result.stderr.contains("can't use the terminal")
    expect read_file("league.json") is none
  })
}

test "three meetings carry on in the next run, unless the file's number is spoiled" with scenarios {
  scenarios.run(main, autostart: false, () => {
    first = start_command("", has_terminal: true)
    press(first, "Ash\rBirch\rCedar\r\r{setting_meetings(3)}", "0 of 9 games")
    press(first, "2-1{down}{left}1-0\rg{up}{right}0-4\r", "3 of 9 games")
    expect end(first, :quit) == 0

    second = start_command("", has_terminal: true)
    press(second, "", "grid 2 of 2")
    expect screen(second).contains("1  Birch  3  +4    6")
      and screen(second).contains("2  Ash    3  -4    3")
    expect end(second, :quit) == 0
    expect run_command("--print").stdout.contains("Each pair of teams meets 3 times.")

    held = read_file("league.json") else panic("league.json is missing")
    spoiled = held.replace(`"meetings": 3`, each(`"meetings": 2`, `"meetings": 7`))
    write_file("league.json", spoiled)
    expect run_command(each("", "--print"), has_terminal: true).exit_code == 1
    expect read_file("league.json") == spoiled
  })
}

// What the program saved before teams could meet other than twice, less its line breaks.
const older_file = `{"name":"League","rules":{"win_points":3,"draw_points":1,"forfeit_goals":3,`
  + `"tiebreakers":["head_to_head_points","head_to_head_difference","head_to_head_goals",`
  + `"goal_difference","goals_scored"]},`
  + `"teams":[{"name":"Ash","is_withdrawn":false,"penalties":[]},`
  + `{"name":"Birch","is_withdrawn":false,"penalties":[]},`
  + `{"name":"Cedar","is_withdrawn":false,"penalties":[]}],`
  + `"games":[{"home":"Ash","away":"Birch","result":{"score":[2,1]}},`
  + `{"home":"Birch","away":"Ash","result":{"score":[1,0]}}]}`

test "an older file has one grid, and prints just what it did" with scenarios {
  scenarios.run(main, autostart: false, () => {
    write_file("league.json", older_file)
    program = start_command("", has_terminal: true)
    press(program, "g", "There's only one grid.")
    press(program, "r", "Times teams meet     2")
    press(program, escape, "Results")
    expect end(program, :quit) == 0 and read_file("league.json") == older_file
    expect run_command("--print").stdout == """
      League
      2 of 6 games played

      Pos  Team   P  W  D  L  F  A  GD  Pts
      1=   Ash    2  1  0  1  2  2   0    3
      1=   Birch  2  1  0  1  2  2   0    3
             Ash and Birch are level on 3 points. They are equal on head-to-head
             points (3 each), head-to-head goal difference (0 each), head-to-head
             goals scored (2 each), overall goal difference (0 each) and overall
             goals scored (2 each). Nothing separates them, so they share 1st place.
      3    Cedar  0  0  0  0  0  0   0    0

      Points: 3 for a win and 1 for a draw. A forfeit is scored 3-0.
      Tiebreakers, in order: head-to-head points, head-to-head goal difference,
      head-to-head goals scored, overall goal difference, overall goals scored.

      """
  })
}

const four_meetings = "Ash\rBirch\rCedar\r\r{setting_meetings(4)}"

test "after F, a league opens on the last grid that has a typed score" with scenarios {
  scenarios.run(main, autostart: false, () => {
    first = start_command("", has_terminal: true)
    press(first, "{four_meetings}2-1{down}{down}F", "Forfeit Cedar's 8 remaining games?")
    press(first, "y", "9 of 12 games")

    second = reopen(first)
    press(second, "", "9 of 12 games")
    expect screen(second).contains("grid 1 of 2")
    press(second, "g{down}{left}1-1\r", "Birch 1-1 Ash in grid 2")
    press(second, "wy", "Withdrew Birch")

    press(reopen(second), "", "grid 2 of 2")
  })
}

test "a league that has only the forfeits from F opens on its first grid" with scenarios {
  scenarios.run(main, autostart: false, () => {
    program = start_command("", has_terminal: true)
    press(program, "{four_meetings}Fy", "8 of 12 games")
    press(reopen(program), "", "grid 1 of 2")
  })
}

// Exporting.

test "README.md's first league gives the export that it shows" with scenarios {
  scenarios.run(main, autostart: false, () => {
    program = start_command("", has_terminal: true)
    press(program, "Ash\rBirch\rCedar\r\r", "Ash v Birch")
    press(program, "3-0\r{down}{right}2-0\r{down}{home_key}4-3\r", "Cedar 4-3 Ash")
    press(program, "e\r", "Exported the standings to league-standings.txt")
    expect end(program, :quit) == 0
    expect read_file("league-standings.txt") == """
      League
      3 of 6 games played

      Pos  Team   P  W  D  L  F  A  GD  Pts
      1    Ash    2  1  0  1  6  4  +2    3
      2    Birch  2  1  0  1  2  3  -1    3
      3    Cedar  2  1  0  1  4  5  -1    3
             Ash, Birch and Cedar are level on 3 points. They are equal on
             head-to-head points (3 each). Separated by head-to-head goal
             difference: Ash +2, Birch -1, Cedar -1.
             Birch and Cedar are still level, so the tiebreakers restart with just
             these teams. Separated by head-to-head points: Birch 3, Cedar 0.

      Points: 3 for a win and 1 for a draw. A forfeit is scored 3-0.
      Tiebreakers, in order: head-to-head points, head-to-head goal difference,
      head-to-head goals scored, overall goal difference, overall goals scored.

      """
  })
}

test "an export asks before it replaces a file" with scenarios {
  scenarios.run(main, autostart: false, () => {
    program = start_league()
    press(program, "e\r", "Exported the standings to league-standings.txt")
    first = report.text(league_of("A B"))
    expect read_file("league-standings.txt") == first

    press(program, "2-1\re\r", "Replace the file?")
    press(program, "n", "Export the standings to")
    expect read_file("league-standings.txt") == first

    press(program, "\ry", "Exported")
    expect read_file("league-standings.txt") == report.text(league_of("A B", ["A 2-1 B"]))
  })
}

test "an export needs a name, which stays in its field if I won't replace that file"
    with scenarios {
  scenarios.run(main, autostart: false, () => {
    write_file("league.json", saved.encode(three_teams()))
    program = start_command("", has_terminal: true)
    press(program, "e{erase_line}\r", "Type a file's name, with no folder.")
    press(program, "{each("table.txt", " table.txt ")}\r", "Exported the standings to table.txt")

    press(program, "2-1\re{erase_line}table.txt\r", "Replace the file?")
    press(program, "n", "Export the standings to")
    expect screen(program).contains("table.txt")
    press(program, "\r", "There's already a file called table.txt.")
    press(program, escape, "tab standings")
    expect read_file("table.txt") == report.text(three_teams())
  })
}

test "an export never takes the league's own file, even before that's been saved" with scenarios {
  scenarios.run(main, autostart: false, () => {
    program = start_command("", has_terminal: true)
    press(program, "\re{erase_line}league.json\r", "The league itself is kept in that file.")
    expect league_in("league.json") == league_of("")
  })
}

test "an export that fails says why" with scenarios {
  scenarios.run(main, autostart: false, () => {
    program = start_league()
    press(program, "e{erase_line}../out.txt\r", "with no folder")
    set_disk_fault(:full)
    press(program, "{erase_line}out.txt\r", "Not exported")
    expect read_file("out.txt") is none
  })
}

// Ending a run.

test "Ctrl-C isn't a success" with scenarios {
  scenarios.run(main, autostart: false, () => {
    program = start_league()
    program.type_text("{each("", "2-", "w")}\x03")
    expect program.wait_for_exit(1s) == 130
  })
}

test "the terminal is put back after q, and after SIGTERM"
    with Env = FakeEnv.new(),
      Fs, Disk, FileInfo = FakeDisk.new(),
      Log = FakeLog.new(),
      Signals = FakeSignals.new(),
      Stdin = FakeStdin { input: [], stays_open: true },
      Stdout, Console = FakeStdout.new(),
      Terminal = FakeTerminal.new() {
  run_as_written()  // If the key or the signal were lost, the program would rightly keep running.
  Stdin.after(1s, "Ash\r\r")
  Stdin.after(2s, "q")
  expect main() == 0 and Terminal.mode is :normal and Stdout.out.contains("Ash")

  Signals.after(1s, :term)
  _ = main()
  expect Terminal.mode is :normal and Signals.exit_signal == :term
}

test "work that has gone from the file is kept at the end" with scenarios {
  scenarios.run(main, autostart: false, () => {
    program = start_league()
    older = each(read_file("league.json"), none)
    press(program, "2-1\r", "A 2-1 B")
    if older is some(text) { write_file("league.json", text) } else { remove_file("league.json") }

    program.type_text("q")
    expect program.wait_for_exit(5s) == 1
    expect program.terminal_output().contains("unsaved-league-1.json")
    expect league_in("unsaved-league-1.json") == league_of("A B", ["A 2-1 B"])
    expect read_file("league.json") == older
  })
}

test "quitting says nothing if I changed nothing, or if the file has my work" with scenarios {
  scenarios.run(main, autostart: false, () => {
    reader = start_league()
    theirs = saved.encode(league_of("C D"))
    write_file("league.json", theirs)
    reader.type_text("q")
    expect reader.wait_for_exit(5s) == 0 and not reader.terminal_output().contains("crosstable:")
    expect read_file("league.json") == theirs

    writer = start_command("", has_terminal: true)
    press(writer, "2-1\r", "C 2-1 D")
    writer.type_text("q")
    expect writer.wait_for_exit(5s) == 0 and not writer.terminal_output().contains("crosstable:")
    expect read_file("unsaved-league-1.json") is none
  })
}

test "my version is kept even if a second copy has rightly carried on from it" with scenarios {
  scenarios.run(main, autostart: false, () => {
    first = start_league()
    press(first, "2-1\r", "A 2-1 B")
    second = start_command("", has_terminal: true)
    press(second, "{down}{left}0-5\r", "B 0-5 A")
    first.type_text("q")
    second.type_text("q")

    expect first.wait_for_exit(5s) == 1 and second.wait_for_exit(5s) == 0
    expect league_in("unsaved-league-1.json") == league_of("A B", ["A 2-1 B"])
    expect league_in("league.json") == league_of("A B", ["A 2-1 B", "B 0-5 A"])
  })
}

test "a new league that was only exported isn't rescued" with scenarios {
  scenarios.run(main, autostart: false, () => {
    program = start_command("", has_terminal: true)
    press(program, "\r", "There are no teams yet")
    write_file("league.json", "theirs")
    press(program, "e\r", "Exported")
    program.type_text("q")
    expect program.wait_for_exit(5s) == 0 and read_file("unsaved-league-1.json") is none
  })
}

type Meddling = untouched | rewritten | older | emptied | lengthened | removed | unreadable

fn meddle(how: Meddling) {
  held = read_file("league.json") else panic("league.json is missing")
  match how {
    :untouched => {}
    :rewritten => write_file("league.json", held)
    :older => write_file("league.json", saved.encode(league_of("A B")))
    :emptied => write_file("league.json", "")
    :lengthened => write_file("league.json", "{held}and more")
    :removed => remove_file("league.json")
    :unreadable => main_host().edit_disk(disk => disk.denied.push("league.json"))
  }
}

test "however a run ends, my changes are in the file, or I'm told where they are" with scenarios {
  scenarios.run(main, autostart: false, () => {
    unchanged: League? = none
    (keys, shown, mine) = each(
      ("", "A v B", unchanged),
      ("e\r", "Exported", unchanged),
      ("2-1\r", "A 2-1 B", some(league_of("A B", ["A 2-1 B"]))),
      ("2-1\ruy", "Undone", some(league_of("A B"))),
    )
    (meddling, way_out) = (each(Meddling.all), each(WayOut.all))

    program = start_league()
    press(program, keys, shown)
    meddle(meddling)
    left_there = read_file("league.json")
    code = end(program, way_out)
    expect read_file("league.json") == left_there

    if mine is some(season) and (meddling is :unreadable or left_there != saved.encode(season)) {
      expect league_in("unsaved-league-1.json") == season
      expect program.terminal_output().contains("unsaved-league-1.json")
      if way_out is :quit | :ctrl_c { expect code == 1 }
    } else {
      expect read_file("unsaved-league-1.json") is none
      expect not program.terminal_output().contains("crosstable:")
      if way_out is :quit { expect code == 0 }
    }
  })
}

test "work that can't be saved anywhere is printed at the end" with scenarios {
  scenarios.run(main, autostart: false, () => {
    program = start_league()
    set_disk_fault(:full)
    program.type_text("2-1\rq")
    expect program.wait_for_exit(5s) == 1 and program.terminal_output().contains(`"score"`)
  })
}
