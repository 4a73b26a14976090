// crosstable [FILE] [--print]
//
// Keeps a league's results in a grid, with the standings beside it. Each change is saved in FILE.
import cli
import file_changes
import io
import screen_io { ScreenIo }
import terminal
import extra/term_ui as ui
import ./app { App }
import ./export
import ./league { League }
import ./league_file { LeagueFile }
import ./report
import ./saved
import ./view

// Keeps a league's results and standings. FILE is league.json unless you name another.
data Options {
  file: cli.File?,
  print: Bool,  // print the standings with their notes, and don't open the screen
}

Options is cli.Cli { file as "FILE" }

// Only these three write files, and each has claims about what it may replace.
claim never uses files except [files.read, LeagueFile.save, league_file.rescue, export.write]

// How long the program has to finish after a signal such as SIGTERM.
const time_to_stop = 5s
const retry_interval = 2s

type Failure { message: LogLine }

// `tried_revision` is the scorebook's revision at the last attempt to save it.
type State { app: App, file: LeagueFile, tried_revision: Int = 0 }

fn State.is_saved(self) -> Bool {
  @tried_revision == @app.book.revision and @app.save_problem is none
}

fn State.save(edit self) {
  // It counts as saved only if the current league was written. Otherwise there's a problem to show.
  claim @is_saved()
    == any LeagueFile.save(_, written) returned _ { written == @app.book.season.value }
  claim @is_saved() or @app.save_problem is not none
  claim identical(@app.book, old @app.book)

  @tried_revision = @app.book.revision
  @app.save_problem = none
  @file.save(@app.book.season) catch e {
    @app.save_problem = if e.reason is :changed {
      "another program has changed the file. Quit, and your version will be kept separately."
    } else {
      "{e}"
    }
  }
}

// This isn't a handler, but it's safe in every pass, since it tries each revision only once.
fn autosave(edit state: State) {
  if state.tried_revision != state.app.book.revision { state.save() }
  if state.app.save_problem is not none and ui.every("retry", retry_interval) { state.save() }
}

fn run_export(edit state: State) {
  request = state.app.pending_export.take() else return

  // A new league has to be in its file first, or the export could take that file's name.
  if not state.file.exists() { state.save() }
  state.app.finish_export(request, export.write(state.app.book.season, request, state.file.path))
}

// Takes over the terminal, runs the view until it ends, and then puts the terminal back.
fn run_on_screen(edit state: State) -> ui.Ending {
  // Every command is a single key, so Esc and a quick letter are two keys and not Alt.
  options = ui.Options { uses_mouse: false, uses_alt: false }
  (ending, received) = terminal.full_screen(time_to_stop, screen => with ScreenIo = screen.io() {
    ui.run(edit state, options, (edit draft, edit provider) => with ui.View = edit provider {
      view.show(edit draft.app)
      autosave(edit draft)
      run_export(edit draft)
    })
  })

  // If a signal stopped the program, it exits by that signal once main has returned.
  if received is some(signal) { Signals.exit_with_signal(signal) }
  ending
}

// Unsaved work goes in its own file if it can. Work that isn't there in the end goes in another, or
// else on the terminal.
fn keep_work(edit state: State) {
  // It only lets a changed league go in silence after reading it back from its file.
  spec has_changed = old state.app.book.revision != 0
  claim if succeeds and has_changed {
    last file_changes.snapshot(path, _) returned found
      and path == state.file.path
      and found.bytes == saved.encode(state.app.book.season.value).bytes
  }

  claim if has_changed {
    succeeds == (state.is_saved() and LeagueFile.holds returned true)
  } else {
    succeeds
      and file_changes.snapshot never called
      and LeagueFile.save never called
      and league_file.rescue never called
  }

  claim if fails {
    (any league_file.rescue(kept) returned _ { kept == state.app.book.season.value })
      or any Console.print(line) returned _ { line == saved.encode(state.app.book.season.value) }
  }

  if state.app.book.revision == 0 { return }
  if not state.is_saved() { state.save() }
  if state.is_saved() and state.file.holds(state.app.book.season) { return }

  name = league_file.rescue(state.app.book.season) catch e {
    Console.print(saved.encode(state.app.book.season))
    fail Failure { message: "can't save the league, so it's printed above: {e}" }
  }

  fail Failure { message: "can't save the league in its own file, so it's in {name}" }
}

fn run(path: Path, only_prints: Bool) -> u8 {
  // A file that doesn't hold a league is never edited, and however the screen ends, work is kept.
  claim before run_on_screen(_) { not only_prints and LeagueFile.contents returned _ }
  claim after run_on_screen(_) returned _ { keep_work called }
  claim after run_on_screen(_) failed _ { keep_work called }

  file = LeagueFile.open(path) catch e { fail Failure { message: "can't read the league: {e}" } }
  found = file.contents() catch e {
    fail Failure { message: "{path.display()} doesn't hold a league: {e.reason}" }
  }

  if only_prints {
    season = found else fail Failure { message: "there's no league in {path.display()}" }
    io.write_stdout(report.text(season)) catch e {
      fail Failure { message: "output was lost: {e}" }
    }

    return 0
  }

  var state = State { app: App.new(found else League.new()), file }
  ending = run_on_screen(edit state) catch e {
    keep_work(edit state)
    fail Failure { message: "can't use the terminal: {e}" }
  }

  keep_work(edit state)
  match ending {
    :quit => 0
    :interrupted => 130  // as a shell reports Ctrl-C
  }
}

fn main() -> u8 {
  options = cli.read<Options>("crosstable") catch e { return cli.report(e) }
  path: Path = if options.file is some(file) { file.path() } else { "league.json" }
  run(path, options.print) catch failure { io.report(1, "crosstable: {failure.message}") }
}
