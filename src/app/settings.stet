// The lines of the rules: the league's name, its numbers and its tiebreakers.
part of app

pub table Setting | title: Str            | description: Str {
  league_name     | "League name"         | "This heads the screen and the export."
  win_points      | "Points for a win"    | "A forfeit by the other team is a win too."
  draw_points     | "Points for a draw"   | "A loss is worth nothing."
  forfeit_goals   | "Goals for a forfeit" | "The other team wins by this many goals to none."
  meetings        | "Times teams meet"    | "Each two meetings have a grid. In the grid, g shows the next one."
}

pub type RuleLine = setting(Setting) | tiebreaker(Tiebreaker)

// The settings, then the tiebreakers in use, and then the others.
pub fn App.rule_lines(self) -> List<RuleLine> {
  in_use = @book.season.rules.tiebreakers
  unused = Tiebreaker.all.filter(tiebreaker => not in_use.has(tiebreaker))

  var lines: List<RuleLine> = Setting.all.map(setting => :setting(setting))
  for tiebreaker in in_use + unused { lines.push(:tiebreaker(tiebreaker)) }
  lines
}

pub fn App.selected_line(self) -> RuleLine { @rule_lines()[@selected_rule] }

pub fn App.setting_text(self, setting: Setting) -> Text {
  match setting {
    :league_name => @book.season.name
    :win_points => "{@book.season.rules.win_points}"
    :draw_points => "{@book.season.rules.draw_points}"
    :forfeit_goals => "{@book.season.rules.forfeit_goals}"
    :meetings => "{@book.season.meetings}"
  }
}

pub fn App.change_setting(edit self, setting: Setting, typed: Str) {
  // A number that's typed goes in that rule, and in no other.
  spec was = old @book.season.rules
  claim @book.season.teams == old @book.season.teams
    and league.has_same_results(old @book.season.value, @book.season.value)
  claim setting is :meetings
    or (@book.season.meetings == old @book.season.meetings
      and @book.season.results == old @book.season.results)
  claim every count: Count {
    if rulebook.is_number(typed, count) {
      @book.season.rules == match setting {
        :league_name | :meetings => was
        :win_points => Rules { ..was, win_points: count }
        :draw_points => Rules { ..was, draw_points: count }
        :forfeit_goals => Rules { ..was, forfeit_goals: count }
      }
    }
  }

  claim @book.season.rules == was or parse.count(typed) is not none

  // The meetings become the number that was typed if the results fit, or else there's a warning.
  claim every meetings: Meetings {
    if setting is :meetings
        and rulebook.is_number(typed, meetings)
        and league.would_fit(old @book.season.value, meetings) {
      @book.season.meetings == meetings
    }
  }

  claim if setting is :meetings {
    rulebook.is_number(typed, @book.season.meetings) or has_warned(old self, self)
  }

  change = "{setting.title}: {typed.trim()}"
  is_accepted = match setting {
    :league_name => @apply(change, (edit season) => season.rename(typed))
    :win_points => @set_count(change, typed, (edit scoring, count) => scoring.win_points = count)
    :draw_points => @set_count(change, typed, (edit scoring, count) => scoring.draw_points = count)
    :forfeit_goals =>
      @set_count(change, typed, (edit scoring, count) => scoring.forfeit_goals = count)
    :meetings => @set_meetings(change, typed)
  }

  if is_accepted { @dialog = none }
}

// Reads a number, and has `set` put it in the rules. Returns false if the text is refused.
fn App.set_count(edit self, change: Str, typed: Str, set: fn(edit Rules, Count)) -> Bool {
  count = @read_count(typed) else return false
  @apply(change, (edit season) => set(edit season.rules, count))
}

// Returns false if the text is refused, or the results wouldn't fit.
fn App.set_meetings(edit self, change: Str, typed: Str) -> Bool {
  if parse.count(typed) is some(count) and Meetings.of(count) is some(meetings) {
    return @apply(change, (edit season) => season.set_meetings(meetings))
  }

  @warn("Type a whole number from 1 to {rules.max_meetings}.")
  false
}

pub fn App.uses_tiebreaker(self, tiebreaker: Tiebreaker) -> Bool {
  @book.season.rules.tiebreakers.has(tiebreaker)
}

pub fn App.toggle_tiebreaker(edit self, tiebreaker: Tiebreaker) {
  verb = if @uses_tiebreaker(tiebreaker) { "Dropped" } else { "Now using" }
  _ = @apply("{verb} {tiebreaker.title}", (edit season) => season.rules.toggle(tiebreaker))
  @select_tiebreaker(tiebreaker)
}

// A tiebreaker that's off, or already at that end, stays where it is.
pub fn App.move_tiebreaker(edit self, tiebreaker: Tiebreaker, step: Int) {
  in_use = @book.season.rules.tiebreakers
  from = in_use.find(tiebreaker) else return
  to = from + step
  if not 0 <= to < in_use.size { return }

  change = "Made {tiebreaker.title} the {notes.ordinal(to + 1)} tiebreaker"
  _ = @apply(change, (edit season) => season.rules.tiebreakers.swap(from, to))
  @select_tiebreaker(tiebreaker)
}

// Keeps the selection on a tiebreaker that has moved.
fn App.select_tiebreaker(edit self, tiebreaker: Tiebreaker) {
  @selected_rule =
    @rule_lines().find(:tiebreaker(tiebreaker)) else panic("every tiebreaker is listed")
}
