// The league as it's being edited, with its standings and the changes that can be undone.
import ./league { League, Refusal }
import ./standings { Standings }

// The league on the other side of a change, and what that change was.
data Version { season: Frozen<League>, change: Text }

// The screen copies this for every key, so the large parts are Frozen.
pub type Scorebook {
  pub readonly season: Frozen<League>,
  pub readonly ranked: Frozen<Standings>,
  // This goes up whenever `season` changes.
  pub readonly revision: Int = 0,
  past: List<Version> = [],
  future: List<Version> = [],
}
  // The standings are never out of date.
  claim @ranked.value == standings.of(@season.value)
  // Saving goes by the revision, so no method may change the league and leave that as it was.
  claim every method {
    @revision > old @revision or (@revision == old @revision and @season.value == old @season.value)
  }

// The leagues that undo leads back through, oldest first, then this one, and then those for redo.
pub spec fn Scorebook.timeline(self) -> [League] {
  @past.map(version => version.season.value)
    + [@season.value]
    + @future.reversed().map(version => version.season.value)
}

// Where the current league is in the timeline.
pub spec fn Scorebook.position(self) -> Int { @past.size }

pub fn Scorebook.new(take season: League) -> Scorebook {
  claim result.season.value == season and result.timeline() == [season]

  ranked = Frozen.of(standings.of(season))
  Scorebook { season: Frozen.of(season), ranked }
}

// Makes a change that can be undone. If it's refused, nothing changes.
pub fn Scorebook.apply(edit self, change: Str, make: fn(edit League) fails Refusal) {
  claim if fails or @season.value == old @season.value {
    identical(self, old self)
  } else {
    @position() == old @position() + 1
      and @timeline() == (old @timeline())[..@position()] + [@season.value]
  }

  var draft = copy @season.value
  make(edit draft)
  if draft == @season.value { return }

  @past.push(Version { season: @season, change })
  @future.clear()
  @switch_to(Frozen.of(draft))
}

// The change that would be undone next.
pub fn Scorebook.last_change(self) -> Text? { @past.last()?.change }

// Returns the change that was undone, or none if there wasn't one.
pub fn Scorebook.undo(edit self) -> Text? {
  claim (result is none) == (old @position() == 0)
  claim @timeline() == old @timeline() and @position() == max(old @position() - 1, 0)
  claim @season.value == (old @timeline())[@position()]

  version = try @past.pop()
  @future.push(Version { season: @season, change: version.change })
  @switch_to(version.season)
  version.change
}

pub fn Scorebook.redo(edit self) -> Text? {
  spec last = old @timeline().size - 1
  claim (result is none) == (old @position() == last)
  claim @timeline() == old @timeline() and @position() == min(old @position() + 1, last)
  claim @season.value == (old @timeline())[@position()]

  version = try @future.pop()
  @past.push(Version { season: @season, change: version.change })
  @switch_to(version.season)
  version.change
}

// Undoing any change gives back the earlier league, and redoing it gives back the later one.
pub fn undo_and_redo_restore(before: Scorebook, later: League) -> Bool {
  require later != before.season.value
  claim succeeds and result

  var book = copy before
  book.apply("a change", (edit season) => season = later)
  was_applied = book.season.value == later
  was_undone = book.undo() == "a change" and book.season.value == before.season.value
  was_redone = book.redo() == "a change" and book.season.value == later
  was_applied and was_undone and was_redone
}

fn Scorebook.switch_to(edit self, take season: Frozen<League>) {
  @ranked = Frozen.of(standings.of(season.value))
  @season = season
  @revision += 1
}
