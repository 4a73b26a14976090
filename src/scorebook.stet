// The league as it's being edited, with its standings and the changes that can be undone.
import ./league { League, Refusal }
import ./standings { Standings }

// The league on the other side of a change, and what that change was.
data Version { season: Frozen<League>, change: Text }

// The screen copies this for every key, so the large parts are Frozen.
pub type Scorebook {
  pub readonly season: Frozen<League>,
  pub readonly ranked: Frozen<Standings>,
  // This goes up whenever `season` changes.
  pub readonly revision: Int = 0,
  past: List<Version> = [],
  future: List<Version> = [],
}
  // The standings are never out of date.
  claim @ranked.value == standings.of(@season.value)

pub fn Scorebook.new(take season: League) -> Scorebook {
  ranked = Frozen.of(standings.of(season))
  Scorebook { season: Frozen.of(season), ranked }
}

// Makes a change that can be undone. If it's refused, nothing changes.
pub fn Scorebook.apply(edit self, change: Str, make: fn(edit League) fails Refusal) {
  var draft = copy @season.value
  make(edit draft)
  if draft == @season.value { return }

  @past.push(Version { season: @season, change })
  @future.clear()
  @switch_to(Frozen.of(draft))
}

// Returns the change that was undone, or none if there wasn't one.
pub fn Scorebook.undo(edit self) -> Text? {
  version = try @past.pop()
  @future.push(Version { season: @season, change: version.change })
  @switch_to(version.season)
  version.change
}

pub fn Scorebook.redo(edit self) -> Text? {
  version = try @future.pop()
  @past.push(Version { season: @season, change: version.change })
  @switch_to(version.season)
  version.change
}

fn Scorebook.switch_to(edit self, take season: Frozen<League>) {
  @ranked = Frozen.of(standings.of(season.value))
  @season = season
  @revision += 1
}
