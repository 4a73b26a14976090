// The file that a league is kept in.
import file_changes { Snapshot }
import io
import ./league { League }
import ./saved

pub type LeagueFile {
  pub readonly path: Path,
  // What this run last read from the file or saved in it.
  known: Snapshot,
  // What a save that failed was writing. It may have reached the file all the same.
  attempted: List<u8>? = none,
}

// A file that's missing isn't created until the first save.
pub fn LeagueFile.open(path: Path) -> LeagueFile {
  LeagueFile { path, known: file_changes.snapshot(path) }
}

pub fn LeagueFile.exists(self) -> Bool { @known.bytes is not none }

// Returns none if there was no file.
pub fn LeagueFile.contents(self) -> League? {
  claim if succeeds and @known.bytes is not none { result is not none and saved.decode returned _ }

  saved.decode(try @known.bytes)
}

// Reads the file again, and says whether it's just what saving this league wrote. One that can't be
// read doesn't count, whatever the reason.
pub fn LeagueFile.holds(self, season: League) -> Bool {
  // Reading a named pipe could wait for ever.
  found = io.stat(@path) catch _ { return false }
  if found?.kind != :file { return false }

  encoded = saved.encode(season).into_bytes()
  current = file_changes.snapshot(@path, max_bytes: encoded.size) catch _ { return false }
  current.bytes == encoded
}

// Fails with `changed`, and leaves the file alone, if something else has written to it.
pub fn LeagueFile.save(edit self, season: League) {
  // It only replaces what this run read from the file, or itself tried to write there.
  claim never uses files except [files.read, Snapshot.replace_if_unchanged]
  claim before Snapshot.replace_if_unchanged(seen, path, _, _) {
    path == old @path
      and (seen.bytes == old @known.bytes
        or (seen.bytes is not none and seen.bytes == old @attempted))
  }

  // A failure doesn't make anyone else's version count as this run's.
  claim if fails {
    (@known.bytes == old @known.bytes
        or (old @attempted is not none and @known.bytes == old @attempted))
      and (@attempted == old @attempted
        or (@attempted is some(bytes) and bytes == saved.encode(season).bytes))
  }

  claim @path == old @path and (fails or @attempted is none)
  claim if succeeds {
    any Snapshot.replace_if_unchanged(_, _, written, _) returned _ {
      written == saved.encode(season).bytes and @known.bytes == written
    }
  }

  if @attempted is not none {
    current = file_changes.snapshot(@path)
    if current.bytes == @attempted { @known = current }
  }

  encoded = saved.encode(season).into_bytes()
  @attempted = encoded
  @known.replace_if_unchanged(@path, encoded)
  @known = Snapshot { bytes: @attempted.take() }
}

// Saves a league that couldn't go in its own file under a free name in the working folder, and
// returns that name.
pub fn rescue(season: League) -> Text {
  claim never uses files except [io.save_new]
  claim if succeeds {
    any io.save_new(_, written, _) returned _ { written == saved.encode(season).bytes }
  }

  var number = 1
  loop {
    name = "unsaved-league-{number}.json"
    io.save_new("./{name}", saved.encode(season)) catch io.Error { reason: :exists, .. } {
      number += 1
      continue
    }

    return name
  }
}
