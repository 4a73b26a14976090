import system { FakeDisk }
import ./samples { league_of }

with Fs, Disk, FileInfo, FileControl = FakeDisk.new()

test "however the disk fails, the file is whole, and a later save isn't taken for a conflict" {
  versions = [league_of("A"), league_of("A B"), league_of("A B", ["A 1-0 B"])]
  var file = LeagueFile.open("league.json")
  file.save(versions[0])
  simulate(() => {
    for version in versions[1..] {
      file.save(version) catch e { expect e.reason is not :changed }
      expect versions.has(saved.decode(Fs.files["league.json"]))
    }
  })
}

test "a save whose failure came after the write is recognized as this program's own" {
  var file = LeagueFile.open("league.json")
  Fs.files["league.json"] = saved.encode(league_of("A")).into_bytes()
  expect file.save(league_of("A B")) fails io.Error { reason: :changed, .. }

  file.attempted = Fs.files["league.json"]
  file.save(league_of("A B"))
  expect LeagueFile.open("league.json").contents() == league_of("A B")
}
