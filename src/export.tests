test "the suggested name is the league's, without what a file's name shouldn't have" {
  var season = League.new()
  season.rename("Zürich U12: 2026/27")
  expect suggested_name(season) == "zürich-u12-2026-27-standings.txt"
}
