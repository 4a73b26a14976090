// Writes the standings to a text file in the working folder.
import io
import unicode
import ./league { League }
import ./report

// The name is as it was typed, so that it can go back in its field. Spaces around it don't count.
pub data Request { name: Text, may_replace: Bool = false }

pub type Answer = written | name_is_taken | failed(Text)

// As in "sunday-league-standings.txt".
pub fn suggested_name(season: League) -> Text {
  var plain = ""
  for char in unicode.lower(season.name).chars {
    plain.push_char(if unicode.is_letter(char) or char.is_digit() { char } else { ' ' })
  }

  "{plain} standings.txt".words().list().join("-")
}

pub fn write(season: League, request: Request, league_path: Path) -> Answer {
  // It replaces a file only if it was told that it may, and never the league's own.
  claim never uses files except [files.read, io.save, io.save_new]
  claim before io.save(replaced, _, _) {
    request.may_replace
      and last io.is_same_file(first, second) returned false
      and first == replaced
      and second == league_path
  }

  claim (result is :written) == (io.save returned _ or io.save_new returned _)

  name = request.name.trim()
  if name.is_empty() or name.has('/') { return :failed("Type a file's name, with no folder.") }

  path: Path = "./{name}"
  {
    if io.is_same_file(path, league_path) {
      return :failed("The league itself is kept in that file.")
    }

    if request.may_replace {
      io.save(path, report.text(season))
    } else {
      io.save_new(path, report.text(season))
    }
  } catch e {
    return if e.reason is :exists { :name_is_taken } else { :failed("Not exported: {e}") }
  }

  :written
}
