// Reads what the secretary types. Each of these returns none for text that it doesn't understand.
import unicode
import ./league { Outcome }
import ./rulebook
import ./rules { Count }

// Reads two numbers with a dash, a colon or just spaces between them.
pub fn score(text: Str) -> Outcome? {
  claim if result is some(outcome) {
    outcome is :score(home, away) and rulebook.is_score(text, home, away)
  }

  claim every home: Count, away: Count {
    if rulebook.is_score(text, home, away) { result == :score(home, away) }
  }

  separator: Ascii = if text.has('-') { '-' } else if text.has(':') { ':' } else { ' ' }
  (home, away) = text.trim().cut(separator)
  :score(try count(home), try count(try away))
}

pub fn forfeit(text: Str) -> Outcome? {
  match unicode.trim(text).lower_ascii() {
    "h" | "home" => :home_forfeit
    "a" | "away" => :away_forfeit
    "b" | "both" => :double_forfeit
    else => none
  }
}

pub fn count(text: Str) -> Count? {
  claim every number: Count { (result == number) == rulebook.is_number(text, number) }

  Count.of(try text.trim().parse_digits(10))
}
