// Small helpers that the panes share.
import unicode
import extra/tui { Frame, Style }
import ./league { League }

pub const muted = Style { dim: true }
pub const heading = Style { bold: true }
pub const accent = Style { color: :cyan, bold: true }
pub const problem = Style { color: :red, bold: true }
const typing = Style { color: :yellow, reverse: true }

// Longer names are cut short on the screen.
pub const max_name_width = 22

// How many characters are kept from the end of a name that would look like another.
const kept_end = 3

pub fn border(is_focused: Bool) -> Style {
  if is_focused { accent } else { muted }
}

// Returns the first item to show, so that the selected one is near the middle of the room.
pub fn first_shown(count: Size, room: Int, selected: Size) -> Size {
  if room <= 1 { return selected }
  (selected - room / 2).clamp(0, max(count - room, 0))
}

// Draws text short of the frame's last column, which is for the arrows that say there's more. If it
// doesn't fit it ends in an ellipsis, so that part of a number isn't taken for the whole.
pub fn put(edit frame: Frame, column: Int, row: Int, text: Str, style: Style) {
  frame.put(column, row, unicode.truncate(text, frame.columns - 1 - column), style)
}

// Draws text that's being typed, or its end if it doesn't fit, with the caret after it.
pub fn put_draft(edit frame: Frame, column: Int, row: Int, text: Str, width: Size) {
  shown = " {unicode.truncate_start(text, width - 2)}"
  put(edit frame, column, row, unicode.pad_end(shown, width), typing)
  frame.cursor = (column + tui.display_width(shown), row)
}

// Pads text on both sides to this many columns.
pub fn centered(text: Str, width: Size) -> Text {
  spare = max(width - tui.display_width(text), 0)
  "{" ".repeat(spare / 2)}{text}{" ".repeat(spare - spare / 2)}"
}

// Each team's name in at most this many columns, by its id, for the start of a row. Those that
// would look the same keep their ends.
pub fn short_names(season: League, width: Size) -> List<Text> {
  cut = season.teams.map(team => tui.truncate(team.name, width))
  var looks = Map<Text, Int>()
  for name in cut { looks.increment(unicode.nfc(name)) }

  List.filled_by(cut.size, id => {
    if looks.get(unicode.nfc(cut[id])) == 1 {
      cut[id]
    } else {
      keeping_end(season.teams[id].name, width)
    }
  })
}

// Cuts a name in the middle, unless it fits, or there's no room for an ellipsis and its end.
fn keeping_end(name: Str, width: Size) -> Text {
  start = unicode.first_graphemes(name, max(unicode.grapheme_count(name) - kept_end, 0))
  end = name[start.size..]
  room = width - tui.display_width(end)
  if tui.display_width(name) <= width or room < 1 { return tui.truncate(name, width) }
  "{tui.truncate(name, room)}{end}"
}

// The start of a name, for the top of a column.
pub fn abbreviated(name: Str, width: Size) -> Text {
  if tui.display_width(name) <= width { return name }

  // The extra text makes sure that the last column goes to the ellipsis, which is then dropped.
  tui.truncate("{name} ", width + 1).trim_suffix("…")
}
