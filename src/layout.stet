// Small helpers that the panes share.
import unicode
import extra/tui { Frame, Style }

pub const muted = Style { dim: true }
pub const heading = Style { bold: true }
pub const accent = Style { color: :cyan, bold: true }
pub const problem = Style { color: :red, bold: true }

// Longer names are cut short on the screen.
pub const max_name_width = 22

pub fn border(is_focused: Bool) -> Style {
  if is_focused { accent } else { muted }
}

// Returns the first item to show, so that the selected one is near the middle of the room.
pub fn first_shown(count: Size, room: Int, selected: Size) -> Size {
  if room <= 1 { return selected }
  (selected - room / 2).clamp(0, max(count - room, 0))
}

// Draws text short of the frame's last column, which is for the arrows that say there's more. If it
// doesn't fit it ends in an ellipsis, so that part of a number isn't taken for the whole.
pub fn put(edit frame: Frame, column: Int, row: Int, text: Str, style: Style) {
  frame.put(column, row, unicode.truncate(text, frame.columns - 1 - column), style)
}

// Pads text on both sides to this many columns.
pub fn centered(text: Str, width: Size) -> Text {
  spare = max(width - tui.display_width(text), 0)
  "{" ".repeat(spare / 2)}{text}{" ".repeat(spare - spare / 2)}"
}

// The start of a name, for the top of a column.
pub fn abbreviated(name: Str, width: Size) -> Text {
  if tui.display_width(name) <= width { return name }

  // The extra text makes sure that the last column goes to the ellipsis, which is then dropped.
  tui.truncate("{name} ", width + 1).trim_suffix("…")
}
