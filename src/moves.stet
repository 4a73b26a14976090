// The keys that move the grid's cursor, or the selection in the standings.
import extra/term_ui as ui
import extra/tui

pub type Move = rows(Int) | columns(Int) | to_start | to_end

const page_rows = 10

const keys: List<(tui.Key, Move)> = [
  (:up, :rows(-1)),
  (:down, :rows(1)),
  (:left, :columns(-1)),
  (:right, :columns(1)),
  (:page_up, :rows(-page_rows)),
  (:page_down, :rows(page_rows)),
  (:home, :to_start),
  (:end, :to_end),
]

pub fn is_move(event: tui.Event) -> Bool {
  event is :key(key, :plain) and keys.any(((listed, _)) => listed == key)
}

// Listens for each of the keys, and returns the move for the one that was pressed.
pub fn pressed() -> Move? {
  var found: Move? = none
  for (key, move) in keys {
    if ui.is_pressed(key) { found = move }
  }

  found
}
