// Undo and redo.
part of app

// Asks first, unless this carries on a run of undos and redos, or there's nothing to undo.
pub fn App.request_undo(edit self) {
  claim old @is_in_undo_run or @book.season.value == old @book.season.value

  if @is_in_undo_run or @book.last_change() is none { @undo() } else { @dialog = :confirm(:undo) }
}

pub fn App.undo(edit self) {
  claim @book.season.value == (old @book).timeline()[max(old @book.position() - 1, 0)]

  if @book.undo() is some(change) {
    @tell("Undone: {change}")
    @is_in_undo_run = true
  } else {
    @warn("There's nothing to undo.")
    @is_in_undo_run = false
  }

  @keep_cursor_in_grid()
}

pub fn App.redo(edit self) {
  spec timeline = (old @book).timeline()
  claim @book.season.value == timeline[min(old @book.position() + 1, timeline.size - 1)]

  if @book.redo() is some(change) {
    @tell("Redone: {change}")
    @is_in_undo_run = true
  } else {
    @warn("There's nothing to redo.")
    @is_in_undo_run = false
  }

  @keep_cursor_in_grid()
}
