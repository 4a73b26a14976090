// Undo and redo.
part of app

// Asks first, unless this carries on a run of undos and redos, or there's nothing to undo.
pub fn App.request_undo(edit self) {
  claim old @had_retraced or @book.season.value == old @book.season.value

  if @had_retraced or @book.last_change() is none { @undo() } else { @open(:confirm(:undo)) }
}

pub fn App.undo(edit self) {
  claim @book.season.value == (old @book).timeline()[max(old @book.position() - 1, 0)]

  if @book.undo() is some(change) {
    @tell("Undone: {change}")
    @has_retraced = true
  } else {
    @warn("There's nothing to undo.")
  }

  @keep_cursor_in_grid()
}

pub fn App.redo(edit self) {
  spec timeline = (old @book).timeline()
  claim @book.season.value == timeline[min(old @book.position() + 1, timeline.size - 1)]

  if @book.redo() is some(change) {
    @tell("Redone: {change}")
    @has_retraced = true
  } else {
    @warn("There's nothing to redo.")
  }

  @keep_cursor_in_grid()
}
