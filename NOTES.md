# Notes

## Open questions about the spec
None.

## Rules that must always hold
1. The standings always show what the results and penalties now add up to. Each result counts exactly
   once, whichever grid it's in, unless one of its teams has withdrawn. Then it counts for nobody,
   and reinstating the team restores it exactly.
2. Every team that hasn't withdrawn is listed once, and never below a team with fewer points.
3. Tiebreakers apply in my order. When one separates only some teams, the procedure restarts from
   the first tiebreaker among those still level. Teams share a place only if nothing separates them.
4. In the export, every broken tie has a note under it that says how it was broken.
5. What I typed is never lost without my being told. When a run ends, my changes are in the league's
   file, or I'm told where they are. A file that isn't mine isn't overwritten.
6. A score that I type in the grid, the standings or a tie is recorded in the cursor's cell, as exactly
   the two numbers that I typed, or else it's refused where I can see it and changes nothing.
7. Nothing that I type as the league's name, as an answer to "Who forfeited?", or as refused text
   runs as a command.
8. Adding, renaming or removing a team, changing a penalty or pressing any key in their list, and
   changing how often teams meet all leave every result as it was, and where it was.
9. Two teams never have more results between them than the times that they meet.
10. `F` records exactly as many forfeits as its question said. It never changes a result that's
    already recorded, or a game between two other teams.
11. A team is withdrawn, reinstated or removed, its remaining games forfeited, or a run of undos
    begun, only after I answer `y`. Cancelling leaves the league, undo and redo as they were.
12. Undo gives back exactly the earlier league, and redo the later one.
13. Opening ties and going back leaves me exactly where I was.

## Other rules

### The standings
- A loss is worth nothing. Goals and points are whole numbers up to 999,999.
- A new league has 3 points for a win and 1 for a draw. Its tiebreakers are head-to-head points, goal
  difference and goals scored, and then overall goal difference and goals scored. Away goals, goals
  conceded, wins and forfeits can be added.
- Head-to-head counts the games played so far, even if the tied teams haven't all met.
- A forfeit is a win for the other team, by a score that I choose (3-0 at first), and its goals count
  like any others. If both teams forfeit, both lose and no goals count.
- A penalty is a deduction of points, and can take a team below zero. It doesn't count in
  head-to-head points.
- Teams that share a place are listed by name, and the places after it are skipped: 1, 2=, 2=, 4.
  That order ignores case and accents, and follows no one language's alphabet. The export has a note
  for them too, which says what was tried.
- The total of games is the pairs of teams that haven't withdrawn, times the meetings.

### Teams and grids
- Two teams can't have names that differ only in case.
- Only a team with no penalties, and no results in any grid, can be removed.
- A withdrawn team's results stay in the grid, struck out. They and its penalties are locked until
  it's reinstated.
- A cell is also locked on the diagonal, or opposite the result of a pair's one game in that grid. A
  withdrawal is the reason that's given for a cell that's opposite a result too.
- The meetings can always be raised. They can't be lowered if a grid that would go has a result, or a
  pair has two in a grid that would hold one, even if a team has withdrawn. The refusal names one such
  pair and its grid.
- A league opens on the last grid that has a typed score, even a withdrawn team's, or else the first.
  Forfeits don't count for that.
- `F` is refused for a team that has withdrawn, or has no games left. Where a pair has one game in a
  grid, its forfeit goes in the folding team's row. It moves neither the cursor nor the grid on show.

### Typing
- In the grid, Enter, a paste or any character that isn't a command begins a score, and on a rule's
  line it begins a number. From then on, every character is part of the text, and none is a command.
- Enter, or a key that moves the cursor, records a score if the whole text is two whole numbers with
  one dash, one colon or just spaces between them. Spaces around either are allowed. Any other text,
  even just spaces, stays until it's corrected or Esc cancels it. Empty text changes nothing.
- A slip in a score leaves a mark that gets it refused. A slip is a pasted tab or line break, a key
  such as Tab or Delete, or a digit straight after a refused number. So `21`, Enter, `0-3` isn't
  210-3, but `2`, Enter, `-1` is 2-1. A paste that begins a rule's number gets such marks too.
- A locked cell takes text in the same way, warns from its first character, and refuses it. So does
  anywhere else that no score can go, including the grid of a league with no teams.
- A dialog's field is an ordinary line of text, which ignores a key that has no use there. In a field
  or on the line of the league's name, a paste's line breaks become spaces. Enter on a setting's line
  opens its old value for correcting.
- `g` is a command only in the grid, where with one grid it just says so, and `F` only there and in
  the standings. `t` in the only tie, and `<` and `>` on a tiebreaker that's off, do nothing and
  don't begin text.
- An answer to "Who forfeited?" never means a team's name, so `b` is both even if a team is called B.
  An empty answer is refused, and one that's refused stays to be corrected.

### Questions and undo
- The question for `w`, `x`, `F` or `u` names the team and what would happen to it, or the change
  that would be undone. Any key but an answer or Ctrl-C leaves it open. What would be refused anyway
  is refused with no question.
- Undo goes back to the start of the run, and no further. Each change is one step, such as a new
  number of meetings, a penalty's removal, or one `F`, whose step names the team and the number.
- Redo never asks. It and undo can repeat or take back a withdrawal or a removal, with no question of
  its own.
- Any other key or a paste ends a run of undos, and so does an undo or a redo that's refused.
- Undo and redo leave the same grid on show. If that ceases to exist, the last one left is shown.
- The list of penalties stays open after Delete or Backspace, even when none is left. The next one is
  selected, or the one before if the last was removed.

### The screen
- A score or a forfeit that replaces a different result says what it replaced.
- With several grids, the message for a result or a cleared cell names its grid, as do its undo and
  redo. With one grid, or for `F`, they don't.
- With several grids, a tie's table has a line under each team for its home games in each grid.
- Enter goes back from a tie, just as Esc does.
- On a tiebreaker's line, Enter does what Space does, and Left and Right what `<` and `>` do. One
  that's put back in use goes after the others.
- Typed text that doesn't fit shows its end, after an ellipsis. Anything else that doesn't fit ends
  in one. A tie's games scroll by whole columns.
- In the grid's row labels, the standings and a tie's rows, shortened names that would look the same
  keep their last three characters, as in "Red Lion …s A". That goes by all the league's teams, even
  those that have withdrawn, are scrolled out of sight or aren't in the open tie.

### Files
- Unless teams meet twice, the export's last line says how often they do.
- An export asks before it replaces a file, and never replaces the open league's own.
- A file that doesn't say how often its teams meet has them meet twice. One that has a number of
  meetings or a result that couldn't have been entered is refused.
- A league's file in the working folder can't be a link to somewhere outside it. Name the real file.
- A save that fails is shown, and tried again every two seconds. A file that another program has
  changed is left alone.
- A run that changed the league reads its file back at the end, even after Ctrl-C or a signal. The
  work counts as unsaved if the file differs by a byte, is missing or can't be read, and is printed
  if it can't be kept in the working folder either.
- A run that changed nothing neither checks nor writes at the end. A change that was undone counts
  as a change, and an export doesn't, though exporting a new league creates its file.
