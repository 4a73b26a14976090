# Notes

## Open questions about the spec
None.

## Rules that must always hold
1. A team's totals are what its results and penalties add up to, and the standings always show the
   grids as they are now.
2. Every team that hasn't withdrawn is listed once, and never below a team with fewer points.
3. Tiebreakers apply in my order. When one separates only some teams, the procedure restarts from
   the first tiebreaker among those still level.
4. Teams share a place only if nothing separates them.
5. A withdrawn team's results count for nobody, and reinstating it restores them exactly.
6. In the export, every broken tie has a note under it that says how it was broken.
7. What I typed is never lost without my being told, and a file that isn't mine isn't overwritten.
8. A score that's recorded is exactly the two numbers that I typed, and anything else is refused
   where I can see it.
9. A refused score changes nothing in the league.
10. Adding, renaming or removing a team, or changing a penalty, leaves every result as it was.
11. Undo gives back exactly the earlier league, and redo the later one.
12. A team is withdrawn, reinstated or removed, its remaining games forfeited, or a run of undos
    begun, only after I answer `y`. Cancelling leaves the league, undo and redo as they were.
13. No key pressed in the list of penalties changes a result.
14. When a run ends, the changes that I made are in the league's file, or I'm told where they are.
15. Two teams never have more results between them than the times that they meet, and changing that
    number never moves or loses a result.
16. Every result counts exactly once, whichever grid it's in, unless one of its teams has withdrawn.
17. A league that meets twice has the standings and export that it had before that could be chosen.
18. `F` never changes a result that's already recorded, or a game between two other teams.
19. `F` records exactly as many forfeits as its question said.
20. Nothing that I type as the league's name, as an answer to "Who forfeited?", or as refused text
    runs as a command.
21. Opening ties and going back leaves me exactly where I was.
22. A score that I type in the grid, the standings or a tie is recorded in the cursor's cell, or
    refused where I can see it.

## Other rules
- A new league has 3 points for a win and 1 for a draw. A loss is always worth nothing.
- Its tiebreakers are head-to-head points, goal difference and goals scored, and then overall goal
  difference and goals scored. Away goals, goals conceded, wins and forfeits can be added.
- Goals and points are whole numbers up to 999,999. For half points, double them all.
- Enter, a paste or any character that isn't a command begins a score, or a line of points in the
  rules. From then on, every printable character that's typed is part of it, and none is a command.
  So is a paste, whose tabs and line breaks become a mark that's refused.
- On the line of the league's name, a paste's line breaks become spaces, as they do in a field.
- In a score, a key that has no use there, such as Tab or Delete, leaves that mark too. A dialog's
  field is an ordinary line of text, which ignores such a key.
- Enter, or a key that moves the cursor, records a score only if the whole text is two whole numbers
  with one dash, one colon or just spaces between them. Spaces around either number are allowed.
- Any other text, even just spaces, is refused, and stays with the cursor until it's corrected or Esc
  cancels it. An empty entry changes nothing.
- A digit that's typed straight after a refused number gets the mark before it, so `21`, Enter, `0-3`
  isn't 210-3. Anything else carries on as usual, so `2`, Enter, `-1` is 2-1.
- A locked cell takes text like any other, and refuses it. It's on the diagonal, of a withdrawn team,
  or opposite a result in a grid that has one game for each pair. A withdrawal is the reason that's
  given if both of the last two apply.
- Text where no score can go follows the rules for a locked cell's, and warns from its first
  character. That includes the grid of a league with no teams.
- `t` is still a command in the only tie, as are `<` and `>` on a tiebreaker that's off, though they
  do nothing there. Any other character that has no use in a pane begins text.
- An entry that's wider than the grid, or than its own line, shows its end, after an ellipsis.
- Whether a shortened name looks like another goes by all the league's teams, even those that have
  withdrawn, are scrolled out of sight or aren't in the open tie.
- Anything else that doesn't fit ends in an ellipsis. A tie's games scroll by whole columns.
- Teams meet from 1 to 6 times, and twice in a new league or a file that doesn't say. A change is one
  step of undo. A cell holds one result, so a team hosts each opponent at most once in each grid.
- Lowering the meetings is refused if a grid that would go has a result, or a pair has two in a grid
  that would hold one, even if a team has withdrawn. The refusal names one such pair and its grid.
- `g` is a command only in the grid, before a score is begun. With one grid it only says so.
- Undo and redo leave the same grid on show. If that ceases to exist, the last one left is shown.
- With several grids, the message for a result or a cleared cell names its grid, as do undo and redo.
  With one grid, they don't.
- Enter goes back from a tie, just as Esc does.
- With several grids, a tie's table has a line under each team for its home games in each grid.
- The total of games is the pairs of teams that haven't withdrawn, times the meetings.
- Unless teams meet twice, the export's last line says how often they do.
- A file is refused if it has a number of meetings or a result that couldn't have been entered.
- A penalty is a deduction of points, and can take a team below zero. It doesn't count in
  head-to-head points.
- The list of penalties stays open after Delete or Backspace, even when none is left. The next one is
  selected, or the one before if the last was removed. Each removal is its own step of undo.
- A forfeit is a win for the other team, by a score that the secretary chooses (3-0 at first). Its
  goals count in every total and tiebreaker, like any others. If both teams forfeit, both lose and
  no goals count.
- An answer to "Who forfeited?" never means a team's name, so `b` is both even if a team is called B.
  An empty answer is refused, and one that's refused stays to be corrected.
- `F` is a command in the grid and the standings, before a score is begun. It's refused for a team
  that has withdrawn, or has no games left against teams that haven't.
- The forfeits from one `F` are one step of undo, which names the team and their number, and no grid.
  The cursor and the grid on show stay where they were.
- Head-to-head counts the games played so far, even if the tied teams haven't all met.
- Teams that share a place are listed by name, and the places after it are skipped: 1, 2=, 2=, 4.
  That order ignores case and accents, and follows no one language's alphabet.
- A shared place gets a note in the export too, which says what was tried.
- A withdrawn team's results stay in the grid, struck out. They and its penalties can't be changed
  until it's reinstated.
- Only a team with no penalties, and no results in any grid, can be removed.
- Two teams can't have names that differ only in case.
- Undo goes back to the start of the run, and no further.
- The question for `w`, `x`, `F` or `u` names the team and what would happen to it, or the change
  that would be undone. What would be refused anyway is refused with no question.
- Undo and redo can take back or repeat a withdrawal or a removal, with no question of its own.
- Any other key or a paste ends a run of undos, and so does an undo or a redo that's refused.
- An export asks before it replaces a file, and never replaces the open league's own.
- A league's file in the working folder can't be a link to somewhere outside it. Name the real file.
- A save that fails is shown, and tried again every two seconds. A file that another program has
  changed is left alone. Work that's still unsaved at the end goes in unsaved-league-N.json in the
  working folder, or failing that is printed, and the exit code is 1.
- A run that changed the league reads its file back at the end, even after Ctrl-C or a signal. If it
  differs by a byte, is missing or can't be read, it's left alone and the work counts as unsaved.
- A run that changed nothing neither checks nor writes at the end. A change that was undone counts
  as a change, and an export doesn't, though exporting a new league creates its file.
