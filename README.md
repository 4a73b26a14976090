# crosstable

A league's results as a grid of every team against every other, in the terminal. The standings
beside it follow each score, and every tie is explained.

    stet build
    tmp/main sunday.json            # opens that league, or starts it
    tmp/main sunday.json --print    # prints its standings

With no file named, it uses league.json. Every change is saved at once.

If you changed anything, it checks at the end that the file still holds what it last saved. If not,
it leaves the file alone, keeps your version in unsaved-league-N.json, says so and exits with 1. It
can't tell why the file changed, so this also happens when a second copy has rightly carried on from
yours. A kill or a power cut leaves no time for the check.

A new league asks for its teams: type each name and Enter, and Enter again to finish. Then move to
where the home team's row meets the away team's column, and type the score. A score or a forfeit that
replaces a different result says what it replaced, and `u` brings that back.

| Key | Does |
|-|-|
| `2-1` Enter | Records a score, as do `2:1` and `2 1`. Anything else is refused: Backspace corrects it, and Esc cancels it |
| Enter, Delete | Opens a result for correcting, with its score already typed, or clears it. Backspace clears it too |
| `f` | Records a forfeit: answer `home`, `away` or `both`, or just `h`, `a` or `b`, and Enter. In the grid, F forfeited and W won |
| `g` | Shows the next grid, if teams meet more than twice |
| Tab | Switches between the grid and the standings, where a bracket joins tied teams |
| Enter, in the standings | Opens the selected team's tie: the table of games among just those teams, and another for each restart |
| `t` | Goes through all the ties. Esc goes back to the grid or the standings, just where you were |
| `r` | Sets the league's name, the points, the times teams meet and the tiebreakers. Space uses or drops a tiebreaker, and `<` and `>` move it |
| `a` | Adds teams |
| `p` `w` `n` `x` | Penalizes, withdraws or reinstates, renames, or removes the selected team. In the grid, that's the row's team |
| `F` | Forfeits all the selected team's remaining games |
| `e` | Exports the standings to a text file in the working folder |
| `u` `U` `?` `q` | Undo, redo, help, quit |

`w`, `x`, `F` and `u` ask first. `y` goes ahead, Esc or `n` cancels, and other keys but Ctrl-C leave
the question open. A `u` straight after an undo or a redo doesn't ask, so three steps back is `u` `y`
`u` `u`. Redo never asks.

On the "League name" line of the rules, whatever you type or paste begins a new name, so no character
is a command there. Enter sets it, and Esc cancels. Enter alone opens the old name for correcting.

Scores go in the grid. In the standings, in a tie or on a tiebreaker's line, a paste or any character
that isn't a command begins a line of text under the panes. Enter and the arrows refuse it, none of
it runs as a command, and Esc cancels it.

A name that doesn't fit is shortened. In the grid's row labels, the standings and a tie's rows, names
that would then look the same keep their last three characters, as in "Red Lion …s A". Names that are
alike at both ends, or have too little room, may still look the same, and so may column headings.
The export has every name in full.

The export has a note under each tie:

    Pos  Team    P  W  D  L  F  A  GD  Pts
    1    Ash     2  1  0  1  6  4  +2    3
    2    Birch   2  1  0  1  2  3  -1    3
    3    Cedar   2  1  0  1  4  5  -1    3
           Ash, Birch and Cedar are level on 3 points. They are equal on
           head-to-head points (3 each). Separated by head-to-head goal
           difference: Ash +2, Birch -1, Cedar -1.
           Birch and Cedar are still level, so the tiebreakers restart with just
           these teams. Separated by head-to-head points: Birch 3, Cedar 0.

## Teams that meet once, or more than twice
Teams meet twice until you say otherwise. For three meetings, press `r`, go down to "Times teams
meet", and type `3`, Enter and Esc. It can be from 1 to 6.

Each two meetings have a grid, with a home game for each team. An odd number adds a last grid with
one game for each pair, so three meetings have two grids. Enter the first two games between Ash and
Birch in grid 1, press `g`, and enter the third in the row of whoever was at home:

    ╭ Results, grid 2 of 2: home ↓  away → ─╮
    │          1    2    3                  │
    │         Ash Birc Ceda                 │
    │1 Ash    ░░░  0-4   ·                  │
    │2 Birch   ×   ░░░   ·                  │
    │3 Cedar   ·    ·   ░░░                 │

The × is locked until the 0-4 is cleared, so a card can't be entered both ways round. Teams that
meet once have just a grid like this one. A league opens on the last grid that has a typed
score, even a withdrawn team's, or else the first. Forfeits don't count for that.

The standings and the tiebreakers count every grid, and a tie's page has each team's home games in
each. The export ends with a line such as "Each pair of teams meets 3 times."

You can raise the number at any time. Lowering it is refused while a result would have no place,
and the refusal names a pair and the grid to look in.

## A team that folds
Withdrawing a team strikes its results out. To let them stand, and award its other games to its
opponents, select it and press `F`. That asks, as in "Forfeit Cedar's 3 remaining games?", and `y`
puts a forfeit in each empty cell of its row and column, in every grid. They're ordinary forfeits,
which you can correct or clear one by one, and `u` takes back the whole lot.

Where a pair has one game in a grid, the forfeit goes in the folding team's row, as its home game.
Games against a team that has withdrawn are locked, so they stay empty and aren't in the number. If
you reinstate that team, press `F` again.

## Two limits
- Commands are single keys, so a word that begins with a command's letter runs that command: in the
  grid, `abandoned` and Enter adds a team called "bandoned". So does what follows the `y` of `yes`,
  whose `e` opens an export.
- If two teams fold, the second wins the games between them until you correct those, since the first
  `F` has already filled them.

## What's proved
The proofs cover calls that finish. That they finish without a crash is only tested.

**The standings,** for every league and every order of tiebreakers, against the rules as
src/rulebook.stet states them:
- A team's totals are the sum of its games, and its points are those from games against teams that
  haven't withdrawn, less its penalties.
- A result in any grid counts once for each of its two teams, and for no other. If one of the two
  has withdrawn, it counts for nobody in the standings.
- The standings list each team once, in order of place, and no withdrawn team.
- Each place is the one that the tiebreakers give, in order, with a restart among teams still level.
- More points always means a better place.
- Teams share a place only if they end up in a group that no tiebreaker in use separates.
- The places and points are always those of the current league, after undo and redo too.

The columns from P to GD use the proved sums, but that they add up the right games, leaving out a
withdrawn team's, is only tested.

**The ties** that the notes and the tie pages are drawn from, against src/tie_rulebook.stet. A round is
one run through the tiebreakers: the first, or a restart.
- Teams with equal points have exactly one tie, which spans just their rows of the table.
- A tie records every round that each of its teams went through, in that order, and no others. Each
  has the right teams, place and deciding tiebreaker.
- No round contradicts the table. A better figure on its deciding tiebreaker means a better place,
  and teams that it can't separate all have the place that it names.

Putting a tie into words and tables is only tested, and so is the order of restarts that have no team
in common.

**Changes to the league:**
- Adding, renaming, removing, withdrawing or reinstating a team, or changing a penalty, leaves every
  result in its grid between the same two teams, and every other team's name and penalties as they
  were.
- Two teams never have more results between them than the times that they meet.
- Changing the meetings leaves every result in its cell. Raising them always works, and lowering them
  is refused just when a result would have no place. The number that's typed is the one that's set,
  or else there's a warning and no change.
- A penalty takes off just the points that were typed, or else there's a warning and no change.
- No key in the list of penalties changes a result, and only Esc leads from it back to the grid or
  the standings.
- The points for a win or a draw, and the goals for a forfeit, become the number that was typed for
  that rule. No other rule, team or result changes, and text that isn't a number changes no rule.
- A team can be removed just when it has no penalties, and no results in any grid.
- On any screen, nothing but `y` withdraws, reinstates or removes a team, apart from undo and redo.
- A withdrawn team's results and penalties can't be changed. Withdrawing a team and reinstating it
  gives back the same league.
- No team has a result against itself, and no two names differ only in case. That relies on the
  library's way of comparing names.
- Undo gives back exactly the league before the last change, and redo the one after it, however many
  steps are taken. A new change drops only what could have been redone. One that's refused, or that
  changes nothing, leaves the league and its history as they were.

**Entering a result,** once its text has been typed:
- Text is read as a score just when it's two whole numbers up to 999,999, with a dash, a colon or
  spaces between them.
- That score goes in the cursor's cell of the current grid with the home team's goals first, and
  nothing else in the league changes. The same goes for a forfeit, or clearing a cell. If the cell is
  locked, as it is opposite a pair's one game, there's a warning and no change.
- An empty entry leaves the league alone. Any other text is refused, as is a score in a locked cell
  or outside the grid. A refusal gives a warning, and leaves the league, the standings, the cursor
  and the text as they were.
- "Who forfeited?" changes the league only at Enter. An answer that isn't understood gives a warning,
  and stays in the open question. Which words mean which forfeit is only tested.

**Where you are:**
- Opening a tie, going on to the next and going back leave the league, the grid on show, the cursor
  and the selected team as they were, and going back leads to the pane that you came from. That no
  other key in a tie moves them is only tested.
- A league opens on the last grid that has a score, or else the first.

**Forfeiting a team's remaining games:**
- On any screen, it's only done at a `y`, apart from redo. Asking leaves the league as it was.
- Each game that the selected team has left becomes a forfeit by that team, and nothing else in the
  league changes. So no recorded result does, nor a game between two other teams.
- Afterwards it has all its games against every opponent, unless one of the two has withdrawn.
- It records as many forfeits as it counts games left. That the question and the message show that
  count is only tested.

**Files,** as far as the calls to the file library, which is trusted to do what it says:
- Only a save, an export and the rescue of unsaved work write files. The rescue never replaces one.
- A save replaces the league's file only on condition that it holds what this run read or wrote. A
  file that can't be read as a league isn't opened for editing.
- An export replaces a file only if it's told to, and after checking that it isn't the league's own.
  That it takes your `y` to tell it so is only tested.
- A save counts as done only if it wrote the current league.
- When a run that changed the league ends, even because the terminal failed, it checks that the file
  holds what it saved. If not, the league is put in a new file or printed. A run that changed nothing
  writes no file at the end.

That the saved text has every team, result, penalty and rule, and opens again as the same league, is
only tested.

## What's only tested
- The words and figures of the notes, the tables of a tie, and the rows on the screen and in the
  export, including that tied teams are listed by name. These are compared with a plain model on
  random leagues of up to seven teams, which meet from one to six times. The export's footnotes, the
  count of games played and the grid have examples.
- Which grid is on show, against a model as `g`, the meetings, undo and redo change it. The title,
  and the messages that name a grid, a pair or a result, have examples. What a result says that it
  replaced is tried for each kind of result in every grid.
- That a file from before the meetings could be chosen opens and prints as it did, and that one with
  a number or a result that couldn't have been entered is refused.
- That each key gives the right command, and that adding, renaming, removing or penalizing a team
  goes ahead when it should. Random commands, undo and redo are compared with a model. Setting the
  points, ordering the tiebreakers and writing an export have examples.
- That the `y` answers a question that names the right team or change, that a run of undos needs
  one, and that any other answer changes nothing. Keys are pressed at random in every pane.
- That `F` asks about the selected team and as many games as it then forfeits, or says that none are
  left, and that it's one step of undo. It's among the random commands and keys. That the cursor
  stays where it was has examples.
- That an open dialog keeps its keys from the pane behind it, and which penalty is selected after
  one is removed.
- That the text in a cell is what was typed, with no key dropped before or within it, and that a
  refused arrow key doesn't go on to move the cursor. Random typing is compared with a model, and
  cards with a slip are typed without regard to the warnings.
- That nothing typed as the league's name, as an answer to "Who forfeited?" or as refused text runs
  as a command, on random words. That a score is recorded or refused in sight, after random keys.
- The screen at any size, and that from 20 columns up, a number is whole or ends in an ellipsis.
- How names are shortened, against a plain model at 60 to 140 columns.
- That each change is saved at once and reads back, including a full or failing disk, a power cut, a
  signal, and two copies at once.
- The message and the exit code when work has gone from the file, for each way of ending a run.
- Speed, on a finished league of 200 teams that meet twice, or six times.
