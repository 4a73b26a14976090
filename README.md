# crosstable

A league's results as a grid of every team against every other, in the terminal. The standings
beside it follow each score, and every tie is explained.

    stet build
    tmp/main sunday.json            # opens that league, or starts it
    tmp/main sunday.json --print    # prints its standings

With no file named, it uses league.json. Every change is saved at once.

A new league asks for its teams: type each name and Enter, and Enter again to finish. Then move to
where the home team's row meets the away team's column, and type the score.

| Key | Does |
|-|-|
| `2-1` Enter | Records a score, as do `2:1` and `2 1`. Anything else is refused: Backspace corrects it, and Esc cancels it |
| Enter, Delete | Opens a result for correcting, with its score already typed, or clears it |
| `f` | Records a forfeit. In the grid, F forfeited and W won |
| Tab | Switches between the grid and the standings, where a bracket joins tied teams |
| Enter, in the standings | Opens the selected team's tie: the table of games among just those teams, and another for each restart |
| `t` | Goes through all the ties |
| `r` | Sets the league's name, the points and the tiebreakers. Space uses or drops a tiebreaker, and `<` and `>` move it |
| `a` | Adds teams |
| `p` `w` `n` `x` | Penalizes, withdraws or reinstates, renames, or removes the selected team. In the grid, that's the row's team |
| `e` | Exports the standings to a text file in the working folder |
| `u` `U` `?` `q` | Undo, redo, help, quit |

The export has a note under each tie:

    Pos  Team    P  W  D  L  F  A  GD  Pts
    1    Ash     2  1  0  1  6  4  +2    3
    2    Birch   2  1  0  1  2  3  -1    3
    3    Cedar   2  1  0  1  4  5  -1    3
           Ash, Birch and Cedar are level on 3 points. They are equal on
           head-to-head points (3 each). Separated by head-to-head goal
           difference: Ash +2, Birch -1, Cedar -1.
           Birch and Cedar are still level, so the tiebreakers restart with just
           these teams. Separated by head-to-head points: Birch 3, Cedar 0.

## What's proved
For every league and every order of tiebreakers, against the rules as src/rulebook.stet states them:
- A team's totals are the sum of its games, and its points are those from games against teams that
  haven't withdrawn, less its penalties.
- The standings list each team once, in order of place, and no withdrawn team.
- Each place is the one that the tiebreakers give, in order, with a restart among teams still level.
- More points always means a better place.
- Teams share a place only if they end up in a group that no tiebreaker in use separates.
- Withdrawing a team and reinstating it gives back the same league. In between, recording a result
  for it is refused. Recording a result changes no other cell.
- The standings that the screen draws from are those of the current league, after undo and redo too.

An entry that can't be read as a score is refused: that step sets a warning, and leaves the league,
the standings, the cursor and the text as they were.

These cover calculations that finish. That they finish without a crash is only tested.

## What's only tested
- The notes, the tables of a tie, and how the screen and the export lay out the standings.
- The keys, and the screen at any size.
- That a recorded score is the two numbers that were typed, that other text can't be read as one, and
  that a refused arrow key doesn't go on to move the cursor. Random typing is compared with a model.
- Saving and reading back, including a full or failing disk, a power cut, and two copies at once.
- Speed, on a finished league of 200 teams.
