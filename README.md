# crosstable

crosstable is a full-screen terminal program for the secretary of an amateur league. You type each
result into a grid of every team against every other, and the standings beside it follow at once.
When teams are level on points, it applies your tiebreakers, starts them again among any teams that
are still level, and explains each step on the screen and in the standings that you export.

## A first league
Build the program in this folder, and start it in an empty one:

    stet build
    mkdir tmp/sunday
    cd tmp/sunday
    ../main

It asks for the teams, and then shows the grid, with a row for each home team and a column for each
away team. Press these keys, in order:

| Keys | What happens |
|-|-|
| `Ash` Enter `Birch` Enter `Cedar` Enter | The three teams are added. |
| Enter | A blank name finishes the list, and the cursor is on Ash v Birch. |
| `3-0` Enter | Ash beat Birch 3-0. |
| Down, Right, `2-0` Enter | Birch beat Cedar 2-0. |
| Down, Home, `4-3` Enter | Cedar beat Ash 4-3, so all three have 3 points. |
| `e` Enter | The standings are exported to league-standings.txt. |
| `q` | The program ends. |

Now `cat league-standings.txt` shows how the tie was broken:

    League
    3 of 6 games played

    Pos  Team   P  W  D  L  F  A  GD  Pts
    1    Ash    2  1  0  1  6  4  +2    3
    2    Birch  2  1  0  1  2  3  -1    3
    3    Cedar  2  1  0  1  4  5  -1    3
           Ash, Birch and Cedar are level on 3 points. They are equal on
           head-to-head points (3 each). Separated by head-to-head goal
           difference: Ash +2, Birch -1, Cedar -1.
           Birch and Cedar are still level, so the tiebreakers restart with just
           these teams. Separated by head-to-head points: Birch 3, Cedar 0.

    Points: 3 for a win and 1 for a draw. A forfeit is scored 3-0.
    Tiebreakers, in order: head-to-head points, head-to-head goal difference,
    head-to-head goals scored, overall goal difference, overall goals scored.

Every change was saved at once in league.json, so `../main` carries on where you left off. To use
another file, name it, as in `../main cup.json`. Add `--print` to print the standings without opening
the screen.

## Keys
| Key | What it does |
|-|-|
| Arrows | They move, as do Home, End, Page Up and Page Down. |
| `2-1` Enter | This records a score, as do `2:1` and `2 1`. Anything else is refused, until Backspace corrects it or Esc cancels it. |
| Enter | In the grid, it opens a result for correcting, with its score already typed. |
| Delete, Backspace | Either one clears a result. |
| `f` | It records a forfeit. Answer `home`, `away` or `both`, or just `h`, `a` or `b`, and press Enter. In the grid, F forfeited and W won. |
| `g` | It shows the next grid, if teams meet more than twice. |
| Tab | It switches between the grid and the standings, where a bracket joins tied teams. |
| Enter | In the standings, it opens the selected team's tie: the table of games among just those teams, and another for each restart. |
| `t` | It goes through all the ties. Esc goes back to just where you were. |
| `r` | It opens the rules: the league's name, the points, the times teams meet and the tiebreakers. Space uses or drops a tiebreaker, `<` and `>` move it, and Esc goes back to the grid. |
| `a` | It adds teams. |
| `p` `w` `n` `x` | These penalize, withdraw or reinstate, rename, and remove the selected team. In the grid, that's the row's team. |
| `F` | It forfeits all the selected team's remaining games. |
| `e` | It exports the standings to a text file in the working folder. |
| `u` `U` | These undo and redo. |
| `?` `q` | These list the keys, and quit. |

`w`, `x`, `F` and `u` ask first. `y` goes ahead, and `n` or Esc cancels. A `u` straight after an undo
or a redo doesn't ask, so three steps back is `u` `y` `u` `u`.

Scores go in the grid. In the standings, in a tie or on a tiebreaker's line, text that doesn't begin
with a command is shown under the panes and refused, and Esc cancels it. On the "League name" line of
the rules, whatever you type begins a new name, so no character is a command there.

## Other kinds of season
**Teams can meet from one to six times.** They meet twice until you change "Times teams meet" in the
rules. Each two meetings have a grid, with a home game for each team, and an odd number adds a last
grid with one game for each pair. Enter that game in the row of whoever was at home. The opposite cell
then shows × and is locked, so the game can't be entered both ways round.

**If a team folds,** `w` withdraws it, and its results count for nobody until you reinstate it. To let
them stand and award its other games to its opponents, press `F` instead. That records an ordinary
forfeit for each game that it has left, in every grid. It leaves out games against a team that has
withdrawn, so press `F` again if you reinstate that team.

## Limits
- Commands are single keys, so a word that begins with a command's letter runs that command. In the
  grid, `abandoned` and Enter adds a team called "bandoned". What follows the `y` of `yes` runs too,
  so its `e` opens an export.
- If two teams fold, the second wins the games between them until you correct those, since the first
  `F` has already filled them.
- Long names are shortened on the screen, where names that are alike at both ends, or have too little
  room, may look the same. So may column headings. The export has every name in full.
- If you changed anything, the program checks at the end that the file still holds what it last saved.
  If not, it leaves the file alone, keeps your version in unsaved-league-N.json, says so and exits
  with 1. It can't tell why the file changed, so this also happens when a second copy has rightly
  carried on from yours. A kill or a power cut leaves no time for the check.

## What's proved
`stet prove` proves these for every league, as long as the program doesn't crash or hang.

- **The standings.** They list each team that hasn't withdrawn once, with the points that its results
  and penalties add up to, in the place that the tiebreakers and their restarts give it. Teams share a
  place only if nothing separates them. The places and points are never out of date.
- **The ties.** The record that the notes are written from has just the rounds of tiebreakers that each
  team went through, and never contradicts the table.
- **Scores.** Once a score's text has been typed, it goes in the cursor's cell as just those two
  numbers. Other text, or a score where none can go, gets a warning and leaves the league as it was.
- **Changes.** Changing a team, a penalty, the points or the times that teams meet leaves every result
  as it was. No pair has more results than meetings. Withdrawing a team and reinstating it gives back
  the same league, and undo and redo give back exactly the earlier and the later one.
- **Questions.** Apart from undo and redo, it takes a `y` to withdraw, reinstate or remove a team, or
  to forfeit its remaining games. `F` fills just those games, and changes no recorded result.
- **Files.** A save replaces the league's file only if it holds what this run read or wrote, and an
  export checks that it isn't replacing that file. Changes that aren't in the file when a run ends are
  put in a new file or printed. This trusts the file library to do what it says.

`stet prove --list-claims` gives these and the smaller claims exactly.

## What's only tested
`stet test --scripts` tests the rest, by examples and by comparing random leagues and keys with plain
models.

- **What you read** is only tested. That's the words of the notes, the columns from P to GD, a tie's
  tables, the messages and the screen at any size.
- **What the keys do** is only tested. That includes that each gives the right command, that typed text
  loses no character and never runs as a command, that a question names the right team or change, and
  that a run of undos, or an export that replaces a file, needs a `y`.
- **Opening a saved league as it was** is only tested, and so is saving each change at once, with a
  failing disk, a power cut, a signal or two copies running.
- **That it doesn't crash or hang** is only tested, on leagues of up to 200 teams that meet six times.
