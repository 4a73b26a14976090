# Reviews

## 2027-01-07, at be246aa
Everything was tried on the built program, in a terminal.

### Bug: typing the league's name on its line can undo the last result, and lose it
**Input.** In a new league, add Ash, Birch and Cedar, and record Ash 2-1 Birch. Press `r`, which
selects "League name". Type `Tuesday League` and Enter, just as you would type a number on any of the
four lines below it. `Saturday League` and `Thursday League` do the same, at any speed of typing.

**Right answer.** The league is renamed, or the text is refused where she can see it. Either way the
2-1 stays. Rule 7 in NOTES.md says that what she typed is never lost without her being told. Rule 12
is met only to the letter, since the `y` is part of a word.

**What it did.** The 2-1 is undone, and league.json is saved with no games. The question and the
"Undone" message both come and go in the middle of the name. The league is still called "League",
there's a new file, league-standings.txtague, and the message that's left is "Exported the standings
to league-standings.txtague". If she then sets the name with Enter first, `U` says "There's nothing
to redo", so the result is gone for good. `Sunday League` keeps the result, but writes the same file.

### For the owner to decide
These follow NOTES.md or README.md, but could hurt.
- **`F` can decide a title by a venue that it made up** (NOTES.md's first question). Have teams meet
  once, with head-to-head points, overall goal difference and overall away goals as the tiebreakers.
  Record Ash 0-0 Birch and Ash 3-0 Cedar, and press `F` on Cedar. Birch is 1st, by "away goals:
  Birch 3, Ash 0". Had Birch been at home, they'd share 1st. Neither the question nor the export says
  that a venue was chosen.
- **Reinstating a team doesn't mention the forfeits that it missed** (the second question). Withdraw
  Birch, press `F` on Cedar, and reinstate Birch. Ash has 6 points from Cedar and Birch has none,
  until she remembers to press `F` again.
- **With one grid, a score replaces another without saying so.** The cursor stays put after Enter, so
  `2-1`, Enter, `0-3`, Enter loses the first card, and the message is just "Ash 0-3 Birch".
- **A word in the grid runs its first letter as a command.** `abandoned`, Enter adds a team called
  "bandoned". It says so, and can be undone.
- **An export can replace another league's file,** after the same question as for an old export.
- **A link in the working folder to a league outside it is refused,** as NOTES.md says. But the
  message gives advice on package.stet and "access is denied", and doesn't say to name the real file.

### Tried, with no bug found
- 400 random seasons typed as keys, against a separate model: 2 to 10 teams, 1 to 6 meetings, any
  order of tiebreakers, forfeits, `F`, penalties, withdrawals, undo and redo. The saved games, the
  export's rows and each "Separated by" matched, and `--print` was the same as the export.
- 200 runs of up to 900 random keys, pastes, bad bytes and resizes from 1 by 1 to 200 by 60. None
  crashed, and each file opened again.
- Names in Japanese and Persian, with emoji, or alike but for their spaces. Pastes with line breaks
  in dialogs. A tie's page that's wider and taller than the screen.
- Files: empty, cut short, piped from `--print`, in a missing folder, behind a link, and replaced or
  removed during a run. Two copies at once, and a terminal closed on a changed file. Exports onto the
  league by a hard or a soft link, and onto a folder or a pipe.
- Opening, recording a score and quitting took 0.3 s for a finished league of 200 teams that meet six
  times, and 2 s for 1,000 teams with no results.

## 2027-01-07, at 7961377
The code is as it was above, so that review's bug still stands. This one looked at moving between the
panes, at commands in combination, and at the machine around the program. Everything was tried on the
built program, in a terminal.

### Bug: a score that's typed after looking at a tie is dropped, with no warning
**Input.** In a new league, add Ash, Birch and Cedar. In Ash v Birch, press `t` to see the tie, and
Esc, which the screen calls "back". The grid is on show again. Type `2-1` and Enter.

**Right answer.** Ash 2-1 Birch is recorded, or she's told that it wasn't. Rule 7 in NOTES.md says
that what she typed is never lost without her being told, and rule 8 that what isn't recorded is
refused where she can see it.

**What it did.** Esc went to the standings, and not back to the grid. The `2-1` isn't shown, recorded
or refused, and Enter opens the tie again. league.json has no games. If she ends each score with an
arrow key, as the grid allows, card after card goes the same way while the selection moves. The signs
are only that the standings are wider and have the highlight, and that no score appears. It's the
same after Tab, where Enter on a team that's level with nobody says just "Ash isn't in a tie."
No result that's already recorded is harmed.

### For the owner to decide
None of these breaks a written rule, but they could hurt.
- **Looking at a tie moves the grid's cursor to another game.** Record Ash 2-1 Birch and Cedar 1-0
  Ash, and go to Cedar v Birch. Press `t`, Esc and Tab, and type `4-4`, Enter. The cursor had moved to
  Ash v Birch, so the 4-4 replaces the 2-1. With one grid, the message is just "Ash 4-4 Birch". `u`
  brings the 2-1 back, but only until she quits.
- **Answering "Who forfeited?" with the word `away` withdraws the home team.** In Ash v Birch, press
  `f` and type `away`. The `a` records Birch's forfeit, and the `w` and `y` withdraw Ash. It says
  "Withdrew Ash", and can be undone. Likewise `yes`, Enter at "Are you sure?" goes ahead, and then
  exports to league-standings.txts. These are akin to the first review's bug.
- **After `F`, a league opens on its last grid, however early in the season it is.** With four
  meetings, record Ash 2-1 Birch in grid 1, press `F` on a fourth team, quit and reopen. Grid 2 is on
  show, where Ash v Birch has "no result", so a card that's entered again would count twice.
- **When two teams fold, the second wins the games between them.** With four teams and no results,
  press `F` on Cedar and then on Dale. Dale has two wins and 6 points, and Cedar has none. The other
  order gives them to Cedar, and neither question mentions it.
- **Space twice on a tiebreaker changes the order.** Dropping head-to-head points and using it again
  takes it from 1st to 5th. The list shows that, but the message is "Now using head-to-head points".
- **Enter on a rule keeps its old value, and typing adds to it.** On "Points for a win", `2`, Enter
  sets 2, but Enter, `2`, Enter sets 32. The field and the message do show 32.
- **A league in a linked folder is refused too.** If Dropbox in the working folder is a link to
  somewhere else, `Dropbox/league.json` gets "access is denied", and so does its whole path. That
  same whole path works from another folder. NOTES.md speaks only of a file that's a link.

### Tried, with no bug found
- Writes that fail, by a limit on the size of files. The league's file stayed whole, the screen said
  "Not saved", and it saved by itself once the limit was lifted. If it wasn't, the export was refused
  and the league was printed at the end, with exit code 1. I didn't try a power cut.
- 60 kills amid a stream of scores. The file opened each time, and nothing was left beside it.
- The working folder renamed or removed during a run, a file that another program has locked, a
  private file, which stayed private, and a league outside the working folder.
- Files with a byte-order mark and Windows line ends, which open. An unknown or repeated field, a
  penalty of nothing, and the same league twice in one file, which are refused.
- Ctrl-Z and Ctrl-L in the middle of a score, `NO_COLOR`, other values of `TERM`, and input or output
  that isn't a terminal. Help on a short screen scrolls with Page Down, though not with the arrows.
- Penalties of nothing, abandoned and begun again, or pasted with a tab or a line break in the number.
- Exports of leagues with odd or very long names. The suggested file name loses the vowel marks of
  Hindi and Thai, but works.
- A whole season of 40 teams typed in one run, and then all 1,560 results undone and redone. Every
  score was in its cell, and the file came back byte for byte. That took 25 s in all.
