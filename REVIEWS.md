# Reviews

## 2027-01-07, at be246aa
Everything was tried on the built program, in a terminal.

### Bug: typing the league's name on its line can undo the last result, and lose it
**Input.** In a new league, add Ash, Birch and Cedar, and record Ash 2-1 Birch. Press `r`, which
selects "League name". Type `Tuesday League` and Enter, just as you would type a number on any of the
four lines below it. `Saturday League` and `Thursday League` do the same, at any speed of typing.

**Right answer.** The league is renamed, or the text is refused where she can see it. Either way the
2-1 stays. Rule 7 in NOTES.md says that what she typed is never lost without her being told. Rule 12
is met only to the letter, since the `y` is part of a word.

**What it did.** The 2-1 is undone, and league.json is saved with no games. The question and the
"Undone" message both come and go in the middle of the name. The league is still called "League",
there's a new file, league-standings.txtague, and the message that's left is "Exported the standings
to league-standings.txtague". If she then sets the name with Enter first, `U` says "There's nothing
to redo", so the result is gone for good. `Sunday League` keeps the result, but writes the same file.

### For the owner to decide
These follow NOTES.md or README.md, but could hurt.
- **`F` can decide a title by a venue that it made up** (NOTES.md's first question). Have teams meet
  once, with head-to-head points, overall goal difference and overall away goals as the tiebreakers.
  Record Ash 0-0 Birch and Ash 3-0 Cedar, and press `F` on Cedar. Birch is 1st, by "away goals:
  Birch 3, Ash 0". Had Birch been at home, they'd share 1st. Neither the question nor the export says
  that a venue was chosen.
- **Reinstating a team doesn't mention the forfeits that it missed** (the second question). Withdraw
  Birch, press `F` on Cedar, and reinstate Birch. Ash has 6 points from Cedar and Birch has none,
  until she remembers to press `F` again.
- **With one grid, a score replaces another without saying so.** The cursor stays put after Enter, so
  `2-1`, Enter, `0-3`, Enter loses the first card, and the message is just "Ash 0-3 Birch".
- **A word in the grid runs its first letter as a command.** `abandoned`, Enter adds a team called
  "bandoned". It says so, and can be undone.
- **An export can replace another league's file,** after the same question as for an old export.
- **A link in the working folder to a league outside it is refused,** as NOTES.md says. But the
  message gives advice on package.stet and "access is denied", and doesn't say to name the real file.

### Tried, with no bug found
- 400 random seasons typed as keys, against a separate model: 2 to 10 teams, 1 to 6 meetings, any
  order of tiebreakers, forfeits, `F`, penalties, withdrawals, undo and redo. The saved games, the
  export's rows and each "Separated by" matched, and `--print` was the same as the export.
- 200 runs of up to 900 random keys, pastes, bad bytes and resizes from 1 by 1 to 200 by 60. None
  crashed, and each file opened again.
- Names in Japanese and Persian, with emoji, or alike but for their spaces. Pastes with line breaks
  in dialogs. A tie's page that's wider and taller than the screen.
- Files: empty, cut short, piped from `--print`, in a missing folder, behind a link, and replaced or
  removed during a run. Two copies at once, and a terminal closed on a changed file. Exports onto the
  league by a hard or a soft link, and onto a folder or a pipe.
- Opening, recording a score and quitting took 0.3 s for a finished league of 200 teams that meet six
  times, and 2 s for 1,000 teams with no results.
