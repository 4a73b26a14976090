# Notes

## Open questions about the spec
- **What is a penalty?** It's taken to be points deducted from a team, and not a shoot-out.
- **What is a forfeit worth?** It's taken to be a win for the other team, by a score that the
  secretary chooses (3-0 at first). If both teams forfeit, both lose and no goals count.
- **Should head-to-head wait until the tied teams have all met?** It doesn't. It counts the games
  that they have played so far.
- **Can a team host the same opponent twice?** No, since a cell holds one result.

## Rules that must always hold
1. A team's totals are what its results and penalties add up to, and the standings always show the
   grid as it is now.
2. Every team that hasn't withdrawn is listed once, and never below a team with fewer points.
3. Tiebreakers apply in my order. When one separates only some teams, the procedure restarts from
   the first tiebreaker among those still level.
4. Teams share a place only if nothing separates them.
5. A withdrawn team's results count for nobody, and reinstating it restores them exactly.
6. In the export, every broken tie has a note under it that says how it was broken.
7. What I typed is never lost without my being told, and a file that isn't mine isn't overwritten.
