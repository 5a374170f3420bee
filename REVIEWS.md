# Reviews

## 2027-01-08, at b03e073
**No bug found.** All of this was tried on the built program, in a terminal.

- **Play.** 18,000 random actions, against both tempers, in and out of matches, and past the last
  garden's number. They took in 70 finished races, 246 presses of `R` and 330 kills. After each, the
  screen was compared with the save and a separate model: hedges, gardeners, distances, previews and
  scores. The model read a new garden's ages from its weeds, so it knew those only to a quarter.
- **`R`.** Twice in a row, during the rival's preview (its pace starts afresh), under the rules, in
  a small window, and in a match with either gardener first. A paste, F3, Alt-R and mouse reports
  that contain an R don't set it off.
- **Saves.** Cut short at every byte, doubled, nested, and with forbidden moves or scores. Links,
  pipes, folders and odd names. Writes that fail, and 60 kills during bursts of writes. A race of
  100,000 cuts resumes in 0.4 s, and a step in it takes 16 ms.
- **The rest.** Bad options, no terminal, signals, and windows from 1 by 1 to 1000 by 300.

### For the owner to decide
Each of these is as README.md or NOTES.md says, but could hurt a player.

1. **Quitting after a failed write loses play that could have been saved.** Start
   `--garden 7 --save D/F`, move D away, play three turns, move D back and press `q`. "Not being
   saved" shows until then. The program doesn't try again, prints nothing and exits with 0, and F has
   no moves. Should quitting try once more, and say so if that fails?
2. **A forgotten second window can wipe out a match's results.** Start
   `--garden 7 --match 2 --save F`, and then `--save F` in another window. Lose race 1 in the first,
   and quit. One Space in the second puts F back at race 1 and 0–0, with no warning. In the same way,
   any other file that's moved to F during play is overwritten at the next step. The ticket asked
   that the last write win. Should a run notice that F has changed under it?
3. **In a match, `R` mostly does nothing, and doesn't say why.** Lose race 1 of
   `--garden 7 --match 2` and press `R`: the screen doesn't change. It never works in a race that
   the rival starts. Its ticket says that it always works, but the match's ticket forbids that. This
   is the open question in NOTES.md.

### What's called proved
The claims about the file say less than README.md did. In a scratch copy, all 168 claims were still
proved with these three slips in saving.stet:

- A damaged file is taken for a missing one, so a new save replaces it.
- Each change is written without the race's moves.
- A file resumes without its match.

The program makes none of these slips. README.md now gives those jobs as only tested.
