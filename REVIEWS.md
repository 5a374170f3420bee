# Reviews

## 2027-01-08, at b03e073
**No bug found.** All of this was tried on the built program, in a terminal.

- **Play.** 18,000 random actions, against both tempers, in and out of matches, and past the last
  garden's number. They took in 70 finished races, 246 presses of `R` and 330 kills. After each, the
  screen was compared with the save and a separate model: hedges, gardeners, distances, previews and
  scores. The model read a new garden's ages from its weeds, so it knew those only to a quarter.
- **`R`.** Twice in a row, during the rival's preview (its pace starts afresh), under the rules, in
  a small window, and in a match with either gardener first. A paste, F3, Alt-R and mouse reports
  that contain an R don't set it off.
- **Saves.** Cut short at every byte, doubled, nested, and with forbidden moves or scores. Links,
  pipes, folders and odd names. Writes that fail, and 60 kills during bursts of writes. A race of
  100,000 cuts resumes in 0.4 s, and a step in it takes 16 ms.
- **The rest.** Bad options, no terminal, signals, and windows from 1 by 1 to 1000 by 300.

### For the owner to decide
Each of these is as README.md or NOTES.md says, but could hurt a player.

1. **Quitting after a failed write loses play that could have been saved.** Start
   `--garden 7 --save D/F`, move D away, play three turns, move D back and press `q`. "Not being
   saved" shows until then. The program doesn't try again, prints nothing and exits with 0, and F has
   no moves. Should quitting try once more, and say so if that fails?
2. **A forgotten second window can wipe out a match's results.** Start
   `--garden 7 --match 2 --save F`, and then `--save F` in another window. Lose race 1 in the first,
   and quit. One Space in the second puts F back at race 1 and 0–0, with no warning. In the same way,
   any other file that's moved to F during play is overwritten at the next step. The ticket asked
   that the last write win. Should a run notice that F has changed under it?
3. **In a match, `R` mostly does nothing, and doesn't say why.** Lose race 1 of
   `--garden 7 --match 2` and press `R`: the screen doesn't change. It never works in a race that
   the rival starts. Its ticket says that it always works, but the match's ticket forbids that. This
   is the open question in NOTES.md.

### What's called proved
The claims about the file say less than README.md did. In a scratch copy, all 168 claims were still
proved with these three slips in saving.stet:

- A damaged file is taken for a missing one, so a new save replaces it.
- Each change is written without the race's moves.
- A file resumes without its match.

The program makes none of these slips. README.md now gives those jobs as only tested.

## 2027-01-08, at d46e2cb
**No bug found.** This review looked where the one above didn't, again on the built program.

- **Exact ages, and the rival's choices.** 90 whole races against both tempers, 52 of them won, with
  each passage's age read from its shade in full color. A separate model agreed with the closing
  passage, the order of the shades, the distances and the dots in 20,000 previews. It also agreed
  with the rival's steps, and with all 1,118 of its cuts, including how it broke ties.
- **The cursor.** The arrows reached every hedge in one maze from each of those races. Tab went
  around just the cuts that matter on 276 turns, and rightly said that there were none on 185.
- **Races that might never end.** 1,500 races, in five ways of playing, such as standing still, or
  waiting near the last statue. The longest took 28 turns.
- **Colors, as they're sent.** Nine settings of the terminal, including NO_COLOR and no TERM. On 16
  colors, the faintest statue, gardener, dot or weed in 20 gardens has 4.6 to 1 in xterm's palette.
  In VGA's, only the oldest weeds would fall short, at 2.8. With 256 colors or more, no such mark in
  30 gardens is fainter than before the colors were mended.
- **Keys and time.** Eight turns sent at once give the same screen and moves as when they're typed,
  in 30 gardens. The rival keeps its pace under stray keys. Also held keys, CR LF, the keypad's Enter
  and bad UTF-8.
- **The shell.** Ctrl-Z during the rival's preview, `bg`, a resize while it's stopped, and closing
  the terminal. Memory stays under 4 MB over 200 races. README.md's picture is what tmux shows.
- **Saves.** Ten from the version before `R` resume as they were. Names of 255 bytes work, a file
  keeps its mode, and 40 kills left no stray file behind. Of the 1,584 ways to flip one bit of a
  match's save, all are refused but six, which each make another legal save.

Not tried: a file or folder that the player may not write, since the review ran as root.

### For the owner to decide
None of these breaks a written rule. The three questions above are still open.

1. **Your statues are fainter on 256 colors than on 16.** Start `--garden 0` with
   TERM=xterm-256color and no COLORTERM. Your statue at (5,0) and your dot at (4,0) have a contrast
   of 2.4 to 1, where 16 colors give 7.5. That's the statue that the ticket on fading was about. It
   had 1.9 here before. Should 3 to 1 hold on 256 colors too?
2. **A doubled Enter costs a turn.** Start `--garden 7 --match 2`, and press Enter twice, 30 ms
   apart. That gives up three steps and cuts (1,0)-(1,1), too fast to read the preview. Neither `u`
   nor, in a match, `R` takes it back. A held Enter does so turn after turn. Should a cut have to be
   on the screen for a moment before Enter makes it?
3. **A paste that never ends locks the keyboard.** Send the bytes that begin a paste, `ESC [200~`,
   and not those that end it. No key works after that, even Ctrl-C, and it was still so 15 seconds
   later. Another paste frees it, and SIGTERM ends it. It isn't counted as a bug, since it takes a
   terminal that loses the end of a paste. Is that worth a time limit?
