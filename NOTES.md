# Notes

## Rules that must always hold
These hold in every race, whoever goes first, and whether it's new or resumed.

1. There's exactly one route between any two squares, so nobody is ever sealed in.
2. A cut opens the hedge that I chose and closes the oldest passage on the new loop. Nothing else in
   the maze changes.
3. The preview tells the truth: the passage that it marks is the one that closes, and the distances
   that it shows are the ones that we both get.
4. My rival plays by my rules: up to three steps, never through a hedge, and then one cut.
5. Only I can collect my statues, by walking onto them, and the first to collect them all wins.
6. The race starts level: my rival's half of the garden is mine, turned around.
7. Taking back a step never undoes a cut or gains me a step.
8. On 16 colors, 256 or full color, no statue, gardener, dot or weed has a contrast under 3 to 1.
   Behind the open rules, that applies to the colors before the terminal dims them.
9. My rival makes the cut that's best by distances, but the cunning one chooses among the safe cuts
   whenever there are any. A cut is safe if, after it, no walk of three steps or fewer collects all
   of my remaining statues.
10. In a match, every race that's begun is played to its end before another begins, and counts once,
    for its winner. We go first by turns.
11. A race that's started again keeps its garden's number and the rival's temper, and nothing of the
    earlier try: the same moves give the same race as they would have the first time.
12. Stopping and resuming changes nothing: the same moves give the same races and score as in one
    sitting. It never undoes a saved cut, or gains anyone a step.
13. With `--save`, each step, step taken back, cut, new race and race started again is in FILE before
    the screen shows it. Otherwise the screen says that play isn't being saved, and when I quit, my
    latest play is written or I'm told that it couldn't be. FILE is always a whole save.
14. A run never overwrites a save that it hasn't seen.
15. A refusal leaves FILE as it was. Without `--save`, no file is read or written.

## Other rules

### A race
- Any inner hedge can be cut, wherever the gardener stands. The outer wall can't.
- The cut can't be skipped. You may walk fewer than three steps, or none, but only a cut ends a
  turn.
- You start at the top left. The last statue wins at once, with no cut and no reply.
- No two passages are the same age, and a new garden's ages are shuffled.
- Gardeners don't block each other, and neither do their statues.
- Bumping into a hedge doesn't use up a step.
- If you stopped walking early, that choice is taken back before any step.
- After the garden with the last number comes garden 0.
- The rival previews its cut for a moment before it makes it. Of cuts that suit it equally, it takes
  the first in reading order, so those tend to be along the top of the garden.

### The screen and the keys
- On any terminal with color, the two gardeners' colors differ, and an older passage is never
  lighter than a younger one. In full color, each age has a shade of its own.
- The oldest ground is lighter just behind a statue or a dot, so that they stand out.
- A changed distance is green if it's good for you and red if it's bad, whoever makes the cut.
- A message goes at an arrow or its letter, Space, Enter, `u` or Backspace, at a Tab while you aim,
  when a race starts, and when the rival steps, aims or cuts.
- Enter cuts at once, however briefly the preview was shown. Fast keys do what slow keys do.
- A paste is ignored until the terminal ends it, with no time limit.
- The race waits while the rules are open or the window is too small. A window that's too small
  shows neither the race nor the match.
- In a match, the last line doesn't offer `R`, and it never works in a race that the rival starts.
- A finished race keeps its number on the screen until `n`. A match's final score gives your wins
  first, whoever won.

### Saving
- FILE has to be an ordinary file, or a link to one. A pipe or a device is refused.
- A file that began in a random garden also resumes with that garden's number as `--garden`.
- A save is refused unless legal moves lead to its position from the start of its garden, and its
  score fits the number of gardens played. The rival's past moves have to be legal, but needn't be
  the ones that it would choose.
- Only a step, a step taken back, a cut, a new race or an `R` that undoes a move writes to a file
  that exists. Resuming and aiming don't, and ending does only if the last write failed. So a file
  that can be read but not written resumes, and the warning comes with the first change.
- If a write lands but the disk fails to sync it, the file has the new save, but the write counts as
  failed.
- FILE is compared byte for byte. Another run's save counts as a change even if it has the very move
  that this run was about to write.
- If two runs begin one FILE at the same instant, one makes it, and the other treats it like any FILE
  that exists.
