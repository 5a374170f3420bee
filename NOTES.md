# Notes

## Open questions about the spec
None.

## Rules that must always hold
1. There's exactly one route between any two squares, so nobody is ever sealed in.
2. A cut opens the hedge that I chose and closes the oldest passage on the new loop. Nothing else in
   the maze changes.
3. The preview tells the truth: the passage that it marks is the one that closes, and the distances
   that it shows are the ones that we both get.
4. My rival plays by my rules: up to three steps, never through a hedge, and then one cut.
5. Only I can collect my statues, by walking onto them, and the first to collect them all wins.
6. The race starts level: my rival's half of the garden is mine, turned around.
7. Taking back a step never undoes a cut or gains me a step.
8. On 16 colors, no statue, gardener, dot or weed has a contrast under 3 to 1.
9. The cunning rival never leaves me a win on my next turn that one of its cuts could have stopped.
10. Wherever the cut that the rival would choose by distances alone is safe, it makes that cut.

## Other rules
- Any inner hedge can be cut, wherever the gardener stands.
- A distance is to that gardener's own nearest statue.
- The cut can't be skipped. You may walk fewer than three steps, or none, but only a cut ends a
  turn.
- In a single race you go first, with a full turn.
- You start at the top left. The last statue wins at once, with no cut and no reply.
- No two passages are the same age. A new garden's ages are shuffled, with each passage next in age
  to its opposite.
- Gardeners don't block each other, and neither do their statues. The outer wall can't be cut.
- Bumping into a hedge doesn't use up a step.
- Taking back a step puts back any statue that it collected. The winning step can't be taken back.
  If you stopped walking early, that choice is taken back first.
- On any terminal with color, the two gardeners' colors differ, and an older passage is never
  lighter than a younger one. In full color, each age has a shade of its own.
- The oldest ground is lighter just behind a statue or a dot, so that they stand out.
- A changed distance is green if it's good for you and red if it's bad, whoever makes the cut.
- `n` goes on to the garden with the next number, against the same rival. After the last comes 0.
- A rival's cut is safe if, after it, no walk of three steps or fewer collects all of your remaining
  statues. The cunning rival chooses by distances among the safe cuts, even if they all lengthen its
  own way, or among all cuts if none is safe. The gentle rival always chooses among all cuts.
- The rival previews its cut for a moment before it makes it. Of cuts that suit it equally, it takes
  the first in reading order, so those tend to be along the top of the garden.
- The race waits while the rules are open or the window is too small. It isn't saved when you quit.
