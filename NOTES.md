# Notes

## Open questions about the spec
- **Which hedges can a gardener cut?** The spec doesn't say, so any hedge inside the maze can be cut,
  wherever the gardener stands. With only the hedges beside the gardener, about 3 cuts in 100 sent
  the rival the long way around in trial games. With any hedge, about 20 in 100 did.
- **Distances to what?** The preview's distance is the number of steps from each gardener to their
  own nearest statue, since statues can be collected in any order.
- **Can a gardener skip the cut?** No. You may walk fewer than three steps, or none, but only a cut
  ends a turn.
- **Should going first be made up for?** You always go first, and get a full turn. With the same
  temper on both sides, the first gardener won 57 in 100 trial games if cunning, and 65 if gentle.
  The rival could go first in every other garden, or your first turn could be shorter.
- **Should the rival play to stop a win?** It weighs distances, and doesn't look ahead. When its
  opponent was about to win and a cut could stop that, the cunning rival chose another 1 time in 6.

## Rules that must always hold
1. There's exactly one route between any two squares, so nobody is ever sealed in.
2. A cut opens the hedge that I chose and closes the oldest passage on the new loop. Nothing else in
   the maze changes.
3. The preview tells the truth: the passage that it marks is the one that closes, and the distances
   that it shows are the ones that we both get.
4. My rival plays by my rules: up to three steps, never through a hedge, and then one cut.
5. Only I can collect my statues, by walking onto them, and the first to collect them all wins.
6. The race starts level: my rival's half of the garden is mine, turned around.
7. Taking back a step never undoes a cut or gains me a step.

## Other rules
- You start at the top left. The last statue wins at once, with no cut and no reply.
- No two passages are the same age. A new garden's ages are shuffled, with each passage next in age
  to its opposite.
- Gardeners don't block each other, and neither do their statues. The outer wall can't be cut.
- Bumping into a hedge doesn't use up a step.
- Taking back a step puts back any statue that it collected. The winning step can't be taken back.
  If you stopped walking early, that choice is taken back first.
- A changed distance is green if it's good for you and red if it's bad, whoever makes the cut.
- `n` goes on to the garden with the next number, against the same rival. After the last comes 0.
- The rival previews its cut for a moment before it makes it. Of cuts that suit it equally, it takes
  the first in reading order, so those tend to be along the top of the garden.
- The race waits while the rules are open or the window is too small. It isn't saved when you quit.
