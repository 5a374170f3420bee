# The Hedge Grows Back

A race through a hedge maze, in your terminal. Collect your five statues before the program's
gardener collects theirs. On a turn you walk up to three steps, and then cut any one hedge. That
makes a loop, and the oldest passage on the loop grows shut, perhaps sending your rival the long way
around. Every cut is previewed before you make it. You go first, with a full turn, which is an
advantage: when two gardeners play alike, the first wins about 6 races in 10.

    stet build
    tmp/main
    tmp/main --garden 7 --rival gentle

A garden's number always gives the same maze. A `gentle` rival thinks only of its own way, though
its cuts sometimes lengthen yours. The usual `cunning` one also tries to slow you down. If a cut can
stop you from winning on your next turn, it makes such a cut, even if that lengthens its own way.

The window needs 80 columns and 22 rows. The ages of passages show best with 256 colors or more.
With 16, every statue, gardener, dot and weed has a contrast of at least 3 to 1 with its background.
That's the WCAG ratio in xterm's usual palette, so a terminal with another palette may give less.

This is the last example after Space three times and Tab, without its colors:

```text
The Hedge Grows Back  garden 7, gentle rival
██████████████████████████████████████████████  Statues collected
██::,,::░░::██      ░░  ,,  ██  ,,  ░░      ██  @@ You    1 of 5  ▟▙ __ __ __ __
██ ,██████ ,██████████████░░██ ,██████████,,██  && Rival  0 of 5  __ __ __ __ __
██::██  ██::  ::░░▜▛ ,      ██  ,,  ██  ██▜▛██
██  ██,,██████████ ,██████████,,██████ ,██░░██  Steps to the nearest statue
██::,,   ,  ██  ██::██      ██  ██  ░░  ██  ██            now  after this cut
██ ,██████████,,██,,██████ ,██░░██,,██████  ██  @@ You     13  →  4  9 fewer
██@@██▜▛    ░░  ██::  ::██  ,,  ██  ██      ██  && Rival    3  →  3  the same
██<>██░░██████  ██████  ██░░██████░░██████ ,██
██•: ,   ,  ██  ██▜▛  ::  ▟▙██  ██   ,   ,  ██  ▟▙ your statues, • the way
██ ,██████░░██████░░██  ██████  ██████░░██████  ▜▛ rival's statues, ◦ the way
██•:    ██  ██::,,::██   ,  ██  ░░    ▟▙██▜▛██  <> the hedge to cut
██  ██████,,██XX██ ,██████,,██,,██████████ ,██  :: the loop that it makes
██•:██  ░░  ██::██      ██  ██  ██   ,  ,, ◦██  XX oldest on the loop: it closes
██░░██ ,██████,,██████████ ,██████████,,██  ██  ▓▓ the hedge that grew last
██▟▙██  ██  ,,::██      ,,▟▙░░      ██  ██ ◦██
██,,██████████ ,██░░██████████████ ,██████ ,██  Passages darken with age
██::  ::░░::,,::██  ,,  ░░      ██  ░░  ,,&&██  young      , ,,,,,░░░░ old
██████████████████████████████████████████████
Choose a hedge to cut.
Arrows aim · Tab next that matters · Enter cut · u undo · ? rules · q quit
```

| Key | What it does |
|-|-|
| Arrows, `wasd` or `hjkl` | Walk, or move the cursor from hedge to hedge |
| Space | Take a step toward your nearest statue, or hurry your rival |
| Enter | Stop walking early, or make the cut |
| Tab | Skip to the next cut that changes either distance |
| `u` or Backspace | Take back a step of this turn |
| `n` | Go on to the next garden, once the race is over |
| `?` | Show the rules |
| `q` | Quit |

## What's proved
- In every maze, new or after any cuts, there's exactly one route between any two squares.
- A cut opens the chosen hedge as the youngest passage, and closes the oldest passage on the new
  loop. Every other passage stays open, in the same order of age.
- The preview works out the same closing passage and the same maze as the real cut, and each
  gardener's true distance to their nearest statue in that maze. Drawing it is only tested.
- Each gardener gets three steps at most, only through passages, and a cut ends their turn. A step
  collects the walker's own statue on that square, and no other. The race stops just when someone
  has no statues left, and they win.
- Confirming a cut makes the one that was previewed, with the distances that it gave. The rival too
  only cuts what it has previewed. There's always a hedge to cut.
- Taking back a step returns to the race just as it was before that step. It never undoes a cut or
  a win, moves the rival or gains a step.
- A race changes only by a step, by your taking one back, or by the cut under the cursor. On the
  rival's turn, you can hurry it, but nothing else that you do moves it or its cursor.
- Skipping to a cut that changes either distance finds one whenever there is one.
- Each race starts in the garden with its number. It's replaced only once it's over, by the garden
  with the next number, and the rival keeps its temper.
- Every new garden is level: the rival's start, statues and routes are yours after half a turn, and
  each passage is next in age to its opposite. You each have five statues, and no two things start
  on one square. You go first, so this doesn't say that you're equally likely to win.
- The cunning rival never leaves you a win on your next turn that one of its cuts could have
  stopped. That covers every walk of three steps or fewer, including one that turns back.
- The rival proposes the cut that scores best by distances, unless it's cunning and that cut would
  leave you a win that another stops. Then no other cut that stops the win scores better than its
  choice. The score itself, and ties among those cuts, are only tested.
- The rival only proposes moves that are allowed. Planting a garden always comes to an end. It,
  your actions and the rival's never panic.

The proofs stop at `App`, in app.stet, and say nothing about keys, time or the screen. They rest on
a few one-line definitions, such as `Edge.joins`, `Maze.is_hedge`, `row_of` and `column_of`, and
don't cover running out of memory.

## What's only tested
- What each key does, such as that Enter confirms and that each arrow goes its own way.
- The screen. In generated play and in whole races, on both gardeners' turns, each screen is read
  back and compared with the race and a plain model: the hedges, shading, pieces, dots and score,
  and the preview's cursor, loop, closing passage, distances and colors. The cut then has to do
  what that screen showed.
- The colors, as 16, 256 and full color show them. On 16 colors, the contrast of each statue,
  gardener, dot and weed is measured on every ground, and on each of those screens.
- Where the arrows take the cursor, and the order in which Tab goes through the cuts.
- That Space's step is toward your nearest statue.
- That a garden's number gives the same garden in every version, and that statues are spread out.
- Where the rival walks, how it scores a cut, its pace, and that its races come to an end. Also that
  the cut that it previews is the one proposed for the temper that you chose.
- The command line, and putting the terminal back.

## The files in src/
| File | What it has |
|-|-|
| grid.stet | Squares, and the edges between them |
| signposts.stet | The tree that gives the maze its one route |
| maze.stet | Passages by age, routes and cuts |
| planting.stet, planting_proofs.stet | Random gardens, and why they're level |
| game.stet | Turns, statues and the winner |
| preview.stet | Distances, and what a cut would do to them |
| rival.stet, rival_proofs.stet | The program's gardener, and why it sees every win coming |
| aim.stet, app.stet | The cursor, and the state of the interface |
| board.stet, sidebar.stet, view.stet | The screen and its keys |
| main.stet | The command line and the terminal |
| model.tests | The plain maze that tests compare with |
| screens.tests | Running the view with no terminal, and reading its screen back |
| palettes.tests | What a terminal with fewer colors shows, and its contrast |
| play.tests | Every screen of a race, compared with the plain maze |
