# The Hedge Grows Back

A race through a hedge maze, in your terminal. Collect your five statues before the program's
gardener collects theirs. On a turn you walk up to three steps, and then cut any one hedge. That
makes a loop, and the oldest passage on the loop grows shut, perhaps sending your rival the long way
around. Every cut is previewed before you make it. Outside a match you always go first, with a full
turn, which is an advantage: when two gardeners play alike, the first wins about 6 races in 10.

    stet build
    tmp/main
    tmp/main --match 3 --save hedge.json
    tmp/main --garden 7 --rival gentle

A garden's number always gives the same maze. A `gentle` rival thinks only of its own way, though
its cuts sometimes lengthen yours. The usual `cunning` one also tries to slow you down. If a cut can
stop you from winning on your next turn, it makes such a cut, even if that lengthens its own way.

The window needs 80 columns and 22 rows. The ages of passages show best with 256 colors or more.
With 16, 256 or full color, every statue, gardener, dot and weed has a contrast of at least 3 to 1
with its background. That's the WCAG ratio in xterm's usual palette, so a terminal may give less with
another palette, or as it dims the garden behind the rules.

This is the last example after Space three times and Tab, without its colors:

```text
The Hedge Grows Back  garden 7, gentle rival
██████████████████████████████████████████████  Statues collected
██::,,::░░::██      ░░  ,,  ██  ,,  ░░      ██  @@ You    1 of 5  ▟▙ __ __ __ __
██ ,██████ ,██████████████░░██ ,██████████,,██  && Rival  0 of 5  __ __ __ __ __
██::██  ██::  ::░░▜▛ ,      ██  ,,  ██  ██▜▛██
██  ██,,██████████ ,██████████,,██████ ,██░░██  Steps to the nearest statue
██::,,   ,  ██  ██::██      ██  ██  ░░  ██  ██            now  after this cut
██ ,██████████,,██,,██████ ,██░░██,,██████  ██  @@ You     13  →  4  9 fewer
██@@██▜▛    ░░  ██::  ::██  ,,  ██  ██      ██  && Rival    3  →  3  the same
██<>██░░██████  ██████  ██░░██████░░██████ ,██
██•: ,   ,  ██  ██▜▛  ::  ▟▙██  ██   ,   ,  ██  ▟▙ your statues, • the way
██ ,██████░░██████░░██  ██████  ██████░░██████  ▜▛ rival's statues, ◦ the way
██•:    ██  ██::,,::██   ,  ██  ░░    ▟▙██▜▛██  <> the hedge to cut
██  ██████,,██XX██ ,██████,,██,,██████████ ,██  :: the loop that it makes
██•:██  ░░  ██::██      ██  ██  ██   ,  ,, ◦██  XX oldest on the loop: it closes
██░░██ ,██████,,██████████ ,██████████,,██  ██  ▓▓ the hedge that grew last
██▟▙██  ██  ,,::██      ,,▟▙░░      ██  ██ ◦██
██,,██████████ ,██░░██████████████ ,██████ ,██  Passages darken with age
██::  ::░░::,,::██  ,,  ░░      ██  ░░  ,,&&██  young      , ,,,,,░░░░ old
██████████████████████████████████████████████
Choose a hedge to cut.
Arrows aim · Tab next that matters · Enter cut · u undo · ? rules · q quit
```

| Key | What it does |
|-|-|
| Arrows, `wasd` or `hjkl` | Walk, or move the cursor from hedge to hedge |
| Space | Take a step toward your nearest statue, or hurry your rival |
| Enter | Stop walking early, or make the cut |
| Tab | Skip to the next cut that changes either distance |
| `u` or Backspace | Take back a step of this turn |
| `n` | Go on to the next garden, once the race is over, and to a new match once that's won |
| `R` | Start this race again, in the same garden |
| `?` | Show the rules |
| `q` | Quit |

## Trying again
A capital `R` puts the race back as it began, in the garden on the screen and against the same
rival, so the same moves give the same race. It asks no question. Outside a match it works on either
gardener's turn and once the race is over, but not while the rules are open or the window is too
small.

## A match
`--match N` plays until someone has won N races, where N is from 2 to 9. You go first in races 1, 3,
5 and so on, and your rival in the others. A race counts at its winning step, and `n` starts the
next, in the next garden. The top of the sidebar has N, the wins and the race's number, and until
the first cut, who goes first. Once the match is won, `n` starts a new one, with you first.

Each race of a match is played to its end, and its result stands. So there `R` works only until you
cut or your rival moves, and after that it just says so on the status line.

## Saving
`--save FILE` keeps your play, in a match or not. If FILE doesn't exist, it's made at once. Every
step, step taken back, cut, new race and `R` is in it before the screen shows it, so you can quit or
kill the program at any moment. Without `--save`, no file is read or written.

To resume, give the same command again, or just `--save FILE`. You can still take back this turn's
steps. Aiming isn't kept: with steps left you're walking again, and the rival previews its cut
afresh.

- A `--garden`, `--rival` or `--match` that differs from how FILE began is refused with exit code 2,
  like any bad option.
- A FILE that can't be read or made, isn't a whole save, or holds a position or a score that the
  rules forbid is refused with exit code 1. No refusal changes it.
- If a later write fails, play goes on, and FILE keeps its last good save. The top line says "Not
  being saved" until a later change is saved.
- If the last write failed, the program tries once more as it ends, whether by `q`, Ctrl-C, SIGTERM
  or SIGHUP. If that fails too, a line on standard error says why, and `q` exits with 1.
- A run replaces FILE only if it holds just what that run last read or put there, and makes it anew
  if it's missing. Anything else is left alone, which counts as a failed write. So you can open a
  second window, but the first to make a change is saved, and the other is warned when it makes one.
- Runs on one machine take turns to write, by a hidden lock file beside FILE. A write fails if it has
  waited 2 seconds for its turn. Other programs, and runs on other machines, don't take turns, so what
  they put in FILE in the very instant of a write can still be lost.

## What's proved
These hold whoever goes first, and in resumed play too.

- In every maze, new or after any cuts, there's exactly one route between any two squares.
- A cut opens the chosen hedge as the youngest passage, and closes the oldest passage on the new
  loop. Every other passage stays open, in the same order of age.
- The preview works out the same closing passage and the same maze as the real cut, and each
  gardener's true distance to their nearest statue in that maze. Drawing it is only tested.
- Each gardener gets three steps at most, only through passages, and a cut ends their turn. A step
  collects the walker's own statue on that square, and no other. The race stops just when someone
  has no statues left, and they win.
- Confirming a cut makes the one that was previewed, with the distances that it gave. The rival too
  only cuts what it has previewed. There's always a hedge to cut.
- Taking back a step returns to the race just as it was before that step. It never undoes a cut or
  a win, moves the rival or gains a step.
- Unless you start it again, a race changes only by a step, by your taking one back, or by the cut
  under the cursor. On the rival's turn, you can hurry it or start again, but nothing else that you
  do moves it or its cursor.
- Outside a match, starting again always gives a new race in the same garden, against the same
  rival, with nothing left of the earlier try. In a match it does so only while you take the race's
  first turn. There it never undoes a cut or a win, moves the rival or changes the score. Where it's
  forbidden, it gives the reason and changes nothing else.
- The reason that an action was refused never outlasts a move of either gardener or of the cursor.
- Skipping to a cut that changes either distance finds one whenever there is one.
- Each race starts in the garden with its number. That garden is replaced only once the race is
  over, by the one with the next number, and the rival keeps its temper.
- Every new garden is level: the rival's start, statues and routes are yours after half a turn, and
  each passage is next in age to its opposite. You each have five statues, and no two things start
  on one square. One of you goes first, so this doesn't say that you're equally likely to win.
- The cunning rival never leaves you a win on your next turn that one of its cuts could have
  stopped. That covers every walk of three steps or fewer, including one that turns back.
- The rival chooses the cut that scores best by distances. When the cunning one has to stop your
  win, it chooses the best of the cuts that do. How it scores a cut, and how it breaks a tie among
  those cuts, are only tested.
- The rival only chooses moves that are allowed.
- Planting a garden always finishes, and never crashes. No action of yours or the rival's crashes.
- In a match, each race counts once, for its winner, from its winning step. You go first in the odd
  races, and the rival in the even ones. The match is won just when someone has N wins. The next
  match starts at 0–0, with the same N. Outside a match, you always go first.
- Stopping and resuming changes nothing, so long as FILE holds the latest record of your play. That
  record reads back from its text, and replaying it gives the same garden, rival, match, race, last
  grown hedge and steps to take back. Getting it into FILE and out again is only tested.
- A record resumes only if each of its moves is allowed, and replaying it never crashes.
- Resuming or refusing FILE only reads it, and a new save is made only if FILE is taken to be
  missing. That an existing FILE, even a damaged one, is never taken to be missing is only tested.
- Every write takes its turn with other runs, and goes ahead only if FILE is then missing, or holds
  what the run remembers reading or putting there. That it remembers rightly is only tested.
- The last try at saving writes nothing unless a write had failed, and that failure stands unless a
  write succeeds. That each way of ending makes this try, and reports a failure, is only tested.

The proofs say nothing about keys, time or the screen. They rest on a few one-line definitions, such
as `Edge.joins`, `Maze.is_hedge`, `Match.race_number`, `row_of` and `column_of`, and don't cover
running out of memory.

## What's only tested
- What each key does, such as that Enter confirms and that each arrow goes its own way.
- The screen. In generated play and in whole races, on both gardeners' turns, each screen is read
  back and compared with the race and a plain model: the hedges, shading, pieces, dots and score,
  and the preview's cursor, loop, closing passage, distances and colors. The cut then has to do
  what that screen showed.
- The colors, as 16, 256 and full color show them. In each, the contrast of each statue, gardener,
  dot and weed is measured on every ground, and on each of those screens.
- Where the arrows take the cursor, and the order in which Tab goes through the cuts.
- That Space's step is toward your nearest statue.
- That a garden's number gives the same garden in every version, and that statues are spread out.
- Where the rival walks, how it scores a cut, its pace, and that its races come to an end. Also that
  the cut that it previews is the one that it chose, with the temper that you asked for.
- What the screen and the rules say about a match, and about `R`.
- That the file gets each change before the screen does, that it stays whole through a kill, a power
  cut or a failing disk, and the warning. A whole match is also stopped and resumed at every move.
- That of two runs that write at one instant, one is saved and the other is warned.
- Which files and options are refused, and how, and that a damaged file isn't replaced by a new save.
- The command line, and putting the terminal back.

## The files in src/
| File | What it has |
|-|-|
| grid.stet | Squares, and the edges between them |
| signposts.stet | The tree that gives the maze its one route |
| maze.stet | Passages by age, routes and cuts |
| planting.stet, planting_proofs.stet | Random gardens, and why they're level |
| game.stet | Turns, statues and the winner |
| matches.stet | A match's score, and who goes first |
| preview.stet | Distances, and what a cut would do to them |
| rival.stet, rival_proofs.stet | The program's gardener, and why it sees every win coming |
| aim.stet, app.stet | The cursor, and the state of the interface |
| replay.stet | What a race's moves lead to, for the proofs about resuming and starting again |
| saving.stet | The file, which is JSON: how play began, the score and the latest race's moves |
| board.stet, sidebar.stet, view.stet | The screen and its keys |
| main.stet | The command line and the terminal |
| model.tests | The plain maze that tests compare with |
| screens.tests | Running the view with no terminal, and reading its screen back |
| palettes.tests | What a terminal with fewer colors shows, and its contrast |
| play.tests | Every screen of a race, compared with the plain maze |
| sittings.tests | The whole program, stopped and resumed on a simulated machine |
| sharing.tests | The same, while other runs and programs change its file |
| endings.tests | The same, ended in each way after a failed write |
