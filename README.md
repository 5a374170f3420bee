# The Hedge Grows Back

This game is a race through a hedge maze, which you play in your terminal against the program's
gardener. The first to collect all five of their own statues wins. On a turn you walk up to three
steps, and then cut any one hedge. That makes a loop, and the oldest passage on the loop grows shut,
perhaps sending your rival the long way around. So there's always exactly one route between any two
squares.

## Your first race
You need a window of at least 80 columns and 22 rows. In this folder, build the program, and then
start a race in garden 7 against the gentle rival:

    stet build
    tmp/main --garden 7 --rival gentle

Press Space three times, and then Tab. Apart from its colors, the screen now looks like this:

```text
The Hedge Grows Back  garden 7, gentle rival
██████████████████████████████████████████████  Statues collected
██::,,::░░::██      ░░  ,,  ██  ,,  ░░      ██  @@ You    1 of 5  ▟▙ __ __ __ __
██ ,██████ ,██████████████░░██ ,██████████,,██  && Rival  0 of 5  __ __ __ __ __
██::██  ██::  ::░░▜▛ ,      ██  ,,  ██  ██▜▛██
██  ██,,██████████ ,██████████,,██████ ,██░░██  Steps to the nearest statue
██::,,   ,  ██  ██::██      ██  ██  ░░  ██  ██            now  after this cut
██ ,██████████,,██,,██████ ,██░░██,,██████  ██  @@ You     13  →  4  9 fewer
██@@██▜▛    ░░  ██::  ::██  ,,  ██  ██      ██  && Rival    3  →  3  the same
██<>██░░██████  ██████  ██░░██████░░██████ ,██
██•: ,   ,  ██  ██▜▛  ::  ▟▙██  ██   ,   ,  ██  ▟▙ your statues, • the way
██ ,██████░░██████░░██  ██████  ██████░░██████  ▜▛ rival's statues, ◦ the way
██•:    ██  ██::,,::██   ,  ██  ░░    ▟▙██▜▛██  <> the hedge to cut
██  ██████,,██XX██ ,██████,,██,,██████████ ,██  :: the loop that it makes
██•:██  ░░  ██::██      ██  ██  ██   ,  ,, ◦██  XX oldest on the loop: it closes
██░░██ ,██████,,██████████ ,██████████,,██  ██  ▓▓ the hedge that grew last
██▟▙██  ██  ,,::██      ,,▟▙░░      ██  ██ ◦██
██,,██████████ ,██░░██████████████ ,██████ ,██  Passages darken with age
██::  ::░░::,,::██  ,,  ░░      ██  ░░  ,,&&██  young      , ,,,,,░░░░ old
██████████████████████████████████████████████
Choose a hedge to cut.
Arrows aim · Tab next that matters · Enter cut · u undo · ? rules · q quit
```

You are `@@`, and your rival is `&&`. Each Space took you one step along the dots, and the third
step collected a statue. Tab then moved the cursor, `<>`, to a hedge whose cut would change someone's
way. If you cut it, the passage marked `XX` will close. The sidebar gives each gardener's distance
to their own nearest statue, and shows that this cut would bring yours down from 13 steps to 4.

Press Enter to make the cut. Your rival then walks and cuts by the same rules, and it's your turn
again. Go on until one of you has all five statues, or press `q` to quit.

## The keys
| Key | What it does |
|-|-|
| Arrows, `wasd` or `hjkl` | Walk, or move the cursor from hedge to hedge |
| Space | Take a step toward your nearest statue, or hurry your rival |
| Enter | Stop walking early, or make the cut |
| Tab | Skip to the next cut that changes either distance |
| `u` or Backspace | Take back a step of this turn |
| `n` | Go on to the next garden, once the race is over, and to a new match once that's won |
| `R` | Start this race again, in the same garden |
| `?` | Show the rules |
| `q` | Quit |

## Gardens and rivals
With no options, `tmp/main` starts a race in a random garden against the cunning rival.
`--garden NUMBER` chooses the garden, and the same number always gives the same maze.

`--rival gentle` gives you a rival that thinks only of its own way, though its cuts sometimes
lengthen yours. The `cunning` one also tries to slow you down. If a cut can stop you from winning on
your next turn, it makes such a cut, even if that lengthens its own way.

Outside a match you always go first, with a full turn, which is an advantage: when two gardeners
play alike, the first wins about 6 races in 10.

## Trying again
A capital `R` puts the race back as it began, in the garden on the screen and against the same
rival, so the same moves give the same race. It asks no question. Outside a match it works on either
gardener's turn and once the race is over, but not while the rules are open or the window is too
small.

## A match
`--match N` plays until someone has won N races, where N is from 2 to 9. You go first in races 1, 3,
5 and so on, and your rival in the others. A race counts at its winning step, and `n` starts the
next, in the next garden. The top of the sidebar has N, the wins and the race's number, and until
the first cut, who goes first. Once the match is won, `n` starts a new one, with you first.

Each race of a match is played to its end, and its result stands. So there `R` works only until you
cut or your rival moves, and after that it just says so on the status line.

## Saving
`--save FILE` keeps your play, in a match or not. If FILE doesn't exist, it's made at once. Every
step, step taken back, cut, new race and `R` is in it before the screen shows it, so you can quit or
kill the program at any moment. Without `--save`, no file is read or written.

For example, `tmp/main --match 3 --save hedge.json` begins a match that you can come back to. To
resume, give the same command again, or just `--save FILE`. You can still take back this turn's
steps. Aiming isn't kept: with steps left you're walking again, and the rival previews its cut
afresh.

Saving has these limits:

- A `--garden`, `--rival` or `--match` that differs from how FILE began is refused with exit code 2,
  like any bad option.
- A FILE that can't be read or made, isn't a whole save, or holds a position or a score that the
  rules forbid is refused with exit code 1. No refusal changes it.
- If a later write fails, play goes on, and FILE keeps its last good save. The top line says "Not
  being saved" until a later change is saved.
- If the last write failed, the program tries once more as it ends, whether by `q`, Ctrl-C, SIGTERM
  or SIGHUP. If that fails too, a line on standard error says why, and `q` exits with 1.
- A run replaces FILE only if it holds just what that run last read or put there, and makes it anew
  if it's missing. Anything else is left alone, which counts as a failed write. So you can open a
  second window, but the first to make a change is saved, and the other is warned when it makes one.
- Runs on one machine take turns to write, by a hidden lock file beside FILE. A write fails if it has
  waited 2 seconds for its turn. Other programs, and runs on other machines, don't take turns, so
  what they put in FILE in the very instant of a write can still be lost.

## Colors
The ages of passages show best with 256 colors or more. With 16, 256 or full color, every statue,
gardener, dot and weed has a contrast of at least 3 to 1 with its background. That's the WCAG ratio
in xterm's usual palette, so a terminal may give less with another palette, or as it dims the garden
behind the rules.

## What's proved
`stet prove` proves everything in this section, whoever goes first, and in resumed play too. The
proofs say nothing about keys, time or the screen. They rest on a few one-line definitions, such as
`Edge.joins`, `Maze.is_hedge`, `Match.race_number`, `row_of` and `column_of`, and don't cover
running out of memory.

### The garden
- In every maze, new or after any cuts, there's exactly one route between any two squares.
- A cut opens the chosen hedge as the youngest passage, and closes the oldest passage on the new
  loop. Every other passage stays open, in the same order of age.
- Every new garden is level: the rival's start, statues and routes are yours after half a turn, and
  each passage is next in age to its opposite. You each have five statues, and no two things start
  on one square. One of you goes first, so this doesn't say that you're equally likely to win.
- Planting a garden always finishes, and never crashes.

### A turn
- Each gardener gets three steps at most, only through passages, and a cut ends their turn. A step
  collects the walker's own statue on that square, and no other. The race stops just when someone
  has no statues left, and they win.
- The preview works out the same closing passage and the same maze as the real cut, and each
  gardener's true distance to their nearest statue in that maze.
- Confirming a cut makes the one that was previewed, with the distances that it gave. There's always
  a hedge to cut.
- Skipping to a cut that changes either distance finds one whenever there is one.
- Taking back a step returns to the race just as it was before that step. It never undoes a cut or
  a win, moves the rival or gains a step.
- Unless you start it again, a race changes only by a step, by your taking one back, or by the cut
  under the cursor.
- The reason that an action was refused never outlasts a move of either gardener or of the cursor.
- No action of yours or the rival's crashes.

### The rival
- The rival only chooses moves that are allowed, and only cuts what it has previewed.
- The cunning rival never leaves you a win on your next turn that one of its cuts could have
  stopped. That covers every walk of three steps or fewer, including one that turns back.
- The rival chooses a cut to which it gives the best score. When the cunning one has to stop your
  win, it chooses one that scores best among the cuts that do.
- On the rival's turn, you can hurry it or start again, but nothing else that you do moves it or its
  cursor.

### Starting again, the next race and matches
- Outside a match, starting again always gives a new race in the same garden, against the same
  rival, with nothing left of the earlier try. In a match it does so only while you take the race's
  first turn. There it never undoes a cut or a win, moves the rival or changes the score. Where it's
  forbidden, it gives the reason and changes nothing else.
- Each race starts in the garden with its number. That garden is replaced only once the race is
  over, by the one with the next number, and the rival keeps its temper.
- In a match, each race counts once, for its winner, from its winning step. You go first in the odd
  races, and the rival in the even ones. The match is won just when someone has N wins. The next
  match starts at 0–0, with the same N. Outside a match, you always go first.

### The saved file
- The record of your play reads back from its text, and replaying it gives the same garden, rival,
  match, race, last grown hedge and steps to take back.
- A record resumes only if each of its moves is allowed, and replaying it never crashes.
- Resuming or refusing FILE only reads it, and a new save is begun only if the program takes FILE to
  be missing.
- Every write takes its turn with other runs, and goes ahead only if FILE is then missing, or holds
  what the run remembers reading or putting there.
- The last try at saving writes nothing unless a write had failed, and that failure stands unless a
  write succeeds.

## What's only tested
Nothing in this section is proved. `stet test --scripts` checks it, on examples and on generated
play.

### The keys and the terminal
- Each key does what the table says, and each arrow goes its own way. Space's step is toward your
  nearest statue.
- The arrows take the cursor to every hedge, and Tab goes through the cuts in reading order.
- The command line chooses the garden, the rival and the match, and the terminal is put back at the
  end.

### The screen
- The race and the preview are drawn truly. In generated play and in whole races, on both gardeners'
  turns, each screen is read back and compared with the race and a plain model: the hedges, shading,
  pieces, dots and score, and the preview's cursor, loop, closing passage, distances and colors. The
  cut then has to do what that screen showed.
- Each statue, gardener, dot and weed has its contrast on 16, 256 and full color. That's measured on
  every ground, and on each of those screens.
- The screen and the rules say the right things about a match, and about `R`.

### Planting, and the rival's play
- A garden's number gives the same garden in every version, and its statues are spread out.
- The rival walks toward its nearest statue, scores a cut by distances, and takes the first of the
  cuts that tie.
- The cut that it previews is the one that it chose, with the temper that you asked for.
- It keeps its pace, and its races come to an end.

### Saving and resuming
- The record of your play gets into FILE and out again, so stopping and resuming changes nothing. A
  whole match is stopped and resumed at every move.
- FILE gets each change before the screen does, and stays whole through a kill, a power cut or a
  failing disk. The screen warns you when a write fails.
- Bad files and options are refused as described above. A FILE that exists, even a damaged one, is
  never taken to be missing and replaced by a new save.
- A run remembers rightly what it read or put in FILE. Of two runs that write at one instant, one is
  saved and the other is warned.
- Each way of ending makes the last try at saving, and reports a failure.

## The files in src/
| File | What it has |
|-|-|
| grid.stet | Squares, and the edges between them |
| signposts.stet | The tree that gives the maze its one route |
| maze.stet | Passages by age, routes and cuts |
| planting.stet, planting_proofs.stet | Random gardens, and why they're level |
| game.stet | Turns, statues and the winner |
| history.stet | Making, recording and taking back a race's moves |
| matches.stet | A match's score, and who goes first |
| preview.stet | Distances, and what a cut would do to them |
| rival.stet, rival_proofs.stet | The program's gardener, and why it sees every win coming |
| aim.stet, app.stet | The cursor, and the state of the interface |
| replay.stet | What a race's moves lead to, for the proofs about resuming and starting again |
| saving.stet | The file, which is JSON: how play began, the score and the latest race's moves |
| keys.stet | What each key does in a race, and the line that lists them |
| board.stet, sidebar.stet, view.stet | Drawing the garden in its colors, the sidebar, and the whole screen |
| rules_dialog.stet | The rules that `?` shows |
| interface.stet | The order of keys, the rival's moves, saving and drawing, and the rival's pace |
| main.stet | The command line, the terminal, and beginning and ending |

A module's tests are beside it. For example, rival.tests has the rival's choices and pace,
keys.tests has the keys, their messages and pastes, and board.tests has the colors. A rule that
crosses several modules has a file of its own:

| File | What it tests |
|-|-|
| play.tests | Every screen of a race, compared with the plain maze |
| starting_again.tests | `R`, in a single race, in a match and with a file |
| window_sizes.tests | Windows that are too small, just large enough, and larger |
| resuming.tests | The whole program, stopped and resumed, and the files and options that it refuses |
| sharing.tests | The whole program, while other runs and programs change its file |
| failed_writes.tests | The warning after a failed write, and each way of ending then |
| ../test/run.stet | The built program, on a real terminal and disk |

The tests share these helpers:

| File | What it has |
|-|-|
| model.tests | The plain maze that tests compare with |
| screens.tests | Playing with no terminal, the keys for whole turns, and reading the screen back |
| machine.tests | Running the whole program on a simulated machine |
| palettes.tests | What a terminal with fewer colors shows, and its contrast |
