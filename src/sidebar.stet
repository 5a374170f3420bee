// Beside the garden: the match, the statues, both gardeners' distances, and what the marks mean.
import extra/term_ui as ui
import extra/tui { Run, Style }
import ./app { App }
import ./board
import ./game { Game, Side }
import ./matches { Match }
import ./planting { statue_count }
import ./preview { Preview }

pub const columns = 32

const heading = Style { bold: true }
const faint = Style { dim: true }

table title(side: Side) -> Str {
  :you   => "You"
  :rival => "Rival"
}

table going_first(side: Side) -> Str {
  :you   => "you go first"
  :rival => "your rival goes first"
}

pub fn show(state: App, shown: Preview?) {
  ui.column(width: :fixed(columns), () => {
    if state.contest is some(contest) { standing(state, contest) }
    score(state.race)
    ui.label("")
    distances(state.race, shown)
    ui.label("")
    legend()

    // A match leaves no row to spare.
    if state.contest is none { ui.label("") }
    ages()
  })
}

fn standing(state: App, contest: Match) {
  yours = contest.wins(:you, state.race)
  theirs = contest.wins(:rival, state.race)
  ui.label("First to {contest.goal} wins: You {yours}, Rival {theirs}", style: heading)

  opening = if state.history.has_a_cut() { "" } else { ": {going_first(contest.goes_first())}" }
  ui.label("Race {contest.race_number()}{opening}")
}

fn line(take runs: List<Run>) { ui.styled_text(runs, wraps: false) }

fn name_tag(side: Side) -> List<Run> {
  [board.gardener_mark(side), Run { text: " {title(side).pad_end(6)}" }]
}

fn score(race: Game) {
  ui.label("Statues collected", style: heading)
  for side in Side.all {
    collected = statue_count - race.gardener(side).statues.size
    var runs = name_tag(side) + [Run { text: " {collected} of {statue_count} " }]
    for place in 0..statue_count {
      mark = if place < collected {
        board.statue_mark(side)
      } else {
        Run { text: "__", style: faint }
      }

      runs.extend([Run { text: " " }, mark])
    }

    line(runs)
  }
}

fn distances(race: Game, shown: Preview?) {
  ui.label("Steps to the nearest statue", style: heading)
  ui.label("now".pad_start(13) + if shown is none { "" } else { "  after this cut" }, style: faint)
  for side in Side.all {
    now = preview.distance(race.maze, race.gardener(side))
    var runs = name_tag(side) + [Run { text: "{now}".pad_start(4) }]
    if shown is some(cut) {
      runs.push(
        change(side, now, if side == :you { cut.your_distance } else { cut.rival_distance })
      )
    }

    line(runs)
  }
}

// Green is good news for the player, whoever makes the cut.
fn change(side: Side, now: Int, then: Int) -> Run {
  figure = "{then}".pad_start(2)
  if then == now { return Run { text: "  → {figure}  the same" } }
  is_shorter = then < now
  Run {
    text: "  → {figure}  {(then - now).abs()} {if is_shorter { "fewer" } else { "more" }}",
    style: Style { color: if is_shorter == (side == :you) { :green } else { :red }, bold: true },
  }
}

fn legend() {
  for side in Side.all {
    whose = if side == :you { "your" } else { "rival's" }
    line([
      board.statue_mark(side),
      Run { text: " {whose} statues, " },
      board.way_mark(side),
      Run { text: " the way" },
    ])
  }

  line([board.cut_mark, Run { text: " the hedge to cut" }])
  line([board.loop_mark, Run { text: " the loop that it makes" }])
  line([board.closing_mark, Run { text: " oldest on the loop: it closes" }])
  line([board.regrown_mark, Run { text: " the hedge that grew last" }])
}

fn ages() {
  ui.label("Passages darken with age", style: heading)
  shades = List.filled_by(8, i => board.passage_mark(i * board.oldest_age / 7))
  line([Run { text: "young " }] + shades + [Run { text: " old" }])
}
