// Beside the garden: the score, both gardeners' distances, and what the marks mean.
import extra/term_ui as ui
import extra/tui { Run, Style }
import ./board
import ./game { Game, Side }
import ./planting { statue_count }
import ./preview { Preview }

pub const columns = 32

const heading = Style { bold: true }
const faint = Style { dim: true }

table title(side: Side) -> Str {
  :you   => "You"
  :rival => "Rival"
}

pub fn show(race: Game, shown: Preview?) {
  ui.column(width: :fixed(columns), gap: 1, () => {
    ui.column(() => score(race))
    ui.column(() => distances(race, shown))
    ui.column(() => legend())
  })
}

fn line(take runs: List<Run>) { ui.styled_text(runs, wraps: false) }

fn name_tag(side: Side) -> List<Run> {
  [board.gardener_mark(side), Run { text: " {title(side).pad_end(6)}" }]
}

fn score(race: Game) {
  ui.label("Statues collected", style: heading)
  for side in Side.all {
    collected = statue_count - race.gardener(side).statues.size
    var runs = name_tag(side) + [Run { text: " {collected} of {statue_count} " }]
    for place in 0..statue_count {
      mark = if place < collected {
        board.statue_mark(side)
      } else {
        Run { text: "__", style: faint }
      }

      runs.extend([Run { text: " " }, mark])
    }

    line(runs)
  }
}

fn distances(race: Game, shown: Preview?) {
  ui.label("Steps to the nearest statue", style: heading)
  ui.label("now".pad_start(13) + if shown is none { "" } else { "  after this cut" }, style: faint)
  for side in Side.all {
    now = preview.distance(race.maze, race.gardener(side))
    var runs = name_tag(side) + [Run { text: "{now}".pad_start(4) }]
    if shown is some(cut) {
      runs.push(
        change(side, now, if side == :you { cut.your_distance } else { cut.rival_distance })
      )
    }

    line(runs)
  }
}

// Green is good news for the player, whoever makes the cut.
fn change(side: Side, now: Int, then: Int) -> Run {
  figure = "{then}".pad_start(2)
  if then == now { return Run { text: "  → {figure}  the same" } }
  is_shorter = then < now
  Run {
    text: "  → {figure}  {(then - now).abs()} {if is_shorter { "fewer" } else { "more" }}",
    style: Style { color: if is_shorter == (side == :you) { :green } else { :red }, bold: true },
  }
}

fn legend() {
  for side in Side.all {
    whose = if side == :you { "your" } else { "rival's" }
    line([
      board.statue_mark(side),
      Run { text: " {whose} statues, " },
      board.way_mark(side),
      Run { text: " the way" },
    ])
  }

  line([board.cut_mark, Run { text: " the hedge to cut" }])
  line([board.loop_mark, Run { text: " the loop that it makes" }])
  line([board.closing_mark, Run { text: " oldest on the loop: it closes" }])
  line([board.regrown_mark, Run { text: " the hedge that grew last" }])

  ui.label("")
  ui.label("Passages darken with age", style: heading)
  shades = List.filled_by(8, i => board.passage_mark(i * board.oldest_age / 7))
  line([Run { text: "young " }] + shades + [Run { text: " old" }])
}
