// The dialog that `?` opens, which says how to play.
import extra/term_ui as ui
import ./app { App }
import ./game { Game }
import ./matches { Match }
import ./view

// In the smallest window, the dialog has to fit between the title and the last line. A single
// race's rules fit even in short lines, which are easier to read. A match's need the whole width.
const race_width = 66
const match_width = view.min_columns

const goal = "Walk onto all five of your statues, in any order, before your rival collects theirs."

const turn = "On your turn, take up to three steps, and then cut any one hedge in the garden. "
  + "That makes a loop, and the oldest passage on the loop grows shut. So there's always exactly "
  + "one route between any two squares."

const aiming = "A good cut is a shortcut for you, a detour for your rival, or both. As you aim, "
  + "the garden shows what would close, and how far you'd each have to go. Tab skips to the next "
  + "cut that changes either distance."

const letters = "You can use w, a, s and d, or h, j, k and l, in place of the arrows."

const single_race = "A capital R starts this race again, in the same garden."

// These give the score too, since the dialog covers the sidebar.
fn match_rules(contest: Match, race: Game) -> Text {
  "The first to win {contest.goal} races wins the match. You go first in races 1, 3, 5 and so on, "
    + "and your rival in the others. When a race is over, n starts the next. This is race "
    + "{contest.race_number()}: You {contest.wins(:you, race)}, Rival {contest.wins(:rival, race)}. "
    + "Every race is played to its end, so a capital R starts it again only until you cut or your "
    + "rival moves."
}

fn paragraphs(state: App) -> List<Text> {
  last = if state.contest is some(contest) { match_rules(contest, state.race) } else { single_race }

  // The letters get a line of their own, but there's no room for a blank row above it.
  [goal, turn, "{aiming}\n{letters}", last]
}

// While it's open, the dialog takes every key.
pub fn show(edit state: App) {
  width = if state.contest is none { race_width } else { match_width }
  ui.dialog("rules", "How to play", width: :fixed(width), gap: 1, () => {
    for paragraph in paragraphs(state) { ui.text(paragraph) }

    if ui.is_pressed(:escape, help: "back to the race")
        or ui.is_pressed(:enter)
        or ui.is_pressed(:char('?')) {
      state.is_reading_rules = false
    }

    if ui.is_pressed(:char('q'), help: "quit") { ui.quit() }
    ui.key_help()
  })
}
