// What the screen shows, and what each key does.
import extra/term_ui as ui
import extra/tui { Key, Style }
import ./app { App, Phase, Refusal }
import ./board
import ./game { Game }
import ./grid { Direction }
import ./matches { Match }
import ./saving { SaveFile }
import ./sidebar

// The rival moves slowly enough to follow, and lingers on the preview of its cut.
const rival_step_time = 250ms
const rival_preview_time = 1500ms

const sidebar_gap = 2
const min_columns = board.columns + sidebar_gap + sidebar.columns
const min_rows = board.rows + 3  // with the title, the status and the keys

const warning = Style { color: :red, bold: true, reverse: true }

const rules: List<Text> = [
  "Walk onto all five of your statues, in any order, before your rival collects theirs.",
  "On your turn, take up to three steps, and then cut any one hedge in the garden. That makes a "
    + "loop, and the oldest passage on the loop grows shut. So there's always exactly one route "
    + "between any two squares.",
  "A good cut is a shortcut for you, a detour for your rival, or both. As you aim, the garden "
    + "shows what would close, and how far you'd each have to go. Tab skips to the next cut that "
    + "changes either distance.\n"
    + "You can use w, a, s and d, or h, j, k and l, in place of the arrows.",
]

table keys_for(direction: Direction) -> [Key; 3] {
  :up    => [:up, :char('w'), :char('k')]
  :down  => [:down, :char('s'), :char('j')]
  :left  => [:left, :char('a'), :char('h')]
  :right => [:right, :char('d'), :char('l')]
}

table key_hints(phase: Phase, is_match_won: Bool, can_start_again: Bool) -> Str {
  :walking  | _     | _     => "Arrows walk · Space follow dots · Enter stop here · u undo"
  :aiming   | _     | _     => "Arrows aim · Tab next that matters · Enter cut · u undo"
  :watching | _     | _     => "Space hurry"
  :over     | false | true  => "n next garden · R this garden again"
  :over     | false | false => "n next garden"
  :over     | true  | _     => "n next garden, and a new match"
}

table explanation(refusal: Refusal) -> Str {
  :blocked        => "There's a hedge in the way."
  :no_cut_matters => "No cut changes either distance this turn, but you still have to make one."
  :race_stands    => "In a match, every race is played to its end, and its result stands."
}

pub fn show(edit state: App, edit file: SaveFile?) {
  ui.with_size((columns, rows) => {
    if columns >= min_columns and rows >= min_rows { return show_race(edit state, edit file) }

    // Part of a preview would mislead, so the race waits until all of it fits.
    ui.text(
      "The garden needs {min_columns} columns and {min_rows} rows. Make the window larger, or press q to quit."
    )
  })

  if ui.is_pressed(:char('q')) { ui.quit() }
}

fn show_race(edit state: App, edit file: SaveFile?) {
  handle_keys(edit state)
  pace_rival(edit state)

  // This comes after all that changes play, and before all that draws it.
  if edit file is some(kept) { kept.keep(state) }

  // With the longest garden number, the warning just fits.
  ui.row(gap: 1, () => {
    show_title(state)
    if file?.has_failed() == true { ui.label("Not being saved", style: warning) }
  })

  shown = state.preview()
  ui.row(height: :fixed(board.rows), gap: sidebar_gap, () => {
    ui.canvas(width: :fixed(board.columns), (edit frame) => {
      board.draw(edit frame, state.race, shown, state.history.regrown)
    })

    sidebar.show(state, shown)
  })

  ui.label(status(state), style: Style { bold: true })
  is_match_won = state.contest?.winner(state.race) is not none
  hints = key_hints(state.phase(), is_match_won, state.can_start_again())
  ui.label("{hints} · ? rules · q quit", style: Style { dim: true })

  if state.is_reading_rules { show_rules(edit state) }
}

fn show_title(state: App) {
  ui.row(gap: 2, () => {
    ui.label("The Hedge Grows Back", style: Style { color: :green, bold: true })
    ui.label("garden {state.garden}, {state.temper.name} rival", style: Style { dim: true })
  })
}

fn show_rules(edit state: App) {
  // A match has more rules, and they have to fit the smallest window too.
  width = if state.contest is none { 66 } else { min_columns }
  ui.dialog("rules", "How to play", width: :fixed(width), gap: 1, () => {
    for paragraph in rules { ui.text(paragraph) }
    if state.contest is some(contest) {
      ui.text(match_rules(contest, state.race))
    } else {
      ui.text("A capital R starts this race again, in the same garden.")
    }

    if ui.is_pressed(:escape, help: "back to the race")
        or ui.is_pressed(:enter)
        or ui.is_pressed(:char('?')) {
      state.is_reading_rules = false
    }

    if ui.is_pressed(:char('q'), help: "quit") { ui.quit() }
    ui.key_help()
  })
}

// These give the score too, since the rules cover the sidebar.
fn match_rules(contest: Match, race: Game) -> Text {
  "The first to win {contest.goal} races wins the match. You go first in races 1, 3, 5 and so on, "
    + "and your rival in the others. When a race is over, n starts the next. This is race "
    + "{contest.race_number()}: You {contest.wins(:you, race)}, Rival {contest.wins(:rival, race)}. "
    + "Every race is played to its end, so a capital R starts it again only until you cut or your "
    + "rival moves."
}

fn handle_keys(edit state: App) {
  for direction in Direction.all {
    for key in keys_for(direction) {
      if ui.is_pressed(key) { state.go(direction) }
    }
  }

  if ui.is_pressed(:char(' ')) {
    if state.phase() == :watching { state.advance_rival() } else { state.follow_way() }
  }

  if ui.is_pressed(:tab) { state.aim_at_next_that_matters() }
  if ui.is_pressed(:enter) { state.confirm() }
  if ui.is_pressed(:char('u')) or is_backspace_pressed() { state.take_back() }
  if ui.is_pressed(:char('n')) { state.start_next_race() }
  if ui.is_pressed(:char('R')) { state.start_again() }
  if ui.is_pressed(:char('?')) { state.is_reading_rules = true }
}

// Some terminals send Backspace as Ctrl-H.
fn is_backspace_pressed() -> Bool {
  ui.is_pressed(:backspace) or ui.is_pressed(:char('h'), mods: :ctrl)
}

fn pace_rival(edit state: App) {
  if state.phase() != :watching or state.is_reading_rules { return }
  is_due = if state.preview() is none {
    ui.every("rival's step", rival_step_time)
  } else {
    ui.after("rival's cut", rival_preview_time)
  }

  if is_due { state.advance_rival() }
}

fn status(state: App) -> Text {
  if state.refusal is some(refusal) { return explanation(refusal) }
  match state.phase() {
    :walking =>
      "Your turn: {state.race.steps_left.with_noun("step", "steps")} left, and then a cut."
    :aiming => "Choose a hedge to cut."
    :watching if state.preview() is none => "Your rival is walking."
    :watching => "Your rival raises the shears."
    :over if state.race.winner() == :you =>
      "You win! That was your last statue.{match_result(state)}"
    :over => "Your rival has collected every statue, and wins.{match_result(state)}"
  }
}

// The sentence that follows a race's result, if that race has won a match.
fn match_result(state: App) -> Text {
  contest = state.contest else return ""
  winner = contest.winner(state.race) else return ""
  who = if winner == :you { "You" } else { "Your rival" }
  " {who} won the match {contest.wins(:you, state.race)}–{contest.wins(:rival, state.race)}."
}
