// Draws the screen, and changes nothing.
import extra/term_ui as ui
import extra/tui { Style }
import ./app { App, Refusal }
import ./board
import ./keys
import ./sidebar

const sidebar_gap = 2
pub const min_columns = board.columns + sidebar_gap + sidebar.columns
const min_rows = board.rows + 3  // with the title, the status and the keys

const warning = Style { color: :red, bold: true, reverse: true }

table explanation(refusal: Refusal) -> Str {
  :blocked        => "There's a hedge in the way."
  :no_cut_matters => "No cut changes either distance this turn, but you still have to make one."
  :race_stands    => "In a match, every race is played to its end, and its result stands."
}

pub fn fits(columns: Size, rows: Size) -> Bool { columns >= min_columns and rows >= min_rows }

pub fn ask_for_larger_window() {
  ui.text(
    "The garden needs {min_columns} columns and {min_rows} rows. Make the window larger, or press q to quit."
  )
}

pub fn show_race(state: App, is_unsaved: Bool) {
  // With the longest garden number, the warning just fits.
  ui.row(gap: 1, () => {
    show_title(state)
    if is_unsaved { ui.label("Not being saved", style: warning) }
  })

  shown = state.preview()
  ui.row(height: :fixed(board.rows), gap: sidebar_gap, () => {
    ui.canvas(width: :fixed(board.columns), (edit frame) => {
      board.draw(edit frame, state.race, shown, state.history.regrown)
    })

    sidebar.show(state, shown)
  })

  ui.label(status(state), style: Style { bold: true })
  ui.label(keys.hints(state), style: Style { dim: true })
}

fn show_title(state: App) {
  ui.row(gap: 2, () => {
    ui.label("The Hedge Grows Back", style: Style { color: :green, bold: true })
    ui.label("garden {state.garden}, {state.temper.name} rival", style: Style { dim: true })
  })
}

fn status(state: App) -> Text {
  if state.refusal is some(refusal) { return explanation(refusal) }
  match state.phase() {
    :walking =>
      "Your turn: {state.race.steps_left.with_noun("step", "steps")} left, and then a cut."
    :aiming => "Choose a hedge to cut."
    :watching if state.preview() is none => "Your rival is walking."
    :watching => "Your rival raises the shears."
    :over if state.race.winner() == :you =>
      "You win! That was your last statue.{match_result(state)}"
    :over => "Your rival has collected every statue, and wins.{match_result(state)}"
  }
}

// The sentence that follows a race's result, if that race has won a match.
fn match_result(state: App) -> Text {
  contest = state.contest else return ""
  winner = contest.winner(state.race) else return ""
  who = if winner == :you { "You" } else { "Your rival" }
  " {who} won the match {contest.wins(:you, state.race)}–{contest.wins(:rival, state.race)}."
}
