// What each key does in a race, and the line that lists them.
import extra/term_ui as ui
import extra/tui { Key }
import ./app { App }
import ./grid { Direction }

table keys_for(direction: Direction) -> [Key; 3] {
  :up    => [:up, :char('w'), :char('k')]
  :down  => [:down, :char('s'), :char('j')]
  :left  => [:left, :char('a'), :char('h')]
  :right => [:right, :char('d'), :char('l')]
}

pub fn handle(edit state: App) {
  for direction in Direction.all {
    for key in keys_for(direction) {
      if ui.is_pressed(key) { state.go(direction) }
    }
  }

  if ui.is_pressed(:char(' ')) {
    if state.phase() == :watching { state.advance_rival() } else { state.follow_way() }
  }

  if ui.is_pressed(:tab) { state.aim_at_next_that_matters() }
  if ui.is_pressed(:enter) { state.confirm() }
  if ui.is_pressed(:char('u')) or is_backspace_pressed() { state.take_back() }
  if ui.is_pressed(:char('n')) { state.start_next_race() }
  if ui.is_pressed(:char('R')) { state.start_again() }
  if ui.is_pressed(:char('?')) { state.is_reading_rules = true }
}

// Some terminals send Backspace as Ctrl-H.
fn is_backspace_pressed() -> Bool {
  ui.is_pressed(:backspace) or ui.is_pressed(:char('h'), mods: :ctrl)
}

pub fn hints(state: App) -> Text {
  for_phase: Str = match state.phase() {
    :walking => "Arrows walk · Space follow dots · Enter stop here · u undo"
    :aiming => "Arrows aim · Tab next that matters · Enter cut · u undo"
    :watching => "Space hurry"
    :over => hints_after_race(state)
  }

  "{for_phase} · ? rules · q quit"
}

fn hints_after_race(state: App) -> Str {
  if state.contest?.winner(state.race) is not none { return "n next garden, and a new match" }
  if state.can_start_again() { "n next garden · R this garden again" } else { "n next garden" }
}
