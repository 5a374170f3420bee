// What happens, and in what order, each time that a key, a timer or a resize wakes the program.
import extra/term_ui as ui
import ./app { App }
import ./keys
import ./rules_dialog
import ./saving { SaveFile }
import ./view

// The rival moves slowly enough to follow, and lingers on the preview of its cut.
const rival_step_time = 250ms
const rival_preview_time = 1500ms

pub fn update_and_show(edit state: App, edit file: SaveFile?) {
  ui.with_size((columns, rows) => {
    // Part of a preview would mislead, so the race waits until all of it fits.
    if not view.fits(columns, rows) { return view.ask_for_larger_window() }

    keys.handle(edit state)
    pace_rival(edit state)

    // This comes after all that changes play, and before all that draws it.
    if edit file is some(kept) { kept.keep(state) }

    view.show_race(state, is_unsaved: file?.has_failed() == true)
    if state.is_reading_rules { rules_dialog.show(edit state) }
  })

  if ui.is_pressed(:char('q')) { ui.quit() }
}

fn pace_rival(edit state: App) {
  if state.phase() != :watching or state.is_reading_rules { return }
  is_due = if state.preview() is none {
    ui.every("rival's step", rival_step_time)
  } else {
    ui.after("rival's cut", rival_preview_time)
  }

  if is_due { state.advance_rival() }
}
