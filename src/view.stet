// What the screen shows, and what each key does.
import extra/term_ui as ui
import ./board
import ./game { Game }

pub fn show(race: Game) {
  ui.label("The Hedge Grows Back")
  ui.canvas(height: :fixed(board.rows), (edit frame) => board.draw(edit frame, race, none, none))
  if ui.is_pressed(:char('q'), help: "quit") { ui.quit() }
  ui.key_help()
}
