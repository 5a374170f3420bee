// Runs the interface with no terminal, and reads the screen back as a player would. It has its own
// idea of where things are drawn, so that it doesn't share the drawing code's mistakes.
import extra/term_ui as ui
import extra/tui { Color, Frame, Run }
import ./app { App }
import ./grid { Edge, Square }
import ./interface
import ./matches { Match }
import ./model
import ./rival { Temper }
import ./saving { SaveFile }

pub data Screen { state: App, session: ui.Session }

pub fn Screen.new(garden: u64, temper: Temper = :cunning, contest: Match? = none) -> Screen {
  Screen { state: App.new(garden, temper, contest), session: ui.Session.new((80, 24)) }
}

fn Screen.frame(edit self) -> Frame {
  edit state = @state
  var file: SaveFile? = none
  @session.render((edit provider) => with ui.View = edit provider {
    interface.update_and_show(edit state, edit file)
  })
}

pub fn Screen.text(edit self) -> Text { @frame().text() }

pub fn Screen.press(edit self, keys: Str) -> Text {
  @session.send_keys(keys)
  @text()
}

pub fn Screen.wait(edit self, time: Duration) -> Text {
  @session.advance(time)
  @text()
}

// The keys for some of the player's turns, and for hurrying the rival between them. Each turn is
// three steps along the dots, that many Tabs and a cut.
pub fn turns(tabs: [Size]) -> Text {
  tabs.map(count => "   " + "\t".repeat(count) + "\r").join(rivals_turn)
}

// Its three steps, its preview and its cut.
pub const rivals_turn = "     "

// A whole race against the cunning rival, in which the player makes the first cut that's offered
// each turn. It ends with the rival's winning step.
pub const lose_garden_7: Text = turns([0; 10]) + rivals_turn

// Space is here three times, since it takes five of them to get through the rival's turn.
const keys_in_play: List<Text> = ["w", "a", "s", "d", "\t", "u", "\r", "\r", " ", " ", " "]

// The key that a generated number stands for.
pub fn key_for(choice: u8) -> Str { keys_in_play[choice % keys_in_play.size] }

// The words after a gardener's name in the sidebar. Row 0 is the score, and row 1 the distances.
pub fn figures(text: Str, name: Str, row: Size) -> Text {
  rows = text.lines().filter_map(line => line.cut_text(name).1)
  rows[row].words().list().join(" ")
}

pub fn square_at(column: Int, row: Int) -> Square { 11 * row + column }

pub fn edge_at(a: (Int, Int), b: (Int, Int)) -> Edge {
  Edge { low: square_at(a.0, a.1), high: square_at(b.0, b.1) }
}

// The whole screen at one moment. `cells` has a run for each character, by row and then by column.
pub type Picture { pub text: Text, cells: List<List<Run>> }

pub fn Screen.picture(edit self) -> Picture { Picture.of(@frame()) }

pub fn Screen.picture_after(edit self, keys: Str) -> Picture {
  @session.send_keys(keys)
  @picture()
}

pub fn Picture.of(frame: Frame) -> Picture {
  cells = frame.runs().map(row => row.flat_map(run => {
    run.text.char_list().map(character => Run { text: "{character}", style: run.style })
  }))

  Picture { text: frame.text(), cells }
}

// The two cells that are halfway between two squares. The title and the wall are above the top row
// of squares.
pub fn Picture.cells_between(self, a: Square, b: Square) -> [Run] {
  column = 2 * (1 + a % 11 + b % 11)
  @cells[2 + a / 11 + b / 11][column..column + 2]
}

// Their two characters, in the style of the first.
fn Picture.between(self, a: Square, b: Square) -> Run {
  cells = @cells_between(a, b)
  Run { text: cells[0].text + cells[1].text, style: cells[0].style }
}

pub fn Picture.on_square(self, square: Square) -> Run { @between(square, square) }
pub fn Picture.on_edge(self, edge: Edge) -> Run { @between(edge.low, edge.high) }

pub fn Picture.edges_marked(self, mark: Str) -> List<Edge> {
  grid.edges.filter(edge => @on_edge(edge).text == mark)
}

// The squares that show any of the mark's characters, since two things can share a square.
pub fn Picture.squares_marked(self, mark: Str) -> List<Square> {
  characters = mark.char_list()
  model.squares.filter(
    square => @on_square(square).text.char_list().any(each => characters.has(each))
  )
}

// Each different cell of a statue, a gardener, a dot or a weed, anywhere on the screen. A comma in
// the terminal's usual color is part of a sentence.
pub fn Picture.marks(self) -> Set<Run> {
  Set.of(@cells.flat_map(row => row.filter(cell => {
    "▟▙▜▛@&•◦░".contains(cell.text) or (cell.text == "," and cell.style.color != :usual)
  })))
}

pub fn Picture.status(self) -> Str { @text.lines()[20].trim() }
pub fn Picture.warns(self) -> Bool { @text.lines()[0].ends_with("Not being saved") }
pub fn Picture.without_status(self) -> List<List<Run>> { @cells[..20] + @cells[21..] }

pub const race_stands = "In a match, every race is played to its end, and its result stands."

// What a match has at the top of the sidebar, as one line.
pub fn standing(text: Str) -> Text {
  text.lines()[1..3].map(line => line.split_text("██").last()?.trim() else "").join(" / ")
}

// The color of the distance that a preview gives to the gardener with this name.
pub fn Picture.news_color(self, name: Str) -> Color? {
  row = try @text.lines().find_where(line => line.contains(name) and line.contains("→"))
  @cells[row].last()?.style.color
}

// Checks the rival's preview, and that it then makes that cut.
pub fn Screen.expect_reply(edit self, hedge: Edge, yours: Str, theirs: Str) {
  expect @picture().edges_marked("<>") == [hedge]
  expect figures(@text(), "@@ You", 1) == yours and figures(@text(), "&& Rival", 1) == theirs
  expect @press(" ").contains("Your turn") and @state.race.maze.passages.last() == hedge
}
