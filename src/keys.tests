import server/scenarios
import ./machine { Window }
import ./main as program
import ./rival { Temper }
import ./screens { Screen, rivals_turn, square_at }

const right = "\x1b[C"

test "an arrow or its letter takes a step, which can be taken back" {
  var screen = Screen.new(1)
  expect screen.press(each(right, "d", "l")).contains("2 steps left")
  expect screen.state.race.you.square == 1
  expect screen.press(each("u", "\x7f")).contains("3 steps left")
}

test "Backspace takes back a step on a terminal that sends it as Ctrl-H" {
  var screen = Screen.new(1)
  expect screen.press("d").contains("2 steps left")
  expect screen.press("\x08").contains("3 steps left")
}

// Terminals send some keys in more than one way. `usual` is the one that the other tests press.
table Spelling | usual: Str | other: Str {
  up           | "\x1b[A"   | "\x1bOA"
  down         | "\x1b[B"   | "\x1bOB"
  right        | "\x1b[C"   | "\x1bOC"
  left         | "\x1b[D"   | "\x1bOD"
  enter        | "\r"       | "\x1bOM"
  backspace    | "\x7f"     | "\x08"
}

test "a key does the same however the terminal sends it" {
  key = each(Spelling.all)
  before = each("  ", "  \r", "   ", "   \r", "  ?")
  var usual = Screen.new(919), other = Screen.new(919)
  expect other.press(before + key.other) == usual.press(before + key.usual)
}

// Each way's keys, and how far it goes in columns and rows.
table Way | arrow: Str | letter: Str | vi_letter: Str | columns: Int | rows: Int {
  north   | "\x1b[A"   | "w"         | "k"            | 0            | -1
  south   | "\x1b[B"   | "s"         | "j"            | 0            | 1
  east    | "\x1b[C"   | "d"         | "l"            | 1            | 0
  west    | "\x1b[D"   | "a"         | "h"            | -1           | 0
}

test "each arrow and letter walks its own way" {
  // In this garden, the dots lead to a square that's open on all four sides.
  var screen = Screen.new(919)
  _ = screen.press("  ")
  expect screen.picture().squares_marked("@") == [12]
  way = each(Way.all)
  _ = screen.press(each(way.arrow, way.letter, way.vi_letter))
  expect screen.picture().squares_marked("@") == [12 + way.columns + 11 * way.rows]
}

test "each arrow and letter aims its own way" {
  var screen = Screen.new(1)
  _ = screen.press("\rssssdd")
  from = screen.picture().edges_marked("<>")[0].block()
  way = each(Way.all)
  _ = screen.press(each(way.arrow, way.letter, way.vi_letter))
  to = screen.picture().edges_marked("<>")[0].block()
  expect (to.row - from.row).sign() == way.rows

  // Going up or down, the nearest hedge may be off to one side.
  if way.rows == 0 { expect (to.column - from.column).sign() == way.columns }
}

test "it says why a step did nothing" {
  var screen = Screen.new(1)
  expect screen.press("w").contains("There's a hedge in the way.")
}

test "a message stays through the keys that do nothing, and through the rules" {
  var screen = Screen.new(7)
  for pressed in ["w", "\t", "n", "??"] {
    expect screen.picture_after(pressed).status() == "There's a hedge in the way."
  }

  expect screen.picture_after("u").status() == "Your turn: 3 steps left, and then a cut."
}

test "it says why Tab did nothing, and the cut can still be made" {
  var screen = Screen.new(3)
  _ = screen.press("   ")
  cursor = screen.picture().edges_marked("<>")
  expect screen.press("\t").contains("No cut changes either distance")
  expect screen.picture().edges_marked("<>") == cursor
  expect screen.press("\r").contains("Your rival is walking.")
}

test "the last line lists the keys that work just then" {
  var screen = Screen.new(1)
  expect screen.text().lines()[21].starts_with("Arrows walk · Space follow dots")
  expect screen.press("\r").lines()[21].starts_with("Arrows aim · Tab next that matters")
  expect screen.press("\r").lines()[21].starts_with("Space hurry")
  while screen.state.phase() != :over { _ = screen.press("     \r\r") }
  expect screen.text().lines()[21].starts_with("n next garden")
}

test "holding Space walks, and never cuts" {
  var screen = Screen.new(1)
  text = screen.press(" ".repeat(10))
  expect text.contains("Choose a hedge to cut.") and screen.state.race.turn == :you
}

test "n starts the next garden afresh, against the same rival" {
  temper = each(Temper.all)
  (garden, next): (u64, u64) = each((1, 2), (u64.max_value(), 0))
  var screen = Screen.new(garden, temper), fresh = Screen.new(next, temper)
  while screen.state.phase() != :over { _ = screen.press("\r\r     ") }
  expect screen.press("n") == fresh.text()
  expect screen.text().contains("garden {next}, {temper.name} rival")
}

test "q quits from every screen" {
  var screen = Screen.new(1)
  _ = screen.press(each("", "   ", "   \r", "?"))
  screen.session.resize(each((80, 24), (1, 1)))
  _ = screen.press("q")
  expect screen.session.has_quit()
}

test "fast keys do what slow keys do, even a doubled Enter" with scenarios {
  run_as_written()
  scenarios.run(program.main, autostart: false, () => {
    var fast = Window.open("--garden 7"), slow = Window.open("--garden 7")
    keys = " u \r\r" + rivals_turn + "   \t"
    fast.process.type_text(keys)
    expect slow.press(keys) == fast.picture() and fast.picture().edges_marked("▓▓").size == 1
    fast.quit()
    slow.quit()
  })
}

test "a paste is ignored until it ends, however long that takes" with scenarios {
  run_as_written()
  scenarios.run(program.main, autostart: false, () => {
    var window = Window.open("--garden 7")
    start = window.picture()
    window.process.type_text("\x1b[200~ \r")
    expect window.wait(1h) == start and window.press(" q") == start
    window.process.type_text("\x1b[201~")
    expect window.press(" ").squares_marked("@") == [square_at(0, 1)]
    window.quit()
  })
}
