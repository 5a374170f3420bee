// Draws the garden. Everything has a shape as well as a color, so it can be played without color.
import extra/tui { Color, Frame, Run, Style }
import ./game { Game, Side }
import ./grid { Block, Edge, Square, block_of, square_count }
import ./maze { Maze }
import ./preview { Preview }

// A block is two columns wide, which makes it about square.
pub const columns = 2 * (2 * grid.width + 1)
pub const rows = 2 * grid.height + 1

const hedge_green: Color = :rgb(12, 92, 20)
const fresh_green: Color = :rgb(95, 215, 60)

// A stronger tint would be yellow on 16 colors, and not black.
const moss: Color = :rgb(55, 55, 35)
const loop_yellow: Color = :rgb(255, 214, 64)
const white: Color = :rgb(255, 255, 255)
const black: Color = :rgb(0, 0, 0)

pub const cut_mark = Run {
  text: "<>",
  style: Style { color: black, background: :rgb(255, 140, 0), bold: true },
}

pub const loop_mark = Run {
  text: "::",
  style: Style { color: :rgb(175, 135, 0), background: loop_yellow },
}

pub const closing_mark = Run {
  text: "XX",
  style: Style { color: white, background: :rgb(215, 20, 20), bold: true },
}

pub const regrown_mark = Run {
  text: "▓▓",
  style: Style { color: fresh_green, background: hedge_green },
}

// On 16 colors, these are dark blue and dark red. Magenta would be too faint for a dot, since xterm
// brightens bold text. With much more green, 256 colors would round the blue to a faint one.
table ink(side: Side) -> Color {
  :you   => :rgb(10, 45, 190)
  :rival => :rgb(150, 10, 75)
}

// On 16 colors, any darker gravel is dark gray, on which neither ink stands out.
const darkest_behind_ink: u8 = 160

fn behind_ink(ground: Color) -> Color {
  is_too_dark = ground is :rgb(level, _, _) and level < darkest_behind_ink
  if is_too_dark { gray(darkest_behind_ink) } else { ground }
}

pub fn gardener_mark(side: Side) -> Run {
  Run {
    text: if side == :you { "@@" } else { "&&" },
    style: Style { color: white, background: ink(side), bold: true },
  }
}

pub fn statue_mark(side: Side, ground: Color = gravel(0)) -> Run {
  Run {
    text: if side == :you { "▟▙" } else { "▜▛" },
    style: Style { color: ink(side), background: behind_ink(ground) },
  }
}

pub fn way_mark(side: Side, ground: Color = gravel(0)) -> Run {
  Run {
    text: if side == :you { "•" } else { "◦" },
    style: Style { color: ink(side), background: behind_ink(ground), bold: true },
  }
}

// An age is how many passages are younger.
pub const oldest_age = square_count - 2

// Gravel darkens as it ages. It's gray because a terminal with 256 colors has many grays, and would
// turn the shades of a warmer color into pinks and greens.
fn gravel(age: Int) -> Color { gray(u8(255 - 125 * age / oldest_age)) }

fn gray(level: u8) -> Color { :rgb(level, level, level) }

// Weeds come up in a passage as it ages.
pub fn passage_mark(age: Int) -> Run {
  weeds = ["  ", " ,", ",,", "░░"][age * 4 / (oldest_age + 1)]
  Run { text: weeds, style: Style { color: moss, background: gravel(age) } }
}

fn put(edit frame: Frame, block: Block, mark: Run, offset: Int = 0) {
  frame.put(2 * block.column + offset, block.row, mark.text, mark.style)
}

// With a preview, the dots show the ways that the gardeners would have after its cut. `regrown` is
// the hedge that grew last.
pub fn draw(edit frame: Frame, race: Game, shown: Preview?, regrown: Edge?) {
  for row in 0..rows {
    frame.put(0, row, "█".repeat(columns), Style { color: hedge_green, background: hedge_green })
  }

  if regrown is some(hedge) { put(edit frame, hedge.block(), regrown_mark) }
  for position, passage in race.maze.passages {
    put(edit frame, passage.block(), passage_mark(oldest_age - position))
  }

  var ground = ground_colors(race.maze)
  for square in 0..square_count {
    put(edit frame, block_of(square), Run {
      text: "  ",
      style: Style { background: ground[square] },
    })
  }

  // Only the loop's squares are marked, so that the ages of its passages still show.
  if shown is some(cut) {
    for square in cut.ring {
      ground[square] = loop_yellow
      put(edit frame, block_of(square), loop_mark)
    }

    put(edit frame, cut.hedge.block(), cut_mark)
    put(edit frame, cut.closes.block(), closing_mark)
  }

  draw_ways(edit frame, race, shown?.maze else race.maze, ground)
  draw_pieces(edit frame, race, ground)
}

// A square has no age of its own, so it blends the passages that meet there.
fn ground_colors(maze: Maze) -> List<Color> {
  var ages = List.filled(square_count, List<Int>())
  for position, passage in maze.passages {
    ages[passage.low].push(oldest_age - position)
    ages[passage.high].push(oldest_age - position)
  }

  ages.map(around => gravel(around.sum() / around.size))
}

// Each gardener has one half of a square for their dot, so ways that overlap both show.
fn draw_ways(edit frame: Frame, race: Game, maze: Maze, ground: [Color]) {
  for side in Side.all {
    for square in preview.way_to_statue(maze, race.gardener(side)) {
      put(edit frame, block_of(square), way_mark(side, ground[square]), offset: Int(side))
    }
  }
}

fn draw_pieces(edit frame: Frame, race: Game, ground: [Color]) {
  for side in Side.all {
    for statue in race.gardener(side).statues {
      put(edit frame, block_of(statue), statue_mark(side, ground[statue]))
    }
  }

  for side in Side.all {
    square = race.gardener(side).square
    other = race.gardener(side.other)
    var mark = gardener_mark(side)

    // A gardener takes only half of a square that has something else on it.
    is_shared = other.square == square or other.statues.has(square)
    if is_shared { mark.text.truncate(1) }
    put(edit frame, block_of(square), mark, offset: if is_shared { Int(side) } else { 0 })
  }
}
