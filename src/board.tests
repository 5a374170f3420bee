import colors { ColorSupport }
import ./game { Gardener }
import ./palettes { color_palettes, contrast, luminance, sent }
import ./screens { Screen, square_at }

fn drawn(race: Game, shown: Preview?, regrown: Edge? = none) -> List<Text> {
  var frame = Frame.new((columns, rows))
  draw(edit frame, race, shown, regrown)
  frame.text().lines().map(line => "{line}")
}

fn on_comb(you: Square, rival: Square) -> Game {
  Game.on(
    Maze.comb(),
    Gardener { square: you, statues: [15] },
    Gardener { square: rival, statues: [3] },
  )
}

test "the garden has its gardeners, their statues and their ways" {
  expect drawn(on_comb(1, 12), none)[..5] == [
    "██████████████████████████████████████████████",
    "██•◦░░@@░░ ◦░░▜▛░░  ░░  ░░  ░░  ░░  ░░  ░░  ██",
    "██░░██████████████████████████████████████████",
    "██•◦░░&&░░• ░░• ░░▟▙░░  ░░  ░░  ░░  ░░  ░░  ██",
    "██░░██████████████████████████████████████████",
  ]
}

test "a preview marks the cut, its loop, what closes and the ways after that" {
  race = on_comb(1, 12)
  expect drawn(race, Preview.of(race, Edge { low: 4, high: 15 }))[1..4] == [
    "██::XX@@░░•:░░▜▛░░•◦░░  ░░  ░░  ░░  ░░  ░░  ██",
    "██░░██████████████<>██████████████████████████",
    "██::░░&&░░:◦░░:◦░░▟▙░░  ░░  ░░  ░░  ░░  ░░  ██",
  ]
}

test "the hedge that grew last stands out" {
  expect drawn(on_comb(1, 12), none, Edge { low: 1, high: 12 })[2].starts_with("██░░██▓▓██")
}

test "nothing is hidden under a gardener" {
  expect drawn(on_comb(1, 1), none)[1].contains("@&")
  expect drawn(on_comb(3, 15), none)[1].contains("@▛")
  expect drawn(on_comb(3, 15), none)[3].contains("▟&")
}

test "an older passage is always darker, and has as many weeds or more" {
  for age in 1..=oldest_age {
    :rgb(younger, _, _) = passage_mark(age - 1).style.background else panic("it has no shade")
    :rgb(older, _, _) = passage_mark(age).style.background else panic("it has no shade")
    expect older < younger
  }

  expect [0, 30, 60, oldest_age].map(age => passage_mark(age).text) == ["  ", " ,", ",,", "░░"]
}

test "on any terminal, an older passage is never lighter" {
  palette = each(color_palettes)
  shades = List.filled_by(oldest_age + 1, age => sent(passage_mark(age).style.background, palette))
  for age in 1..=oldest_age { expect luminance(shades[age]) <= luminance(shades[age - 1]) }
}

test "on any terminal, the two gardeners have different colors" {
  palette = each(color_palettes)
  [yours, theirs] = each(
    Side.all.map(side => gardener_mark(side).style.background),
    Side.all.map(side => statue_mark(side).style.color),
    Side.all.map(side => way_mark(side).style.color),
  ) else panic("there are two sides")
  expect sent(yours, palette) != sent(theirs, palette)
}

const grounds: List<Color> = List.filled_by(oldest_age + 1, age => gravel(age)) + [loop_yellow]

test "on any terminal with color, every mark stands out on every ground" {
  for age in 0..=oldest_age { palettes.expect_clear(passage_mark(age)) }
  for side in Side.all {
    palettes.expect_clear(gardener_mark(side))
    for ground in grounds {
      palettes.expect_clear(statue_mark(side, ground))
      palettes.expect_clear(way_mark(side, ground))
    }
  }
}

test "garden 0's statues, dots and weeds stand out on 16 colors and on 256" {
  var screen = Screen.new(0)
  (mark, from, to) = each(
    ("▟", square_at(5, 0), square_at(5, 0)),
    ("▜", square_at(3, 4), square_at(3, 4)),
    ("•", square_at(4, 0), square_at(4, 0)),
    ("◦", square_at(6, 8), square_at(6, 8)),
    (",", square_at(0, 0), square_at(1, 0)),
    ("░", square_at(3, 0), square_at(4, 0)),
  )
  seen = screen.picture()
  cell = seen.cells_between(from, to).first_where(half => half.text == mark)
    else panic("there's no {mark} there")
  expect palettes.contrast(cell.style, each(:ansi16, :ansi256)) >= 3.0
}

// A dialog dims all that's behind it, by as much as the terminal chooses.
test "the marks behind the open rules keep colors that stand out" {
  var screen = Screen.new(0)
  screen.session.resize((200, 50))
  marks = screen.picture_after("?").marks()
  expect marks.any(mark => mark.text == "▟")
  for mark in marks {
    palettes.expect_clear(Run { ..mark, style: Style { ..mark.style, dim: false } })
  }
}

// A mark is no fainter than it would be in these of the 16 colors.
fn expect_no_fainter_on_16_colors(mark: Run, color: Color, background: Color) {
  expect contrast(mark.style, :ansi16) >= contrast(Style { color, background }, :ansi16)
}

test "on 16 colors, no mark gets fainter" {
  (side, color): (Side, Color) = each((:you, :blue), (:rival, :red))
  expect_no_fainter_on_16_colors(gardener_mark(side), :numbered(15), color)
  for ground in grounds {
    background: Color = if sent(ground, :ansi16) == :numbered(8) { :white } else { ground }
    expect_no_fainter_on_16_colors(statue_mark(side, ground), color, background)
    expect_no_fainter_on_16_colors(way_mark(side, ground), color, background)
  }

  for age in 0..=oldest_age {
    expect_no_fainter_on_16_colors(passage_mark(age), :black, gravel(age))
  }
}

// These colors are the faintest that the marks may have, so that suiting 16 colors costs other
// terminals nothing.
const faintest_inks: [Color; 2] = [:rgb(10, 70, 215), :rgb(160, 10, 150)]
const faintest_moss: Color = :rgb(95, 95, 0)

fn expect_no_fainter(mark: Run, color: Color, background: Color) {
  for palette in [ColorSupport.ansi256, :true_color] {
    expect contrast(mark.style, palette) >= contrast(Style { color, background }, palette)
  }
}

test "with 256 colors or more, no mark gets fainter" {
  side = each(Side.all)
  faintest = faintest_inks[Int(side)]
  expect_no_fainter(gardener_mark(side), :rgb(255, 255, 255), faintest)
  expect_no_fainter(statue_mark(side, loop_yellow), faintest, :rgb(255, 214, 64))
  expect_no_fainter(way_mark(side, loop_yellow), faintest, :rgb(255, 214, 64))
  for age in 0..=97 {
    level = u8(255 - 125 * age / 97)
    gray: Color = :rgb(level, level, level)
    expect_no_fainter(passage_mark(age), faintest_moss, gray)
    expect_no_fainter(statue_mark(side, gravel(age)), faintest, gray)
    expect_no_fainter(way_mark(side, gravel(age)), faintest, gray)
  }
}
