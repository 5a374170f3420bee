import colors { ColorSupport }
import ./game { Gardener }
import ./palettes { color_palettes, contrast, luminance, sent }
import ./screens { Screen, square_at }

fn drawn(race: Game, shown: Preview?, regrown: Edge? = none) -> List<Text> {
  var frame = Frame.new((columns, rows))
  draw(edit frame, race, shown, regrown)
  frame.text().lines().map(line => "{line}")
}

fn on_comb(you: Square, rival: Square) -> Game {
  Game.on(
    Maze.comb(),
    Gardener { square: you, statues: [15] },
    Gardener { square: rival, statues: [3] },
  )
}

test "the garden has its gardeners, their statues and their ways" {
  expect drawn(on_comb(1, 12), none)[..5] == [
    "██████████████████████████████████████████████",
    "██•◦░░@@░░ ◦░░▜▛░░  ░░  ░░  ░░  ░░  ░░  ░░  ██",
    "██░░██████████████████████████████████████████",
    "██•◦░░&&░░• ░░• ░░▟▙░░  ░░  ░░  ░░  ░░  ░░  ██",
    "██░░██████████████████████████████████████████",
  ]
}

test "a preview marks the cut, its loop, what closes and the ways after that" {
  race = on_comb(1, 12)
  expect drawn(race, Preview.of(race, Edge { low: 4, high: 15 }))[1..4] == [
    "██::XX@@░░•:░░▜▛░░•◦░░  ░░  ░░  ░░  ░░  ░░  ██",
    "██░░██████████████<>██████████████████████████",
    "██::░░&&░░:◦░░:◦░░▟▙░░  ░░  ░░  ░░  ░░  ░░  ██",
  ]
}

test "the hedge that grew last stands out" {
  expect drawn(on_comb(1, 12), none, Edge { low: 1, high: 12 })[2].starts_with("██░░██▓▓██")
}

test "nothing is hidden under a gardener" {
  expect drawn(on_comb(1, 1), none)[1].contains("@&")
  expect drawn(on_comb(3, 15), none)[1].contains("@▛")
  expect drawn(on_comb(3, 15), none)[3].contains("▟&")
}

test "an older passage is always darker, and has as many weeds or more" {
  for age in 1..=oldest_age {
    :rgb(younger, _, _) = passage_mark(age - 1).style.background else panic("it has no shade")
    :rgb(older, _, _) = passage_mark(age).style.background else panic("it has no shade")
    expect older < younger
  }

  expect [0, 30, 60, oldest_age].map(age => passage_mark(age).text) == ["  ", " ,", ",,", "░░"]
}

test "on any terminal, an older passage is never lighter" {
  palette = each(color_palettes)
  shades = List.filled_by(oldest_age + 1, age => sent(passage_mark(age).style.background, palette))
  for age in 1..=oldest_age { expect luminance(shades[age]) <= luminance(shades[age - 1]) }
}

test "on any terminal, the two gardeners have different colors" {
  palette = each(color_palettes)
  [yours, theirs] = each(
    Side.all.map(side => gardener_mark(side).style.background),
    Side.all.map(side => statue_mark(side).style.color),
    Side.all.map(side => way_mark(side).style.color),
  ) else panic("there are two sides")
  expect sent(yours, palette) != sent(theirs, palette)
}

const grounds: List<Color> = List.filled_by(oldest_age + 1, age => gravel(age)) + [loop_yellow]

test "on any terminal with color, every mark stands out on every ground" {
  for age in 0..=oldest_age { palettes.expect_clear(passage_mark(age)) }
  for side in Side.all {
    palettes.expect_clear(gardener_mark(side))
    for ground in grounds {
      palettes.expect_clear(statue_mark(side, ground))
      palettes.expect_clear(way_mark(side, ground))
    }
  }
}

test "garden 0's statues, dots and weeds stand out on 16 colors and on 256" {
  var screen = Screen.new(0)
  (mark, from, to) = each(
    ("▟", square_at(5, 0), square_at(5, 0)),
    ("▜", square_at(3, 4), square_at(3, 4)),
    ("•", square_at(4, 0), square_at(4, 0)),
    ("◦", square_at(6, 8), square_at(6, 8)),
    (",", square_at(0, 0), square_at(1, 0)),
    ("░", square_at(3, 0), square_at(4, 0)),
  )
  seen = screen.picture()
  cell = seen.cells_between(from, to).first_where(half => half.text == mark)
    else panic("there's no {mark} there")
  expect palettes.contrast(cell.style, each(:ansi16, :ansi256)) >= 3.0
}

// A dialog dims all that's behind it, by as much as the terminal chooses.
test "the marks behind the open rules keep colors that stand out" {
  var screen = Screen.new(0)
  screen.session.resize((200, 50))
  marks = screen.picture_after("?").marks()
  expect marks.any(mark => mark.text == "▟")
  for mark in marks {
    palettes.expect_clear(Run { ..mark, style: Style { ..mark.style, dim: false } })
  }
}

// The colors that the marks had in an earlier version. No mark may have less contrast than it had
// then, so that a change for one kind of terminal costs the others nothing.
data Floor {
  inks: [Color; 2],  // yours and the rival's: a statue, a dot, and the background of a gardener
  gardener: Color,
  weeds: Color,
  behind_weeds: List<Color>,  // for each age
  behind_ink: List<Color>,    // for each of `grounds`
}

// What 16 colors showed before your blue was darkened to suit 256. Ink was never on dark gray.
fn floor_for_16_colors() -> Floor {
  (dark_gray, bright_white): (Color, Color) = (:numbered(8), :numbered(15))
  Floor {
    inks: [:blue, :red],
    gardener: bright_white,
    weeds: :black,
    behind_weeds: List.filled_by(oldest_age + 1, age => gravel(age)),
    behind_ink: grounds.map(ground => {
      if sent(ground, :ansi16) == dark_gray { Color.white } else { ground }
    }),
  }
}

// The colors before they were changed to suit 16. They're written out, even where board.stet still
// has the same, so that a change there can't lower this floor.
fn floor_for_more_colors() -> Floor {
  (youngest_level, oldest_level, oldest) = (255, 130, 97)
  earlier_gravel = List.filled_by(oldest + 1, age => {
    level = u8(youngest_level - (youngest_level - oldest_level) * age / oldest)
    Color.rgb(level, level, level)
  })

  earlier_loop_yellow = Color.rgb(255, 214, 64)
  Floor {
    inks: [:rgb(10, 70, 215), :rgb(160, 10, 150)],
    gardener: :rgb(255, 255, 255),
    weeds: :rgb(95, 95, 0),
    behind_weeds: earlier_gravel,
    behind_ink: earlier_gravel + [earlier_loop_yellow],
  }
}

fn expect_no_mark_fainter_than(floor: Floor, palette: ColorSupport) {
  for age in 0..=oldest_age {
    expect is_no_fainter(passage_mark(age), floor.weeds, floor.behind_weeds[age], palette)
  }

  for side in Side.all {
    earlier_ink = floor.inks[Int(side)]
    expect is_no_fainter(gardener_mark(side), floor.gardener, earlier_ink, palette)
    for position, ground in grounds {
      for mark in [statue_mark(side, ground), way_mark(side, ground)] {
        expect is_no_fainter(mark, earlier_ink, floor.behind_ink[position], palette)
      }
    }
  }
}

fn is_no_fainter(mark: Run, color: Color, background: Color, palette: ColorSupport) -> Bool {
  contrast(mark.style, palette) >= contrast(Style { color, background }, palette)
}

test "on 16 colors, no mark is fainter than before the colors were changed to suit 256" {
  expect_no_mark_fainter_than(floor_for_16_colors(), :ansi16)
}

test "with 256 colors or more, no mark is fainter than before the colors were changed to suit 16" {
  expect_no_mark_fainter_than(floor_for_more_colors(), each(:ansi256, :true_color))
}
