// How colors look on a terminal that has only some of them. The library chooses what to send, and
// this measures what xterm shows for that in its usual palette.
import colors { ColorSupport }
import extra/tui { Color, Run, Style }

pub const color_palettes: List<ColorSupport> = [:ansi16, :ansi256, :true_color]

const xterm_colors: [Int; 16] = [
  0x000000, 0xcd0000, 0x00cd00, 0xcdcd00, 0x0000ee, 0xcd00cd, 0x00cdcd, 0xe5e5e5,
  0x7f7f7f, 0xff0000, 0x00ff00, 0xffff00, 0x5c5cff, 0xff00ff, 0x00ffff, 0xffffff,
]

const named_colors: [Color; 8] = [:black, :red, :green, :yellow, :blue, :magenta, :cyan, :white]

// The color that such a terminal is sent. One that has a name is returned by its number.
pub fn sent(color: Color, palette: ColorSupport) -> Color {
  var pane = tui.Pane.new(2, 1, 0)
  _ = pane.push(tui.format_runs([Run { text: "x", style: Style { color } }], palette))
  received = pane.frame(0).runs()[0][0].style.color
  if named_colors.find(received) is some(number) { :numbered(u8(number)) } else { received }
}

// After the first 16 colors come a cube with six levels of each channel, and then 24 grays.
fn channels(color: Color) -> List<Int> {
  match color {
    :rgb(red, green, blue) => [red, green, blue]
    :numbered(n) if n < 16 => [16, 8, 0].map(shift => (xterm_colors[n] >> shift) & 0xff)
    :numbered(n) if n < 232 =>
      [36, 6, 1].map(place => [0, 95, 135, 175, 215, 255][(n - 16) / place % 6])
    :numbered(n) => List.filled(3, 8 + 10 * (Int(n) - 232))
    else => panic("the color depends on the terminal's theme")
  }
}

// WCAG's relative luminance, from 0 for black to 1 for white.
pub fn luminance(color: Color) -> F64 {
  light = channels(color).map(level => colors.srgb_to_linear(F64(level) / 255.0))
  0.2126 * light[0] + 0.7152 * light[1] + 0.0722 * light[2]
}

fn ratio(a: Color, b: Color) -> F64 {
  (max(luminance(a), luminance(b)) + 0.05) / (min(luminance(a), luminance(b)) + 0.05)
}

// WCAG's contrast ratio between text and its background.
pub fn contrast(style: Style, palette: ColorSupport) -> F64 {
  ratio(sent(style.color, palette), sent(style.background, palette))
}

// Many terminals, including xterm, show bold text in the bright form of its color. Others don't, so
// a mark has to stand out either way.
pub fn expect_clear(mark: Run) {
  expect not mark.style.dim
  for palette in color_palettes {
    expect contrast(mark.style, palette) >= 3.0
    if mark.style.bold and sent(mark.style.color, palette) is :numbered(n) and n < 8 {
      expect contrast(Style { ..mark.style, color: :numbered(n + 8) }, palette) >= 3.0
    }
  }
}

test "contrast is measured as WCAG does, in xterm's palette" {
  (color, background, expected): (Color, Color, Str) = each(
    (:black, :numbered(15), "21.0"),
    (:numbered(12), :numbered(8), "1.2"),
    (:yellow, :white, "1.4"),
    (:yellow, :numbered(8), "2.4"),
  )
  expect contrast(Style { color, background }, :ansi16).to_fixed(1) == expected
}
