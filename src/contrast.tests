// How terminals show the colors that they're sent, for the tests of what can be read on them.
import colors
import extra/tui { Color, Frame, Run, Style }

// Each in its usual palette. xterm also stands for the terminals that have more than 16 colors.
pub type Monitor = console | xterm

const console_palette = [
  0x000000, 0xaa0000, 0x00aa00, 0xaa5500, 0x0000aa, 0xaa00aa, 0x00aaaa, 0xaaaaaa,
  0x555555, 0xff5555, 0x55ff55, 0xffff55, 0x5555ff, 0xff55ff, 0x55ffff, 0xffffff,
]

const xterm_palette = [
  0x000000, 0xcd0000, 0x00cd00, 0xcdcd00, 0x0000ee, 0xcd00cd, 0x00cdcd, 0xe5e5e5,
  0x7f7f7f, 0xff0000, 0x00ff00, 0xffff00, 0x5c5cff, 0xff00ff, 0x00ffff, 0xffffff,
]

// Returns none for the terminal's usual color.
fn number(color: Color) -> Int? {
  if color is :usual { return none }
  if color is :numbered(it) { return Int(it) }
  [Color.black, :red, :green, :yellow, :blue, :magenta, :cyan, :white].find(color)
    else panic("{color} has no number")
}

// The console has no bright backgrounds. It shows bold as bright, italic as green, underlining as
// cyan and dim as dark gray. Reversing leaves the brightness with the text.
fn on_console(style: Style) -> (Int, Int) {
  var ink = number(style.color) else 7, ground = number(style.background) else 0
  if max(ink, ground) >= 16 { panic("the console can't show {style}") }
  is_bright = style.bold or style.dim or ink >= 8
  if style.italic { ink = 2 } else if style.underline { ink = 6 } else if style.dim { ink = 0 }
  if style.reverse { swap(edit ink, edit ground) }
  (console_palette[ink % 8 + if is_bright { 8 } else { 0 }], console_palette[ground % 8])
}

// xterm is black on white, and shows the first eight colors as the bright ones in bold.
fn on_xterm(style: Style) -> (Int, Int) {
  ink = xterm_color(style.color, style.bold) else 0x000000
  ground = xterm_color(style.background, false) else 0xffffff
  if style.reverse { (ground, ink) } else { (ink, ground) }
}

fn xterm_color(color: Color, is_bold: Bool) -> Int? {
  if color is :rgb(red, green, blue) { return mix(red, green, blue) }
  at = try number(color)
  if at < 16 {
    return xterm_palette[if is_bold and at < 8 { at + 8 } else { at }]
  }

  if at >= 232 { return 0x010101 * (8 + 10 * (at - 232)) }
  levels = [0, 95, 135, 175, 215, 255]
  mix(levels[(at - 16) / 36], levels[(at - 16) / 6 % 6], levels[(at - 16) % 6])
}

fn mix(red: Int, green: Int, blue: Int) -> Int { red * 0x10000 + green * 0x100 + blue }

fn luminance(color: Int) -> F64 {
  0.2126 * light(color >> 16) + 0.7152 * light((color >> 8) & 0xff) + 0.0722 * light(color & 0xff)
}

fn light(level: Int) -> F64 { colors.srgb_to_linear(F64(level) / 255.0) }

// WCAG's contrast ratio, where 1 is invisible.
fn Monitor.contrast(self, style: Style) -> F64 {
  (ink, ground) = if self is :console { on_console(style) } else { on_xterm(style) }
  ratio = (luminance(ink) + 0.05) / (luminance(ground) + 0.05)
  max(ratio, 1.0 / ratio)
}

// The runs that have letters, digits or × marks.
fn writing(frame: Frame) -> List<Run> {
  frame.runs().flat_map(row => row.filter(run => {
    run.text.bytes.any(byte => byte.is_letter() or byte.is_digit()) or run.text.contains("×")
  }))
}

// Lists the writing that has too little contrast. The faintest ink is meant to look faded, so it's
// allowed a little less.
pub fn Monitor.washed_out(self, frame: Frame) -> List<Text> {
  var found = List<Text>()
  for run in writing(frame) {
    ratio = @contrast(run.style)
    least = if run.text.starts_with("1▁") { 2.5 } else { 3.0 }
    if ratio < least { found.push("{run.text.trim()} has {ratio.to_fixed(1)}") }
  }

  found
}

// A terminal's theme chooses its usual colors, the named ones and the first 16 of the 256.
fn is_fixed(color: Color) -> Bool { color is :numbered(at) and at >= 16 }

// Lists the writing whose color or background isn't one of the 240 that no theme changes.
pub fn left_to_theme(frame: Frame) -> List<Text> {
  writing(frame)
    .filter(run => not is_fixed(run.style.color) or not is_fixed(run.style.background))
    .map(run => run.text)
}

test "the ratios agree with those that the owner worked out" {
  ink_2 = Style { color: :numbered(13), background: :numbered(15) }
  ink_4 = Style { ..ink_2, color: :magenta, bold: true }
  mark = Style { ..ink_2, color: :numbered(9), bold: true }
  chalk = Style { color: :numbered(15), background: :green }
  gain = Style { ..chalk, color: :numbered(11), bold: true }
  expect [ink_2, ink_4, mark].map(it => Monitor.console.contrast(it).to_fixed(1))
    == ["1.1", "1.1", "1.4"]
  expect [chalk, gain].map(it => Monitor.xterm.contrast(it).to_fixed(1)) == ["2.2", "2.0"]
}

test "a word is left to the theme if either its color or its background is" {
  fixed = Style { color: :numbered(16), background: :numbered(255) }
  themed = each(Color.usual, :black, :numbered(15))
  var frame = Frame.new((10, 3))
  frame.put(0, 0, "neither", fixed)
  frame.put(0, 1, "color", Style { ..fixed, color: themed })
  frame.put(0, 2, "background", Style { ..fixed, background: themed })
  expect left_to_theme(frame) == ["color", "background"]
}
