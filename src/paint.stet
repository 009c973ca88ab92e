// All of the colors, and the drawing that the screens share. Nothing is told by color alone, and
// the colors are ones that stay readable when they're rounded to xterm's 16.
must only panic explicitly

import colors { ColorSupport }
import extra/tui { Color, Frame, Run, Style }
import ./card { Card, Ink, Line }

// Every screen is drawn on a page of this size.
pub const page_columns = 80
pub const page_rows = 24

pub type Column = Int where 0 <= it < page_columns
pub type Row = Int where 0 <= it < page_rows

const card_columns = 16
pub const lines_on_card = 5
const cards_in_view = page_columns / card_columns

const desk: Color = :numbered(234)
pub const plain = Style { color: :numbered(252), background: desk }
pub const quiet = Style { color: :numbered(245), background: desk }
pub const accent = Style { color: :numbered(177), background: desk, bold: true }
pub const good = Style { color: :numbered(114), background: desk }
pub const warning = Style { color: :numbered(210), background: desk }
pub const gold = Style { color: :numbered(221), background: desk, bold: true }
const banner = Style { color: :numbered(231), background: :numbered(55) }
pub const paper = Style { color: :numbered(54), background: :numbered(231) }
pub const red_pen = Style { ..paper, color: :numbered(160), bold: true }
pub const star_sticker = Style { ..paper, color: :numbered(166), bold: true }

const board_green: Color = :numbered(22)
pub const chalk = Style { color: :numbered(255), background: board_green }
pub const yellow_chalk = Style { ..chalk, color: :numbered(227), bold: true }
pub const setback = Style { ..chalk, background: :numbered(124), bold: true }
const ledge = Style { ..chalk, color: :numbered(137) }

table Shade | style: Style                                        | gauge: Str {
  faintest  | Style { ..paper, color: :numbered(140) }            | "▁"
  faint     | Style { ..paper, color: :numbered(134) }            | "▂"
  middling  | Style { ..paper, color: :numbered(92) }             | "▄"
  dark      | Style { ..paper, color: :numbered(55), bold: true } | "▆"
  darkest   | Style { ..paper, color: :numbered(17), bold: true } | "█"
}

fn shade(ink: Ink) -> Shade { Shade.all[ink - 1] }

data Border { corners: [Str; 4], across: Str, down: Str }

const thin = Border { corners: ["┌", "┐", "└", "┘"], across: "─", down: "│" }
const double = Border { corners: ["╔", "╗", "╚", "╝"], across: "═", down: "║" }

pub fn fill(edit frame: Frame, column: Int, row: Size, columns: Size, rows: Size, style: Style) {
  for down in 0..rows { frame.put(column, row + down, " ".repeat(columns), style) }
}

pub fn header(edit frame: Frame, place: Str) {
  fill(edit frame, 0, 0, page_columns, 1, banner)
  frame.put(1, 0, "FADING PURPLE COPIES", Style { ..banner, bold: true })
  frame.put(page_columns - 1 - place.char_count(), 0, place, banner)
}

// Lists keys, each with what it does, on the last row.
pub fn key_help(edit frame: Frame, keys: [(Str, Str)]) {
  runs = keys.flat_map(((key, action)) => [
    Run { text: key, style: gold },
    Run { text: " {action}  ", style: quiet },
  ])
  frame.put_row(1, page_rows - 1, runs)
}

// Something that's written on the chalkboard, and its place on the page.
pub data Writing { column: Int, row: Int, text: Text, style: Style }

pub fn chalkboard(edit frame: Frame, writing: [Writing], palette: ColorSupport) {
  fill(edit frame, 0, 2, page_columns, 4, on_board(chalk, palette))
  frame.put(0, 6, "▄".repeat(page_columns), on_board(ledge, palette))
  for it in writing {
    frame.put(it.column, it.row, it.text, on_board(it.style, palette))
  }
}

// The only green among 16 colors is too light for chalk, so there the board is black.
fn on_board(style: Style, palette: ColorSupport) -> Style {
  is_too_light = palette is :ansi16 and style.background == board_green
  if is_too_light { Style { ..style, background: :black } } else { style }
}

pub fn card(edit frame: Frame, column: Column, row: Row, sheet: Card, is_selected: Bool = false) {
  edge = if is_selected { double } else { thin }
  face = if is_selected { banner } else { paper }
  rule = edge.across.repeat(card_columns - 2)
  bottom = row + lines_on_card + 1
  frame.put(column, row, "{edge.corners[0]}{rule}{edge.corners[1]}", face)
  frame.put(column, bottom, "{edge.corners[2]}{rule}{edge.corners[3]}", face)
  for down in 1..=lines_on_card {
    frame.put(column, row + down, edge.down, face)
    fill(edit frame, column + 1, row + down, card_columns - 2, 1, paper)
    frame.put(column + card_columns - 1, row + down, edge.down, face)
  }

  frame.put(column + 1, row, sheet.title, Style { ..face, bold: true })
  lineage = if sheet.generation == 0 { "original" } else { "copy {sheet.generation}" }
  frame.put(column + card_columns - 1 - lineage.size, bottom, lineage, face)
  for at, line in sheet.lines { card_line(edit frame, column + 1, row + 1 + at, line) }
}

fn card_line(edit frame: Frame, column: Size, row: Int, line: Line) {
  ink = shade(line.ink)
  frame.put(column, row, "{line.ink}{ink.gauge} {line.effect.label()}", ink.style)
  if line.effect.is_drawback() { frame.put(column + card_columns - 3, row, "×", red_pen) }
}

// Draws as many cards as fit, around the selected one, and says below them how many more there are.
// The pen points at line `pen` of the selected card.
pub fn card_row(edit frame: Frame, row: Row, cards: [Card], selected: Size, pen: Size? = none) {
  proved require pen is none or selected < cards.size

  first = max(min(selected - cards_in_view / 2, cards.size - cards_in_view), 0)
  end = min(first + cards_in_view, cards.size)
  for at in first..end {
    card(edit frame, (at - first) * card_columns, row, cards[at], at == selected)
  }

  if pen is some(line) and line < cards[selected].lines.size {
    column = (selected - first) * card_columns
    frame.put(column, row + 1 + line, ">", Style { ..red_pen, reverse: true })
    frame.put(column + card_columns - 1, row + 1 + line, "<", Style { ..red_pen, reverse: true })
  }

  below = row + lines_on_card + 2
  if first > 0 { frame.put(1, below, "← {first} more", quiet) }
  if end < cards.size {
    more = "{cards.size - end} more →"
    frame.put(page_columns - 1 - more.char_count(), below, more, quiet)
  }
}
