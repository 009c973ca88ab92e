// The screen between weeks: the deck, the duplicator, and a preview of the selected card's copy.
must only panic explicitly

import extra/tui { Frame }
import ./app { App }
import ./card { Card }
import ./effect { Subject }
import ./paint
import ./term { Term, cost }

const deck_row = 5
const bench_row = 13
const preview_column = 24
const notes_column = 43

const duplicator: [Str; 6] = [
  "  ╭───────────╮",
  "  │           │",
  "  │           ├",
  "╭─┴───────────┴─╮",
  "│  DITTO-MATIC  ╞═══▷",
  "╰─┬───────────┬─╯",
]

// The drum's stripes and the handle, at each quarter turn.
const drum: [Str; 4] = ["░▒▓███▓▒░", "▓▒░▒▓███▓", "██▓▒░▒▓██", "▓███▓▒░▒▓"]

const handle: [[Str; 3]; 4] = [
  [" ╭─●", "─╯", ""],
  ["", "───●", ""],
  ["", "─╮", " ╰─●"],
  ["", "───●", ""],
]

pub fn draw(edit frame: Frame, state: App, prep: Size) {
  proved require state.game.phase is :copying(_)

  game = state.game
  paint.header(edit frame, "After week {game.weeks.size} · The copy room · ★ {game.stars()}")
  noticeboard(edit frame, game, prep)
  paint.card_row(edit frame, deck_row, state.cards(), state.selected, state.line)
  machine(edit frame, state.crank)
  if game.preview(state.place_in_deck()) is some(made) {
    frame.put(preview_column + 4, bench_row, "Preview", paint.accent)
    paint.card(edit frame, preview_column, bench_row + 1, made)
  }

  notes(edit frame, game.deck[state.place_in_deck()], state.line)
  paint.key_help(edit frame, [
    ("←→", "card"),
    ("↑↓", "line"),
    ("r", "retrace"),
    ("c", "copy"),
    ("b", "bin"),
    ("u", "undo"),
    ("n", "done"),
    ("?", "help"),
    ("q", "quit"),
  ])
}

fn noticeboard(edit frame: Frame, game: Term, prep: Size) {
  proved require game.phase is :copying(_)

  last = game.weeks.last() else panic("the copy room only opens after a week")
  frame.put(2, 2, "This week", paint.quiet)
  frame.put(2, 3, "Next week", paint.quiet)
  for at, subject in Subject.all {
    column = 13 + 15 * at
    frame.put(column, 2, "{subject.title} {last.taught[at]}/{last.goal[at]}", paint.plain)
    if last.has_star(subject) { frame.append("★", paint.gold) }
    frame.put(column, 3, "{subject.title} {game.goal()[at]}", paint.plain)
  }

  frame.put(2, 4, "Notices", paint.quiet)
  for at, offered in game.offer() {
    is_taken = game.notice == offered
    frame.put(13 + 23 * at, 4, "{at + 1} ", paint.gold)
    frame.append(if is_taken { "[✓] " } else { "[ ] " }, paint.plain)
    frame.append(offered.title, if is_taken { paint.accent } else { paint.plain })
  }

  frame.put(60, 2, "Prep left {prep}", paint.gold)
  frame.put(60, 3, "{game.deck.size} cards  ", paint.plain)
  frame.append("s", paint.gold)
  frame.append(" sort", paint.quiet)
  frame.put(60, 4, "i", paint.gold)
  frame.append(" what they do", paint.quiet)
}

fn machine(edit frame: Frame, crank: Size) {
  for down, part in duplicator { frame.put(2, bench_row + 1 + down, part, paint.plain) }
  for down in 2..=3 {
    frame.put(6, bench_row + down, drum[crank % 4], paint.accent)
  }

  for down, part in handle[crank % 4] {
    arm = part.trim_start()
    frame.put(17 + part.size - arm.size, bench_row + 2 + down, arm, paint.gold)
  }
}

// Says what the copy would lose and why, and what the selected line means.
fn notes(edit frame: Frame, parent: Card, selected_line: Size) {
  proved require parent.lines.is_empty() or selected_line < parent.lines.size

  faintest = parent.faintest() else {
    frame.put(notes_column, bench_row + 1, "Every line has faded from this one.", paint.plain)
    return
  }

  lost = parent.lines[faintest]
  is_tied = parent.lines.count(line => line.ink == lost.ink) > 1
  frame.put(notes_column, bench_row, "The copy loses ", paint.plain)
  frame.append(lost.effect.label(), paint.accent)
  reason = if is_tied { "(the lowest of the faintest lines)" } else { "(the faintest line)" }
  frame.put(notes_column, bench_row + 1, reason, paint.quiet)
  if lost.effect.is_drawback() {
    frame.put(notes_column, bench_row + 2, "That's a drawback. Good riddance!", paint.good)
  } else {
    frame.put(notes_column, bench_row + 2, "That's a good line!", paint.warning)
  }

  chosen = parent.lines[selected_line].effect
  frame.put(notes_column, bench_row + 4, chosen.label(), paint.accent)
  frame.put(notes_column, bench_row + 5, chosen.meaning(), paint.plain)
  prices = "Prep: retrace {cost(:retrace(0))}, copy {cost(:duplicate)}, bin {cost(:bin)}"
  frame.put(notes_column, bench_row + 7, prices, paint.quiet)
}
