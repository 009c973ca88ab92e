// The rules, which are shown at the start and whenever the player asks.
must only panic explicitly

import extra/tui { Frame }
import ./card { Card, Line }
import ./goals { weeks_in_term }
import ./paint
import ./term { cost, smallest_deck }
import ./usual_week { hand_size, periods_per_lesson, weekly_prep }

const example = Card {
  title: "For example",
  lines: [
    Line { effect: :teach(:sums, 3), ink: 2 },
    Line { effect: :noise, ink: 2 },
    Line { effect: :teach(:reading, 2), ink: 4 },
  ],
}

pub fn draw(edit frame: Frame) {
  paint.header(edit frame, "How to play")
  section(edit frame, 2, "In class", [
    "The term has {weeks_in_term} weeks. Meet a subject's goal by Friday and you earn a star.",
    "A week has three lessons. Each deals {hand_size} cards, and has {periods_per_lesson} periods to play them.",
    "A card's lines happen from top to bottom, and those marked × are drawbacks.",
    "Each point of noise takes 1 off every teaching line.",
    "Noise drops 1 between lessons, and each week starts quiet.",
  ])
  section(edit frame, 9, "In the copy room", [
    "Between weeks you have {weekly_prep} prep, give or take your cards. It doesn't keep.",
    "Retrace ({cost(:retrace(0))}) darkens a line. The number on its left is its ink.",
    "Copy ({cost(:duplicate)}) adds a card without its faintest line. In a tie, the lowest goes.",
    "Bin ({cost(:bin)}) throws a card away, as long as {smallest_deck} are left.",
    "Staffroom notices change the rules for next week alone. 1 or 2 takes or drops",
    "one of the two on offer, for free. In the game, i shows what each one does.",
  ])

  paint.card(edit frame, 2, 16, example)
  frame.put(19, 19, "═══▷", paint.accent)
  paint.card(edit frame, 24, 16, example.duplicate() else panic("the example is blank"))
  frame.put(43, 17, "Retrace the good lines until a", paint.plain)
  frame.put(43, 18, "drawback is the faintest, and copy.", paint.plain)
  frame.put(43, 20, "Then copy the copy, until only the", paint.plain)
  frame.put(43, 21, "good lines are left.", paint.plain)
  paint.key_help(edit frame, [("Any key", "to the game")])
}

fn section(edit frame: Frame, row: paint.Row, title: Str, lines: [Text]) {
  frame.put(2, row, title, paint.accent)
  for down, line in lines { frame.put(2, row + 1 + down, line, paint.plain) }
}
