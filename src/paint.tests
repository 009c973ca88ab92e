import ./player { read_card, read_desk }
import ./worksheets

fn drawn(sheet: Card) -> Text {
  var frame = Frame.new((16, 7))
  card(edit frame, 0, 0, sheet)
  frame.text()
}

test "a card is printed from top to bottom, with its inks and its drawbacks" {
  sheet = Card {
    title: "Class Play",
    generation: 2,
    lines: [
      Line { effect: :next_twice, ink: 3 },
      Line { effect: :noise, ink: 1 },
      Line { effect: :teach(:reading, 4), ink: 5 },
      Line { effect: :muddle(:science, 2), ink: 2 },
    ],
  }

  expect drawn(sheet).lines() == [
    "┌Class Play────┐",
    "│3▄ Next twice │",
    "│1▁ Noise +1  ×│",
    "│5█ Reading +4 │",
    "│2▂ Science -2×│",
    "│              │",
    "└────────copy 2┘",
  ]
}

type Lines = List<Line> where it.size <= lines_on_card

test "any card reads back from its picture" (lines: Lines, generation: u8) {
  sheet = Card { title: "Silent Reading", lines, generation: Int(generation) }
  expect read_card(drawn(sheet), 0, 0) == sheet
}

test "every line of the originals reads back in every ink" {
  for original in worksheets.originals {
    for ink in 1..=5 {
      sheet = Card { ..original, lines: original.lines.map(line => Line { ..line, ink }) }
      expect read_card(drawn(sheet), 0, 0) == sheet
    }
  }
}

test "a row shows the selected card among its neighbors, and counts the rest" {
  cards = worksheets.originals[..each(1, 4, 5, 6, 10)]
  for selected, sheet in cards {
    for pen in 0..sheet.lines.size {
      var frame = Frame.new((80, 8))
      card_row(edit frame, 0, cards, selected, pen)
      desk = read_desk(frame.text(), 0)
      expect desk.shows(cards, selected) and desk.pen == pen
    }
  }
}
