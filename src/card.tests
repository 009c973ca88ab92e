// Each line teaches its own position, counted from 1, so that lines can be told apart.
fn card_with(inks: [Ink]) -> Card {
  var lines = List<Line>()
  for at, ink in inks { lines.push(Line { effect: :teach(:sums, at + 1), ink }) }
  Card { title: "Test", lines }
}

fn survivors(inks: [Ink]) -> Text {
  made = card_with(inks).duplicate() else panic("the card was blank")
  made.lines.map(line => "{line.effect.label()} in {line.ink}").join(", ")
}

test "a copy loses its faintest line, and the others keep their order and ink" {
  expect survivors([1, 3, 2]) == "Sums +2 in 3, Sums +3 in 2"
  expect survivors([3, 1, 2]) == "Sums +1 in 3, Sums +3 in 2"
  expect survivors([2, 3, 1]) == "Sums +1 in 2, Sums +2 in 3"
}

test "a tie goes to the lowest line on the card" {
  expect survivors([2, 2, 4]) == "Sums +1 in 2, Sums +3 in 4"
  expect survivors([1, 4, 1]) == "Sums +1 in 1, Sums +2 in 4"
  expect survivors([5, 5, 5]) == "Sums +1 in 5, Sums +2 in 5"
}

test "the last line can fade too, and then there's nothing left to copy" {
  blank = card_with([5]).duplicate() else panic("the card was blank")
  expect blank.lines.is_empty() and blank.generation == 1
  expect blank.duplicate() is none
}
