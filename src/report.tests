import ./samples { card_of }

test "each total of stars has its grade" {
  expect range(0, 25).map(stars => grade(stars, 24).letter).join(" ")
    == "F F F F F F F F F F D D D D C C C B B B B A A A A+"
  expect range(0, 9).map(stars => grade(stars, 8).letter).join(" ") == "F F F F D C B A A+"
}

test "a subject is graded on its own goals, and the term on all of them" {
  weeks = List.filled(7, Week { goal: [3, 5, 7], taught: [3, 5, 6] })
    + [Week { goal: [3, 5, 7], taught: [9, 4, 0] }]
  expect Subject.all.map(subject => subject_grade(weeks, subject)) == [Grade.a_plus, :a, :f]
  expect overall_grade(weeks) == :c
}

test "each grade starts at its own percentage" {
  expect [100, 99, 85, 84, 70, 69, 55, 54, 40, 39].map(stars => grade(stars, 100).letter).join(" ")
    == "A+ A A B B C C D D F"
}

test "the best worksheet teaches most, less a point for each drawback" {
  deck = [
    card_of("Flawed", [:teach(:sums, 5), :marking, :overrun]),
    card_of("Best", [:next_twice, :teach(:reading, 2)]),
    card_of("Stopped", [:teach(:sums, 1), :stop, :teach(:sums, 9)]),
    card_of("Blank", []),
  ]
  expect best_worksheet(deck)?.title == "Best"
  expect total_drawbacks(deck) == 3
}

test "a card whose teaching is skipped, drowned or undone isn't the best, and a tie goes to the first" {
  useless: List<Card> = [
    card_of("Skipped", [:stop, :teach(:sums, 9)]),
    card_of("Drowned", [:noise, :teach(:sums, 1)]),
    card_of("Undone", [:teach(:sums, 2), :muddle(:sums, 2)]),
  ]
  tied =
    ["First", "Second"].map(title => card_of(title, [:teach(:sums, 1), :noise, :marking, :overrun]))
  expect best_worksheet([]) is none and best_worksheet(useless) is none
  expect best_worksheet(useless + tied)?.title == "First"
}

fn range(from: Size, to: Size) -> List<Size> { List.filled_by(to - from, at => from + at) }
