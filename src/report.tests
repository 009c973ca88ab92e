test "each total of stars has its grade" {
  expect range(0, 25).map(stars => grade(stars, 24).letter).join(" ")
    == "F F F F F F F F F F D D D D C C C B B B B A A A A+"
  expect range(0, 9).map(stars => grade(stars, 8).letter).join(" ") == "F F F F D C B A A+"
}

test "a subject is graded on its own goals, and the term on all of them" {
  weeks = List.filled(7, Week { goal: [3, 5, 7], taught: [3, 5, 6] })
    + [Week { goal: [3, 5, 7], taught: [9, 4, 0] }]
  expect Subject.all.map(subject => subject_grade(weeks, subject)) == [Grade.a_plus, :a, :f]
  expect overall_grade(weeks) == :c
}

fn range(from: Size, to: Size) -> List<Size> { List.filled_by(to - from, at => from + at) }
