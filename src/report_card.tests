import ./app { App }
import ./balance { Strategy }
import ./player {
  read_card, read_choice, right, text_at, to_copy_room, to_report_card, type_keys, words_at,
}

// Each grade's letter, with the fewest stars that earn it out of 24 and out of 8, and its picture.
table Mark | letter: Str | of_24: Int | of_8: Int | remark_starts: Str | picture: Str {
  a_plus   | "A+"        | 24         | 8         | "Flawless"         | "▄▀▀▄  ▄/█▄▄█ ▀█▀/█  █"
  a        | "A"         | 21         | 7         | "A splendid"       | "▄▀▀▄/█▄▄█/█  █"
  b        | "B"         | 17         | 6         | "Good"             | "█▀▀▄/█▀▀▄/█▄▄▀"
  c        | "C"         | 14         | 5         | "Satisfactory"     | "▄▀▀▀/█/▀▄▄▄"
  d        | "D"         | 10         | 4         | "Scraped"          | "█▀▀▄/█  █/█▄▄▀"
  f        | "F"         | 0          | 0         | "The children"     | "█▀▀▀/█▀▀/█"
}

// Checks the stars and every grade against the record, and returns how many goals were met.
fn expect_marks(screen: Str, weeks: [Week]) -> Int {
  var total = 0
  expect words_at(screen, 0, 6, 60) == "Week 1 2 3 4 5 6 7 8 Grade"
  for at, title in ["Reading", "Sums", "Science"] {
    stars = weeks.map(week => if week.taught[at] >= week.goal[at] { "★" } else { "·" })
    met = stars.count(it => it == "★")
    earned = Mark.all.first_where(mark => met >= mark.of_8) else panic("F needs no stars")
    expect words_at(screen, 0, 7 + at, 60) == "{title} {stars.join(" ")} {earned.letter}"
    total += met
  }

  overall = Mark.all.first_where(mark => total >= mark.of_24) else panic("F needs no stars")
  expect words_at(screen, 0, 16, 60) == "Overall {overall.letter}"
  expect [12, 13, 14].map(row => text_at(screen, 47, row, 13)).join("/") == overall.picture
  expect text_at(screen, 0, 18, 60).starts_with(overall.remark_starts)
  total
}

// No simulated player earns the top grades, so these weeks are made up.
test "every total of stars gets its own grade, large letter and remark" {
  stars = each(0..=24)
  var weeks = List.filled(8, Week { goal: [3, 5, 7], taught: [2, 4, 6] })
  for at in 0..stars { weeks[at % 8].taught[at / 8] += 1 }

  var frame = Frame.new((80, 24))
  star_chart(edit frame, weeks)
  verdict(edit frame, weeks)
  expect expect_marks(frame.text(), weeks) == stars
}

test "the report card is that of the term that was played" {
  seed: u64 = each(0, 1, 2)
  game = balance.play_term(seed, each(Strategy.all))
  var frame = Frame.new((80, 24))
  draw(edit frame, game)
  screen = frame.text()
  stars = expect_marks(screen, game.weeks)
  copies = game.deck.count(sheet => sheet.generation > 0)
  drawbacks = game.deck.sum(sheet => sheet.lines.count(line => line.effect.is_drawback()))
  expect text_at(screen, 22, 0, 58) == "End of term · ★ {stars}"
  expect words_at(screen, 0, 3, 60) == "REPORT CARD Term no. {seed}"
  expect [12, 13, 14].map(row => words_at(screen, 0, row, 47)) == [
    "Goals met {stars} of 24",
    "Copies {copies} of {game.deck.size} cards",
    "Drawbacks {drawbacks}, from 20 at the start",
  ]
  expect read_card(screen, 62, 4) == report.best_worksheet(game.deck)
}

test "the report card shows the goals that were met, and their grades" {
  var state = App.new(5)
  while state.game.phase is not :over {
    if state.game.phase is :copying(_) {
      _ = type_keys(edit state, "ny")
    } else {
      state.press(:enter)
    }
  }

  screen = type_keys(edit state, "")
  stars = expect_marks(screen, state.game.weeks)
  expect stars > 0 and words_at(screen, 0, 12, 47) == "Goals met {stars} of 24"
  expect words_at(screen, 0, 3, 60) == "REPORT CARD Term no. 5"
  expect words_at(screen, 0, 16, 60) == "Overall F"
}

test "the report card lists the notice that was ticked as each week began" {
  var state = App.new(u64(each(0..6))), expected: List<Text> = ["1 none"]
  for at, keys in ["1", "2", "", "12", "11", "21", "2"] {
    while state.game.phase is :teaching(..) { _ = type_keys(edit state, "ny") }
    taken = read_choice(type_keys(edit state, keys)).taken
    expected.push("{at + 2} {taken?.title else "none"}")
    _ = type_keys(edit state, "ny")
  }

  screen = type_keys(edit state, "nynyny")
  expect List.filled_by(8, at => text_at(screen, 60, 13 + at, 20)) == expected
  expect expected.count(row => row.ends_with("none")) == 3
}

// Ends lessons until there's prep for any job, and then presses `key` on the card at `at`.
fn do_job(edit state: App, at: Size, key: Str) {
  while not (state.game.phase is :copying(prep) and prep >= 2) {
    expect state.game.phase is not :over
    _ = type_keys(edit state, "ny")
  }

  _ = type_keys(
    edit state,
    "{right.repeat((at - state.selected).floor_mod(state.game.deck.size))}{key}",
  )
}

// Returns term 7's report card, for a deck of blank sheets and the cards with these titles and
// generations.
fn report_card_with(blanks: Size, kept: [(Text, Size)]) -> Text {
  var state = App.new(7)

  // This breeds Silent Reading and Spelling Bee down to one line, and the latter makes the blanks.
  for at in [3, 4, 5, 0, 1, 2] { do_job(edit state, at, "c") }
  for _ in 0..blanks { do_job(edit state, 3, "c") }
  while state.game.deck.find_where(
    it => it.lines.size > 0 and not kept.has((it.title, it.generation))
  ) is some(at) {
    do_job(edit state, at, "b")
  }

  expect state.game.deck.size == 10
  type_keys(edit state, to_report_card)
}

fn expect_best_is_original(screen: Str, title: Str) {
  best = read_card(screen, 62, 4) else panic("no card is shown")
  expect text_at(screen, 60, 3, 20) == "Best worksheet"
  expect best.title == title and best.generation == 0
}

test "a card that teaches beats a blank sheet, whatever its drawbacks" {
  expect_best_is_original(
    report_card_with(8, [("Times Tables", 0), ("Class Play", 0)]),
    "Times Tables",
  )
}

test "a card that teaches beats one that only hushes" {
  expect_best_is_original(
    report_card_with(8, [("Silent Reading", 3), ("Class Play", 0)]),
    "Class Play",
  )
}

test "if no card teaches, there's no best worksheet" {
  screen = if each(false, true) {
    report_card_with(10, [])
  } else {
    report_card_with(9, [("Silent Reading", 3)])
  }

  expect text_at(screen, 60, 3, 20) == "No best worksheet"
  for row in 4..12 { expect text_at(screen, 60, row, 20) == "" }
}

test "with no jobs done, term 7's best worksheet is Weather Chart" {
  var state = App.new(7)
  expect_best_is_original(type_keys(edit state, to_report_card), "Weather Chart")
}

// The copy teaches 4 with one drawback, and Volcano Model 5 with two.
test "a tie for the best worksheet goes by the deck as it would stand unsorted" {
  var state = App.new(7)
  binned = type_keys(edit state, "{to_copy_room}c{player.left}b")
  expect binned.contains("Weather Chart goes in the bin.")
  _ = type_keys(edit state, "s")
  sorted = state.cards()
  expect sorted[4].title == "Volcano Model"
  expect sorted[8].title == "Spelling Bee" and sorted[8].generation == 1
  expect report.best_worksheet(sorted) == sorted[4]
  expect read_card(type_keys(edit state, to_report_card), 62, 4) == sorted[8]
}
