import random
import ./card { Card }
import ./effect { Effect }
import ./player {
  number, pick_card, read_chalked_notice, read_desk, right, take_turn, text_at, to_copy_room,
  type_keys, words_at,
}
import ./samples { card_of, lines_of }
import ./term
import ./worksheets

fn forecast_of(effects: [Effect], start: Board) -> List<Text> {
  var frame = Frame.new((80, 24))
  forecast(edit frame, "Test", board.resolve(lines_of(effects), start))
  frame.text().lines().map(line => "{line.trim()}").filter(line => not line.is_empty())
}

test "the forecast goes down the card line by line" {
  expect forecast_of([:noise, :next_twice, :teach(:sums, 3), :stop_if_noisy, :draw], Board {}) == [
    "Test takes a period. Then, from the top:",
    "Noise +1     noise 0 → 1, which weakens all later teaching",
    "Next twice   the next line happens twice",
    "Sums +3      twice: Sums 0 → 4, over a noise of 1",
    "Quiet only   too noisy, so the card stops here",
    "Draw 1       never reached",
  ]
}

// Draws the chalkboard of a week that's under way, for a card that would leave `then`.
fn chalkboard_promising(then: Board) -> Frame {
  var frame = Frame.new((80, 24))
  now = Board { taught: [4, 2, 3], periods: 2, prep: 6 }
  paint.chalkboard(edit frame, chalkboard([4, 6, 8], now, then, changes_card: false), :ansi256)
  frame
}

test "the chalkboard shows each goal, and what the card would do to it" {
  frame = chalkboard_promising(Board { taught: [4, 5, 1], noise: 1, prep: 6 })
  expect frame.text().lines()[3..6].map(line => line.words().list().join(" ")) == [
    "Reading ████ 4/4 ★ Periods left 2 -2",
    "Sums ██▒▒▒· 2/6 +3 Noise 0 +1",
    "Science █▒▒····· 3/8 -2 Prep 6",
  ]
}

test "the chalkboard picks out gains in yellow, and losses in red" {
  frame = chalkboard_promising(Board { taught: [4, 5, 1], noise: 1, prep: 7 })
  runs = frame.runs().flat_map(row => row.map(run => run))
  gains = runs.filter(run => run.style == yellow_chalk).map(run => run.text)
  losses = runs.filter(run => run.style == setback).map(run => run.text)
  expect gains == ["★", "▒▒▒", "+3", "+1"]
  expect losses == ["-2", "+1", "▒▒", "-2"]
}

test "the forecast says what each kind of line does" {
  start = Board { taught: [4, 0, 1], noise: 3, periods: 2, prep: 6 }
  expect forecast_of([:hush(3), :stop_if_noisy, :muddle(:science, 2), :stop, :noise], start)[1..]
    == [
      "Hush 3       noise 3 → 0",
      "Quiet only   it's quiet, so carry on",
      "Science -2   Science 1 → 0",
      "Stop here    the card stops here",
      "Noise +1     never reached",
    ]
  expect forecast_of([:extra_period, :overrun, :extra_prep, :marking, :draw], start)[1..] == [
    "Period +1    periods left 2 → 3",
    "Period -1    periods left 3 → 2",
    "Prep +1      prep for the copy room 6 → 7",
    "Prep -1      prep for the copy room 7 → 6",
    "Draw 1       draw a card, if the pile has any left",
  ]
  expect forecast_of([], start)[1..] == ["The class stares at a blank sheet."]
}

// A third copy of Times Tables can be just this.
test "Next twice promises nothing once the lines below it have faded" {
  expect forecast_of([:teach(:sums, 2), :next_twice], Board {})[2]
    == "Next twice   there's no line below it, so nothing happens"
}

test "the forecast says which teaching lines a notice changes" {
  effects: List<Effect> = [
    :next_twice,
    :teach(:reading, 4),
    :teach(:sums, 3),
    :teach(:science, 3),
    :muddle(:reading, 1),
  ]
  expect forecast_of(effects, Board { noise: 1, notice: :book_week })[2..] == [
    "Reading +4   twice: Reading 0 → 10, Book Week +2, over a noise of 1",
    "Sums +3      Sums 0 → 1, Book Week -1, over a noise of 1",
    "Science +3   Science 0 → 2, over a noise of 1",
    "Reading -1   Reading 10 → 9",
  ]
  expect forecast_of(effects, Board { notice: :school_trip })[3..5]
    == ["Sums +3      Sums 0 → 3", "Science +3   Science 0 → 5, School Trip +2"]
}

test "the longest line of a forecast fits on the page" {
  start = Board { taught: [0, 0, 100], noise: 10, notice: :school_trip }
  expect forecast_of([:next_twice, :teach(:science, 9)], start)[2]
    == "Science +9   twice: Science 100 → 102, School Trip +2, over a noise of 10"
}

test "in Mock Exams, the forecast for Times Tables doesn't promise that anything happens twice" {
  times_tables = worksheets.originals[1].lines.map(line => line.effect)
  expect forecast_of(times_tables, Board { notice: :mock_exams })[1..] == [
    "Sums +2      Sums 0 → 2",
    "Next twice   Mock Exams skip the next line, so nothing happens",
    "Noise +1     never reached, as Mock Exams allow just two lines",
    "Sums +2      never reached, as Mock Exams allow just two lines",
    "Reading -1   never reached, as Mock Exams allow just two lines",
  ]
}

test "the forecast says that Parents' Evening stops the noise" {
  expect forecast_of([:noise, :teach(:reading, 2)], Board { notice: :parents_evening })[1..]
    == ["Noise +1     does nothing, thanks to Parents' Evening", "Reading +2   Reading 0 → 2"]
}

// The top row of the chalkboard, with one card in the hand.
fn chalked_for(sheet: Card, notice: Notice?) -> Text {
  var rng = random.new(1), frame = Frame.new((80, 24))
  draw(
    edit frame,
    App.new(1),
    :monday,
    Lesson.new([sheet], Board { notice }, :monday, edit rng),
    :ansi256,
  )
  text_at(frame.text(), 20, 2, 60)
}

test "the chalkboard names the notice, and says if it changes the selected card" {
  (spelling_bee, long_division) = (worksheets.originals[0], worksheets.originals[6])
  expect chalked_for(spelling_bee, none) == ""
  expect chalked_for(spelling_bee, :parents_evening)
    == "Notice: Parents' Evening, which changes this card"
  expect chalked_for(long_division, :parents_evening) == "Notice: Parents' Evening"
  expect chalked_for(long_division, :book_week) == "Notice: Book Week, which changes this card"
}

// Any of the lines can fade, so this takes every choice of them from each original.
test "what the forecast says about the lines below is what becomes of them" {
  original = worksheets.originals[each(0..10)]
  notice = Notice.all.get(each(0..=8))  // The last choice is no notice.
  for survivors in 1..1 << original.lines.size {
    var effects = List<Effect>()
    for at, line in original.lines {
      if (survivors >> at) & 1 == 1 { effects.push(line.effect) }
    }

    for noise in 0..=1 {
      rows = forecast_of(effects, Board { noise, notice })[1..]
      for at, row in rows {
        below = rows.get(at + 1)
        expect row.contains("happens twice") == (below is some(next) and next.contains("twice: "))
        if below is some(next) {
          is_stopped = row.contains("stops here") or row.contains("never reached")
          is_cut_off = notice is some(:mock_exams) and at >= 1
          expect next.contains("never reached") == (is_stopped or is_cut_off)
          expect next.contains("just two lines") == is_cut_off
        }
      }
    }
  }
}

// The chalkboard's six numbers, in the forecast's words for them.
const tallies: [Str; 6] = [
  "Reading",
  "Sums",
  "Science",
  "periods left",
  "noise",
  "prep for the copy room",
]

fn read_numbers(screen: Str) -> List<Int> {
  [3, 4, 5].map(row => number(text_at(screen, 35, row, 7).cut('/').0))
    + [3, 4, 5].map(row => number(text_at(screen, 69, row, 4)))
}

// The six numbers, each with the change that's chalked beside it.
fn promised_by_chalkboard(screen: Str) -> List<Int> {
  changes = [3, 4, 5].map(row => text_at(screen, 44, row, 6))
    + [3, 4, 5].map(row => text_at(screen, 73, row, 6))
  var numbers = read_numbers(screen)
  for at, by in changes {
    if not by.is_empty() { numbers[at] += number(by) }
  }

  numbers
}

fn forecast_lines(screen: Str) -> List<Text> {
  [17, 18, 19, 20, 21].map(row => text_at(screen, 4, row, 76)).filter(line => not line.is_empty())
}

// The six numbers after the card's period, and then each "was → now" of the forecast in turn.
fn promised_by_forecast(screen: Str) -> List<Int> {
  var numbers = read_numbers(screen)
  numbers[3] -= 1
  for line in forecast_lines(screen) {
    (start, some(end)) = line.cut_text(" → ") else continue
    (name, some(was)) = start.cut_last(' ') else panic("{line} has no number")
    at = tallies.find_where(tally => name.ends_with(tally)) else panic("{name} isn't on the board")
    expect number(was) == numbers[at]
    numbers[at] = number(end.cut(',').0)
  }

  numbers
}

fn promised_draws(screen: Str) -> Int {
  screen.count("draw a card") + screen.count("twice: draw a card")
}

// Plays at random until `weeks` are over, and checks each play against the screen before it.
fn expect_promises_kept(edit state: App, edit rng: random.Rng, weeks: Size) {
  var pile = state.game.deck.size - state.cards().size
  while state.game.weeks.size < weeks {
    if state.game.phase is not :teaching(_, current) or current.is_over() {
      take_turn(edit state, edit rng)
      pile = state.game.deck.size - state.cards().size
      continue
    }

    before = pick_card(edit state, edit rng)
    hand = copy state.cards()
    chosen = copy hand[state.selected]
    expect read_desk(before, 8).shows(hand, state.selected)
    expect text_at(before, 0, 16, 80).starts_with("{chosen.title} takes a period")
    if not chosen.lines.is_empty() {
      expect forecast_lines(before).map(line => text_at(line, 0, 0, 13))
        == chosen.lines.map(line => line.effect.label())
    }

    kept = hand[..state.selected] + hand[state.selected + 1..]
    after = type_keys(edit state, "\r")
    expect read_numbers(after) == promised_by_chalkboard(before)
    expect read_numbers(after) == promised_by_forecast(before)

    drawn = min(promised_draws(before), pile)
    pile -= drawn
    expect state.cards().size == kept.size + drawn and state.cards()[..kept.size] == kept
  }
}

test "Enter does just what the chalkboard and the forecast promised for the selected card" {
  var rng = random.new(each(0..8)), state = App.new(rng.next())
  expect_promises_kept(edit state, edit rng, weeks: 8)
}

test "those promises are kept under every notice" {
  wanted = each(Notice.all)
  var rng = random.new(each(0..3)), state = App.new(term.offering(wanted).seed)
  _ = type_keys(edit state, to_copy_room)
  _ = type_keys(edit state, if state.game.offer()[0] == wanted { "1ny" } else { "2ny" })
  expect state.game.notice == wanted
  expect_promises_kept(edit state, edit rng, weeks: 2)
}

test "the classroom shows the week's goals, the board and the hand that the rules hold" {
  var rng = random.new(each(0..4)), state = App.new(rng.next())
  while state.game.phase is not :over {
    screen = type_keys(edit state, "")
    game = state.game
    if game.phase is :teaching(day, current) {
      now = current.board
      weekday = ["Monday", "Wednesday", "Friday"][Int(day)]
      expect text_at(screen, 22, 0, 58)
        == "Week {game.weeks.size + 1} of 8 · {weekday} · ★ {game.stars()}"
      expect read_numbers(screen)[3..] == [now.periods, now.noise, now.prep]
      expect read_desk(screen, 8).shows(current.hand, state.selected)
      expect read_chalked_notice(screen) == game.notice
      for at, goal in game.goal() {
        star = if now.taught[at] >= goal { " ★" } else { "" }
        expect text_at(screen, 0, 3 + at, 10) == tallies[at]
        expect words_at(screen, 35, 3 + at, 9) == "{now.taught[at]}/{goal}{star}"
      }

      if current.is_over() {
        expect promised_by_chalkboard(screen) == read_numbers(screen)
        expect forecast_lines(screen).size == 1
      }
    }

    take_turn(edit state, edit rng)
  }
}

test "a lesson that's over says why, and where Enter leads" {
  sheet = card_of("Test", [:extra_period])
  var rng = random.new(1), frame = Frame.new((80, 24))
  var emptied = Lesson.new([sheet], Board {}, :monday, edit rng)
  emptied.play(0)
  draw(edit frame, App.new(1), :monday, emptied, :ansi256)
  expect frame.text().contains("Your hand is empty.")
    and frame.text().contains("Enter on to Wednesday")
  expect [
    next_stage(:wednesday, 8, none),
    next_stage(:friday, 7, none),
    next_stage(:friday, 8, none),
  ] == ["on to Friday", "to the copy room", "open your report card"]
  expect next_stage(:monday, 2, :school_trip) == "on to Friday"
}

test "Space plays a card, and after the bell n moves on without asking" {
  var state = App.new(7)
  expect type_keys(edit state, "").contains("Volcano Model takes a period")
  expect type_keys(edit state, " ").contains("Class Play takes a period")
  bell = type_keys(edit state, " ")
  expect bell.contains("The bell rings!") and read_numbers(bell) == [1, 0, 5, 0, 3, 8]
  next = type_keys(edit state, "n")
  expect next.contains("Week 1 of 8 · Wednesday") and read_numbers(next) == [1, 0, 5, 3, 2, 8]
}

test "a blank sheet can be played, and only takes its period" {
  var state = App.new(7)
  to_friday = "{to_copy_room}{"c{right}".repeat(4)}n{"ny".repeat(2)}"
  before = type_keys(edit state, "{to_friday}{right}")
  expect read_desk(before, 8).cards[1] == Card { title: "Spelling Bee", lines: [], generation: 4 }
  expect before.contains("Week 2 of 8 · Friday")
  expect forecast_lines(before) == ["The class stares at a blank sheet."]

  after = type_keys(edit state, "\r")
  desk = read_desk(after, 8)
  expect read_numbers(after) == [0, 0, 0, 2, 0, 8]
  expect desk.cards.size == 4 and desk.selected == 1 and desk.cards[1].title == "Times Tables"
}
