import ./card { Line }
import ./effect { Effect }
import ./worksheets

fn lesson_with(copies: Size, effects: [Effect]) -> Lesson {
  sheet = Card { title: "Test", lines: effects.map(effect => Line { effect, ink: 3 }) }
  var rng = random.new(1)
  Lesson.new(List.filled(copies, sheet), Board {}, edit rng)
}

fn plays_until_over(take lesson: Lesson) -> Int {
  var plays = 0
  while not lesson.is_over() {
    lesson.play(0)
    plays += 1
  }

  plays
}

test "a hand is five different cards from the deck" (seed: u64) {
  var rng = random.new(seed)
  lesson = Lesson.new(worksheets.originals, Board {}, edit rng)
  expect Set.of(lesson.hand.map(sheet => sheet.title)).size == 5
}

test "a lesson has three periods, and then the bell rings" {
  var lesson = lesson_with(10, [:teach(:sums, 2)])
  expect lesson.play(5) fails :no_such_card
  for _ in 0..3 { lesson.play(0) }
  expect lesson.board.taught == [0, 6, 0] and lesson.hand.size == 2
  expect lesson.play(0) fails :no_periods
}

test "an overrun takes the next period, if there is one" {
  expect plays_until_over(lesson_with(10, [:overrun])) == 2
}

test "cards that pay for themselves are still played only once each" {
  expect plays_until_over(lesson_with(10, [:extra_period])) == 5
  expect plays_until_over(lesson_with(10, [:extra_period, :next_twice, :draw])) == 10
}
