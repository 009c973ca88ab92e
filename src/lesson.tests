import ./effect { Effect }
import ./samples { card_of }
import ./worksheets

fn lesson_with(copies: Size, effects: [Effect]) -> Lesson {
  sheet = card_of("Test", effects)
  var rng = random.new(1)
  Lesson.new(List.filled(copies, sheet), Board {}, :monday, edit rng)
}

fn plays_until_over(take lesson: Lesson) -> Int {
  var plays = 0
  while not lesson.is_over() {
    lesson.play(0)
    plays += 1
  }

  plays
}

test "a hand is five different cards from the deck" (seed: u64) {
  var rng = random.new(seed)
  lesson = Lesson.new(worksheets.originals, Board {}, :monday, edit rng)
  expect Set.of(lesson.hand.map(sheet => sheet.title)).size == 5
}

test "a lesson has three periods, and then the bell rings" {
  var lesson = lesson_with(10, [:teach(:sums, 2)])
  expect lesson.play(5) fails :no_such_card
  for _ in 0..3 { lesson.play(0) }
  expect lesson.board.taught == [0, 6, 0] and lesson.hand.size == 2
  expect lesson.play(0) fails :no_periods
}

test "an overrun takes the next period, if there is one" {
  expect plays_until_over(lesson_with(10, [:overrun])) == 2
}

test "cards that pay for themselves are still played only once each" {
  expect plays_until_over(lesson_with(10, [:extra_period])) == 5
  expect plays_until_over(lesson_with(10, [:extra_period, :next_twice, :draw])) == 10
}

// Deals a deck whose cards have the same lines, and are told apart by their titles.
fn numbered_lesson(seed: u64, cards: Size, effects: [Effect]) -> Lesson {
  deck = List.filled_by(cards, at => card_of("{at}", effects))
  var rng = random.new(seed)
  Lesson.new(deck, Board {}, :monday, edit rng)
}

fn hand_after_a_play(cards: Size, effects: [Effect]) -> Size {
  var lesson = numbered_lesson(1, cards, effects)
  lesson.play(0)
  lesson.hand.size
}

test "a play draws a card for each Draw 1 that happens, while the pile lasts" {
  expect hand_after_a_play(10, []) == 4
  expect hand_after_a_play(10, [:draw]) == 5
  expect hand_after_a_play(10, [:next_twice, :draw]) == 6
  expect hand_after_a_play(10, [:draw, :next_twice, :draw]) == 7
  expect hand_after_a_play(10, [:draw, :stop, :draw]) == 5
  expect hand_after_a_play(6, [:next_twice, :draw]) == 5
  expect hand_after_a_play(5, [:draw]) == 4
}

test "a lesson that runs through the deck plays each card once" (seed: u64) {
  var lesson = numbered_lesson(seed, 10, [:extra_period, :next_twice, :draw])
  var rng = random.new(seed), played = List<Text>()
  while not lesson.is_over() {
    at = rng.below(lesson.hand.size)
    played.push(lesson.hand[at].title)
    lesson.play(at)
  }

  expect played.sorted().join("") == "0123456789"
}

test "the whole deck is shuffled, so any card can be dealt to any place" {
  var dealt = Set<(Size, Text)>()
  for seed in 0..200 {
    for at, sheet in numbered_lesson(u64(seed), 12, []).hand { _ = dealt.add((at, sheet.title)) }
  }

  expect dealt.size == 5 * 12
}
