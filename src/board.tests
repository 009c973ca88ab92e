import ./card { Card }
import ./samples { lines_of }
import ./worksheets

fn after(effects: [Effect], start: Board = Board {}) -> Board {
  start.after_card(lines_of(effects))
}

test "noise weakens only the teaching that comes below it" {
  expect after([:teach(:sums, 3), :noise]) == Board { taught: [0, 3, 0], noise: 1 }
  expect after([:noise, :teach(:sums, 3)]) == Board { taught: [0, 2, 0], noise: 1 }
  expect after([:hush(2), :teach(:reading, 3)], Board { noise: 3 }).taught == [2, 0, 0]
}

test "nothing goes below 0, and a din doesn't unteach" {
  expect after([:muddle(:science, 2), :hush(1), :overrun, :marking]) == Board {}
  expect after([:teach(:sums, 1)], Board { taught: [0, 4, 0], noise: 5 }).taught == [0, 4, 0]
}

test "a stop skips every line below it, and Quiet only does so in a noisy class" {
  expect after([:draw, :stop, :draw, :noise]) == Board { draws: 1 }
  expect after([:stop_if_noisy, :extra_prep]) == Board { prep: 1 }
  expect after([:noise, :stop_if_noisy, :extra_prep]) == Board { noise: 1 }
}

test "Next twice doubles the next line that survives" {
  parent = Card {
    title: "Test",
    lines: [
      Line { effect: :next_twice, ink: 3 },
      Line { effect: :noise, ink: 1 },
      Line { effect: :teach(:reading, 4), ink: 3 },
    ],
  }

  made = parent.duplicate() else panic("the card was blank")
  expect Board {}.after_card(parent.lines) == Board { taught: [2, 0, 0], noise: 2 }
  expect Board {}.after_card(made.lines) == Board { taught: [8, 0, 0] }
}

fn original(title: Str) -> List<Effect> {
  sheet = worksheets.originals.first_where(it => it.title == title) else panic("there's no {title}")
  sheet.lines.map(line => line.effect)
}

// Spends a period and plays the card.
fn played(effects: [Effect], start: Board) -> Board {
  after(effects, Board { ..start, periods: start.periods - 1 })
}

fn fresh_monday(notice: Notice) -> Board { Board { periods: 3, prep: 8, notice } }

test "in Book Week, Reading lines teach 2 more each time, and Sums lines 1 less" {
  start = fresh_monday(:book_week)
  first = played(original("Class Play"), start)
  expect first == Board { ..start, taught: [4, 0, 0], noise: 2, periods: 1 }
  expect played(original("Pop Quiz"), first) == Board { ..first, noise: 3, prep: 7 }
  expect after([:next_twice, :teach(:reading, 4)], Board { ..start, noise: 1 }).taught == [10, 0, 0]
  expect after([:teach(:sums, 3), :teach(:science, 3)], start).taught == [0, 2, 3]
}

test "more and less don't touch a loss, count before the noise, and never unteach" {
  start = Board { taught: [5, 5, 5], noise: 2, notice: :book_week }
  expect after([:muddle(:reading, 1), :muddle(:sums, 1)], start).taught == [4, 4, 5]
  expect after([:teach(:reading, 1), :teach(:sums, 1)], start).taught == [6, 5, 5]
}

test "on a School Trip, Science lines teach 2 more" {
  start = Board { taught: [5, 0, 0], noise: 1, periods: 5, notice: :school_trip }
  expect played(original("Weather Chart"), start)
    == Board { ..start, taught: [3, 1, 4], noise: 0, periods: 4 }
}

test "in Mock Exams, only the top two lines that a card still has happen" {
  start = fresh_monday(:mock_exams)
  expect played(original("Times Tables"), start) == Board { ..start, taught: [0, 2, 0], periods: 2 }
  volcano = original("Volcano Model")
  expect played(volcano, start) == Board { ..start, taught: [0, 0, 4], noise: 1, periods: 2 }
  expect played(volcano[1..], start) == Board { ..start, taught: [0, 0, 5], periods: 1 }
  expect after([:next_twice, :draw, :draw], start).draws == 2
}

test "in the week of Parents' Evening, Noise +1 does nothing" {
  start = fresh_monday(:parents_evening)
  expect played(original("Spelling Bee"), start)
    == Board { ..start, taught: [5, 0, 0], periods: 2, prep: 7 }
}

// A plain reading of the rules, which shares no code with `resolve`.
fn model(effects: [Effect], start: [Int], notice: Notice?) -> List<Int> {
  noise = 3
  var numbers = copy start
  more = match notice {
    some(:school_trip) => [0, 0, 2]
    some(:book_week) => [2, -1, 0]
    else => [0, 0, 0]
  }

  for at, effect in if notice is some(:mock_exams) { effects.first_items(2) } else { effects } {
    if effect is :stop or (effect is :stop_if_noisy and numbers[noise] > 0) { break }
    for _ in 0..if at > 0 and effects[at - 1] is :next_twice { 2 } else { 1 } {
      (which, change) = match effect {
        :teach(subject, amount) =>
          (Int(subject), max(amount + more[Int(subject)] - numbers[noise], 0))
        :muddle(subject, amount) => (Int(subject), -amount)
        :hush(amount) => (noise, -amount)
        :noise => (noise, if notice is some(:parents_evening) { 0 } else { 1 })
        :extra_period => (4, 1)
        :overrun => (4, -1)
        :extra_prep => (5, 1)
        :marking => (5, -1)
        :draw => (6, 1)
        :next_twice | :stop | :stop_if_noisy => (0, 0)
      }

      numbers[which] = max(numbers[which] + change, 0)
    }
  }

  numbers
}

type Few = Int where 0 <= it <= 4

test "any card resolves as the plain model says, under any notice" (
  lines: List<Line>,
  n: [Few; 7],
) {
  start = Board { taught: [n[0], n[1], n[2]], noise: n[3], periods: n[4], prep: n[5], draws: n[6] }
  notice = Notice.all.get(each(0..=8))  // The last choice is no notice.
  end = Board { ..start, notice }.after_card(lines)
  expect [end.taught[0], end.taught[1], end.taught[2], end.noise, end.periods, end.prep, end.draws]
    == model(lines.map(line => line.effect), n.map(number => Int(number)), notice)
}
