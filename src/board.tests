import ./card { Card }

fn after(effects: [Effect], start: Board = Board {}) -> Board {
  start.after_card(effects.map(effect => Line { effect, ink: 3 }))
}

test "noise weakens only the teaching that comes below it" {
  expect after([:teach(:sums, 3), :noise]) == Board { taught: [0, 3, 0], noise: 1 }
  expect after([:noise, :teach(:sums, 3)]) == Board { taught: [0, 2, 0], noise: 1 }
  expect after([:hush(2), :teach(:reading, 3)], Board { noise: 3 }).taught == [2, 0, 0]
}

test "nothing goes below 0, and a din doesn't unteach" {
  expect after([:muddle(:science, 2), :hush(1), :overrun, :marking]) == Board {}
  expect after([:teach(:sums, 1)], Board { taught: [0, 4, 0], noise: 5 }).taught == [0, 4, 0]
}

test "a stop skips every line below it, and Quiet only does so in a noisy class" {
  expect after([:draw, :stop, :draw, :noise]) == Board { draws: 1 }
  expect after([:stop_if_noisy, :extra_prep]) == Board { prep: 1 }
  expect after([:noise, :stop_if_noisy, :extra_prep]) == Board { noise: 1 }
}

test "Next twice doubles the next line that survives" {
  parent = Card {
    title: "Test",
    lines: [
      Line { effect: :next_twice, ink: 3 },
      Line { effect: :noise, ink: 1 },
      Line { effect: :teach(:reading, 4), ink: 3 },
    ],
  }

  made = parent.duplicate() else panic("the card was blank")
  expect Board {}.after_card(parent.lines) == Board { taught: [2, 0, 0], noise: 2 }
  expect Board {}.after_card(made.lines) == Board { taught: [8, 0, 0] }
}

// A plain reading of the rules, which shares no code with `resolve`.
fn model(effects: [Effect], start: [Int]) -> List<Int> {
  noise = 3
  var numbers = copy start
  for at, effect in effects {
    if effect is :stop or (effect is :stop_if_noisy and numbers[noise] > 0) { break }
    for _ in 0..if at > 0 and effects[at - 1] is :next_twice { 2 } else { 1 } {
      (which, change) = match effect {
        :teach(subject, amount) => (Int(subject), max(amount - numbers[noise], 0))
        :muddle(subject, amount) => (Int(subject), -amount)
        :hush(amount) => (noise, -amount)
        :noise => (noise, 1)
        :extra_period => (4, 1)
        :overrun => (4, -1)
        :extra_prep => (5, 1)
        :marking => (5, -1)
        :draw => (6, 1)
        :next_twice | :stop | :stop_if_noisy => (0, 0)
      }

      numbers[which] = max(numbers[which] + change, 0)
    }
  }

  numbers
}

type Few = Int where 0 <= it <= 4

test "any card resolves as the plain model says" (lines: List<Line>, n: [Few; 7]) {
  start = Board { taught: [n[0], n[1], n[2]], noise: n[3], periods: n[4], prep: n[5], draws: n[6] }
  end = start.after_card(lines)
  expect [end.taught[0], end.taught[1], end.taught[2], end.noise, end.periods, end.prep, end.draws]
    == model(lines.map(line => line.effect), n.map(number => Int(number)))
}
