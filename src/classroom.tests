import ./card { Line }
import ./effect { Effect }

fn forecast_of(effects: [Effect], start: Board) -> List<Text> {
  var frame = Frame.new((80, 24))
  forecast(edit frame, "Test", board.resolve(effects.map(effect => Line { effect, ink: 3 }), start))
  frame.text().lines().map(line => "{line.trim()}").filter(line => not line.is_empty())
}

test "the forecast goes down the card line by line" {
  expect forecast_of([:noise, :next_twice, :teach(:sums, 3), :stop_if_noisy, :draw], Board {}) == [
    "Test takes a period. Then, from the top:",
    "Noise +1     noise 0 → 1, which weakens all later teaching",
    "Next twice   the next line happens twice",
    "Sums +3      twice: Sums 0 → 4, over a noise of 1",
    "Quiet only   too noisy, so the card stops here",
    "Draw 1       never reached",
  ]
}

test "the chalkboard shows each goal, and what the card would do to it" {
  var frame = Frame.new((80, 24))
  now = Board { taught: [4, 2, 3], periods: 2, prep: 6 }
  chalkboard(edit frame, [4, 6, 8], now, Board { taught: [4, 5, 1], noise: 1, prep: 6 })
  expect frame.text().lines()[3..6].map(line => line.words().list().join(" ")) == [
    "Reading ████ 4/4 ★ Periods left 2 -2",
    "Sums ██▒▒▒· 2/6 +3 Noise 0 +1",
    "Science █▒▒····· 3/8 -2 Prep 6",
  ]
}
