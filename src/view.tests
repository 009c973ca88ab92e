import random
import ./contrast { Monitor, left_to_theme }
import ./player {
  down, left, render, right, screen_after, take_turn, text_at, to_copy_room, type_keys, up,
}

test "the handle turns after a copy, and then comes to rest" {
  var state = App.new(1), session = ui.Session.new((80, 24)), frames = List<Text>()
  session.send_keys("{to_copy_room}c")
  for _ in 0..=8 {
    frames.push(render(edit session, edit state).text())
    session.advance(quarter_turn)
  }

  expect Set.of(frames).size == 4 and frames[8] == frames[0]
  expect session.next_timeout() is none
}

test "a window of any size can be drawn, and one that's too small says so" (columns: u8, rows: u8) {
  var state = App.new(1)
  screen = type_keys(edit state, "", (Int(columns), Int(rows)))
  expect screen.contains("FADING PURPLE COPIES") == (columns >= 80 and rows >= 24)
  if 22 <= columns < 80 and rows >= 2 { expect screen.contains("at least 80 by 24") }
  if 22 <= columns < 80 and rows >= 3 { expect screen.contains("Ctrl-C quits.") }
}

test "Enter plays no card while the window is too small to show the hand" {
  var state = App.new(1)
  expect type_keys(edit state, "\r", (79, 24)).contains("Please make the window")
  expect type_keys(edit state, "") == screen_after("")
}

// What the random tests type. No run of these quits, since a y only ever comes after an n.
const card_keys: List<Text> = [left, right, down, up, "\r", "r", "c", "c{right}", "b", "u"]
const keys_that_stay: List<Text> = card_keys + ["?", "q", "ny", "1", "2", "s"]

// Compares all that the screens are drawn from, which is much quicker than drawing them. The goals
// and offers follow from the seed.
fn expect_same_game(one: App, other: App) {
  expect one.game.seed == other.game.seed and one.game.weeks == other.game.weeks
  expect one.game.phase == other.game.phase and one.game.notice == other.game.notice
  expect one.game.deck == other.game.deck and one.order == other.order
  expect one.selected == other.selected and one.line == other.line
  expect one.prompt == other.prompt and one.reply == other.reply
  expect one.crank == other.crank and one.has_quit == other.has_quit
}

test "a key acts just when its screen can be seen, however the window is resized" {
  seed = u64(each(0..12))
  var rng = random.new(seed), session = ui.Session.new((80, 24))
  var state = App.new(seed), never_resized = App.new(seed)
  keys = keys_that_stay + [" ", "n", "y", "a"]
  for _ in 0..150 {
    session.resize([(80, 24), (81, 25), (79, 24), (80, 23), (200, 5), (0, 0)][rng.below(6)])
    is_in_sight = render(edit session, edit state).text().contains("FADING PURPLE COPIES")
    typed = rng.choice(keys) else panic("there are no keys")
    session.send_keys(typed)
    _ = render(edit session, edit state)
    if is_in_sight { _ = type_keys(edit never_resized, typed) }
    expect_same_game(state, never_resized)
    if state.has_quit { break }
  }
}

test "a larger window has the same page in its middle" {
  var state = App.new(1)
  page = type_keys(edit state, each("", "?", to_copy_room))
  large = type_keys(edit state, "", (100, 30))
  for row in 0..24 {
    expect text_at(large, 10, 3 + row, 80) == text_at(page, 0, row, 80)
  }
}

// Each seed leans on different keys, so some terms end with a big deck, and some with blank cards.
test "a whole term of random keys can be drawn, and reaches the report card" {
  var rng = random.new(each(0..12)), state = App.new(rng.next())
  favorite = rng.choice(card_keys) else panic("there are no keys")
  keys = keys_that_stay + List.filled(12, favorite)
  while state.game.phase is not :over {
    screen = type_keys(edit state, rng.choice(keys) else panic("there are no keys"))
    expect screen.contains("FADING PURPLE COPIES") and not state.has_quit
  }

  expect type_keys(edit state, "").contains("REPORT CARD")
}

fn expect_readable(state: App) {
  var frame = Frame.new((80, 24))
  draw(edit frame, state, :ansi256)
  expect Monitor.xterm.washed_out(frame) == []
  expect left_to_theme(frame) == []
}

test "every word and number stands out from its background, over a whole term" {
  var rng = random.new(each(0..2)), state = App.new(rng.next())
  for keys in ["?", "x", "i", "x", "q", "x"] {
    _ = type_keys(edit state, keys)
    expect_readable(state)
  }

  while state.game.phase is not :over {
    take_turn(edit state, edit rng)
    expect_readable(state)
  }
}
