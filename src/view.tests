import random
import ./contrast { Monitor }
import ./player { down, left, read_card, right, take_turn, text_at, to_copy_room, type_keys, up }

fn screen_after(keys: Str) -> Text {
  var state = App.new(1)
  type_keys(edit state, keys)
}

fn hand(state: App) -> List<Text> { state.cards().map(sheet => sheet.title) }

test "Enter plays the selected card, and Left wraps around to the last" {
  var state = App.new(1)
  dealt = hand(state)
  expect type_keys(edit state, left).contains("{dealt[4]} takes a period")
  _ = type_keys(edit state, "\r")
  expect hand(state)[..4] == dealt[..4] and not hand(state).has(dealt[4])
}

test "the bell ends a lesson, and Enter then starts the next" {
  var state = App.new(1), screen = screen_after("")
  expect screen.contains("Week 1 of 8 · Monday")
  while not screen.contains("The bell rings!") { screen = type_keys(edit state, "\r") }
  expect screen.contains("Monday") and screen.contains("Periods left 0")
  expect type_keys(edit state, "\r").contains("Wednesday")
}

test "the selected card is shown beside its copy" {
  expect screen_after("{to_copy_room}").count("Spelling Bee") == 2
  expect screen_after("{to_copy_room}{right}").count("Times Tables") == 2
}

// Returns the text of the card whose top left corner is here, without its sides.
fn card_at(screen: Str, column: Size, row: Size) -> List<Text> {
  screen.lines()[row..row + 7].map(line => {
    var text = ""
    for char in line.char_list()[column + 1..column + 15] { text.push_char(char) }
    text
  })
}

type Prep = Int where 0 <= it <= 4

test "the copy that lands on the desk looks just like its preview" (
  seed: u64,
  line: Prep,
  retraces: Prep,
) {
  var state = App.new(seed)
  before = type_keys(
    edit state,
    "{to_copy_room}{right.repeat(each(0..10))}{down.repeat(line)}{"r".repeat(retraces)}",
  )
  after = type_keys(edit state, "c")
  position = after.lines()[5].char_list().find('╔') else panic("no card is selected")
  expect card_at(after, position + 16, 5) == card_at(before, 24, 14)
}

test "retracing changes the preview, and the notes say what will go" {
  var state = App.new(1)  // Its Spelling Bee has inks 3, 3, 4 and 1.
  expect type_keys(edit state, "{to_copy_room}").contains("The copy loses Prep -1")
  screen = type_keys(edit state, "{down.repeat(3)}rr")
  expect screen.contains("The copy loses Prep -1") and screen.contains("the lowest of the faintest")
  expect type_keys(edit state, "r").contains("The copy loses Noise +1")
  expect type_keys(edit state, "{down.repeat(2)}r").contains("The copy loses Reading +3")
  expect type_keys(edit state, "").contains("Prep left 4")
}

test "a job that's refused says why" {
  expect screen_after("{to_copy_room}b").contains("You need ten cards")
  expect screen_after("{to_copy_room}ccccc").contains("You haven't enough prep")
}

test "binning the last card selects the one before it" {
  var state = App.new(1)
  expect type_keys(edit state, "{to_copy_room}c{left}b").contains("Weather Chart goes in the bin.")
  expect state.selected == 9
}

test "the report card shows the goals that were met, and their grades" {
  var state = App.new(5)
  for _ in 0..8 {
    for _ in 0..3 {
      while state.game.phase is :teaching(_, current) and not current.is_over() {
        state.press(:enter)
      }

      state.press(:enter)
    }

    if state.game.phase is :copying(_) { _ = type_keys(edit state, "ny") }
  }

  screen = type_keys(edit state, "")
  rows = List.filled_by(24, row => player.words_at(screen, 0, row, 60))
  for at, title in ["Reading", "Sums", "Science"] {
    marks = state.game.weeks.map(week => if week.taught[at] >= week.goal[at] { "★" } else { "·" })
    expect rows[7 + at].starts_with("{title} {marks.join(" ")} ")
  }

  stars = rows[7..10].sum(row => row.count("★"))
  expect stars > 0 and rows[12].starts_with("Goals met {stars} of 24")
  expect rows[3].starts_with("REPORT CARD Term no. 5") and rows[16] == "Overall F"
}

test "undo takes back each job in turn, with its prep" {
  var state = App.new(1)
  start = type_keys(edit state, "{to_copy_room}{down}")
  _ = type_keys(edit state, "rcb{right}cuuuu")
  expect type_keys(edit state, "x") == start
  expect type_keys(edit state, "u").contains("nothing to undo")
}

test "undo can't reach back to an earlier week" {
  expect screen_after("{to_copy_room}cnyu").contains("Week 2 of 8")
  screen = screen_after("{to_copy_room}cny{to_copy_room}u")
  expect screen.contains("nothing to undo") and screen.contains("11 cards")
}

test "the handle turns after a copy, and then comes to rest" {
  var state = App.new(1), session = ui.Session.new((80, 24)), frames = List<Text>()
  session.send_keys("{to_copy_room}c")
  for _ in 0..=8 {
    frames.push(
      session.render((edit provider) => with ui.View = edit provider { show(edit state) }).text()
    )
    session.advance(quarter_turn)
  }

  expect Set.of(frames).size == 4 and frames[8] == frames[0]
  expect session.next_timeout() is none
}

test "? shows the rules, and the key that closes them does nothing else" {
  expect screen_after("?").contains("In a tie, the lowest goes.")
  expect screen_after("?\r") == screen_after("")
}

test "the rules give the real numbers, and show a tie going to the lowest line" {
  screen = screen_after("?")
  for fact in [
    "8 weeks", "5 cards", "3 periods", "8 prep", "Retrace (1)", "Copy (2)", "Bin (1)",
    "10 are left",
  ] {
    expect screen.contains(fact)
  }

  parent = read_card(screen, 2, 16) else panic("there's no example")
  expect parent.lines.map(line => line.ink) == [2, 2, 4]
  expect read_card(screen, 24, 16)?.lines == [parent.lines[0], parent.lines[2]]
}

test "the rules explain notices, and give their keys" {
  screen = screen_after("?")
  expect screen.contains("notices change the rules for next week alone. 1 or 2 takes or drops")
  expect screen.contains("for free. In the game, i shows what each one does.")
}

test "the rules say when noise drops, and don't promise a copy room after the last week" {
  screen = screen_after("?")
  expect screen.contains("drops 1 between lessons, and each week starts quiet")
  expect not screen.contains("After each week")
}

test "what the rules say about the calendar is what happens in a term that's played" {
  var state = App.new(each(0, 1, 2)), drops = Set<Int>(), mondays = Set<Int>(), visits = 0
  while state.game.phase is not :over {
    was = copy state.game.phase
    if was is :copying(_) { _ = type_keys(edit state, "ny") } else { state.press(:enter) }
    match (was, state.game.phase) {
      (:teaching(day, ended), :teaching(next, begun)) if next != day and ended.board.noise > 0 =>
        _ = drops.add(ended.board.noise - begun.board.noise)
      (:copying(_), :teaching(_, begun)) => _ = mondays.add(begun.board.noise)
      (_, :copying(_)) => visits += 1
      else => {}
    }
  }

  rules = screen_after("?")
  weeks = state.game.weeks.size
  expect rules.contains("The term has {weeks} weeks.")
  expect drops.size == 1 and rules.contains("drops {drops.keys()[0]} between lessons")
  expect rules.contains("each week starts quiet") == (mondays.keys() == [0])
  expect rules.contains("Between weeks you have") == (visits == weeks - 1)
}

test "nothing is thrown away without a y" {
  expect screen_after("n").contains("End the lesson early?")
  expect screen_after("nn") == screen_after("")
  expect screen_after("{to_copy_room}cn").contains("lose the 6 prep that's left?")
  expect screen_after("{to_copy_room}ccccn").contains("Week 2 of 8")

  var state = App.new(1)
  expect type_keys(edit state, "qqq").contains("Walk out?") and not state.has_quit
  _ = type_keys(edit state, "y")
  expect state.has_quit
}

test "the report card stays up until the player starts another term or quits" {
  var state = App.new(1)
  while state.game.phase is not :over { _ = type_keys(edit state, "ny") }
  expect type_keys(edit state, "\r ny").contains("REPORT CARD")
  expect type_keys(edit state, "a").contains("Week 1 of 8") and state.game.seed == 2
}

test "a window of any size can be drawn, and one that's too small says so" (columns: u8, rows: u8) {
  var state = App.new(1)
  screen = type_keys(edit state, "", (Int(columns), Int(rows)))
  expect screen.contains("FADING PURPLE COPIES") == (columns >= 80 and rows >= 24)
  if 22 <= columns < 80 and rows >= 2 { expect screen.contains("at least 80 by 24") }
  if 22 <= columns < 80 and rows >= 3 { expect screen.contains("Ctrl-C quits.") }
}

test "Enter plays no card while the window is too small to show the hand" {
  var state = App.new(1)
  expect type_keys(edit state, "\r", (79, 24)).contains("Please make the window")
  expect type_keys(edit state, "") == screen_after("")
}

test "a key acts just when its screen can be seen, however the window is resized" {
  seed = u64(each(0..12))
  var rng = random.new(seed), state = App.new(seed), seen = App.new(seed)
  var session = ui.Session.new((80, 24))
  keys = [
    left,
    right,
    down,
    up,
    "\r",
    " ",
    "r",
    "c",
    "b",
    "u",
    "?",
    "q",
    "n",
    "y",
    "ny",
    "a",
    "1",
    "2",
    "s",
  ]
  for _ in 0..150 {
    session.resize([(80, 24), (81, 25), (79, 24), (80, 23), (200, 5), (0, 0)][rng.below(6)])
    frame = session.render((edit provider) => with ui.View = edit provider { show(edit state) })
    typed = rng.choice(keys) else panic("there are no keys")
    session.send_keys(typed)
    _ = session.render((edit provider) => with ui.View = edit provider { show(edit state) })
    if frame.text().contains("FADING PURPLE COPIES") { _ = type_keys(edit seen, typed) }
    expect type_keys(edit state, "") == type_keys(edit seen, "") and state.has_quit == seen.has_quit
    if state.has_quit { break }
  }
}

test "a larger window has the same page in its middle" {
  var state = App.new(1)
  page = type_keys(edit state, each("", "?", to_copy_room))
  large = type_keys(edit state, "", (100, 30))
  for row in 0..24 {
    expect text_at(large, 10, 3 + row, 80) == text_at(page, 0, row, 80)
  }
}

// Each seed leans on different keys, so some terms end with a big deck, and some with blank cards.
test "a whole term of random keys can be drawn, and reaches the report card" {
  var rng = random.new(each(0..12)), state = App.new(rng.next())
  var keys = [
    left,
    right,
    down,
    up,
    "\r",
    "r",
    "c",
    "c{right}",
    "b",
    "u",
    "?",
    "q",
    "ny",
    "1",
    "2",
    "s",
  ].map(key => "{key}")
  keys.extend(List.filled(12, rng.choice(keys[..10]) else panic("there are no keys")))
  while state.game.phase is not :over {
    screen = type_keys(edit state, rng.choice(keys) else panic("there are no keys"))
    expect screen.contains("FADING PURPLE COPIES") and not state.has_quit
  }

  expect type_keys(edit state, "").contains("REPORT CARD")
}

test "a card can be copied until it's blank, and no further" {
  var state = App.new(1)
  screen = type_keys(edit state, "{to_copy_room}{"c{right}".repeat(4)}{down}")
  expect screen.contains("Every line has faded") and not screen.contains("Preview")
  expect type_keys(edit state, "n{to_copy_room}{right.repeat(4)}c").contains("can't be copied")
  expect type_keys(edit state, "r").contains("There's no line there.")
}

test "Esc by itself closes the rules, and answers no" {
  var state = App.new(1)
  _ = type_keys(edit state, each("?", "n", "q"))
  expect type_keys(edit state, "\x1b") == screen_after("")
}

fn expect_readable(state: App) {
  var frame = Frame.new((80, 24))
  draw(edit frame, state, :ansi256)
  expect Monitor.xterm.washed_out(frame) == []
}

test "every word and number stands out from its background, over a whole term" {
  var rng = random.new(each(0..2)), state = App.new(rng.next())
  for keys in ["?", "x", "i", "x", "q", "x"] {
    _ = type_keys(edit state, keys)
    expect_readable(state)
  }

  while state.game.phase is not :over {
    take_turn(edit state, edit rng)
    expect_readable(state)
  }
}
