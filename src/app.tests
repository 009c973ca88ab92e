import ./player {
  down, left, read_chalked_notice, read_choice, read_card, right, screen_after, to_copy_room,
  to_report_card, type_keys,
}

fn hand(state: App) -> List<Text> { state.cards().map(sheet => sheet.title) }

test "Enter plays the selected card, and Left wraps around to the last" {
  var state = App.new(1)
  dealt = hand(state)
  expect type_keys(edit state, left).contains("{dealt[4]} takes a period")
  _ = type_keys(edit state, "\r")
  expect hand(state)[..4] == dealt[..4] and not hand(state).has(dealt[4])
}

test "the bell ends a lesson, and Enter then starts the next" {
  var state = App.new(1), screen = screen_after("")
  expect screen.contains("Week 1 of 8 · Monday")
  while not screen.contains("The bell rings!") { screen = type_keys(edit state, "\r") }
  expect screen.contains("Monday") and screen.contains("Periods left 0")
  expect type_keys(edit state, "\r").contains("Wednesday")
}

test "a job that's refused says why" {
  expect screen_after("{to_copy_room}b").contains("You need ten cards")
  expect screen_after("{to_copy_room}ccccc").contains("You haven't enough prep")
}

test "binning the last card selects the one before it" {
  var state = App.new(1)
  expect type_keys(edit state, "{to_copy_room}c{left}b").contains("Weather Chart goes in the bin.")
  expect state.selected == 9
}

test "undo takes back each job in turn, with its prep" {
  var state = App.new(1)
  start = type_keys(edit state, "{to_copy_room}{down}")
  _ = type_keys(edit state, "rcb{right}cuuuu")
  expect type_keys(edit state, "x") == start
  expect type_keys(edit state, "u").contains("nothing to undo")
}

test "undo can't reach back to an earlier week" {
  expect screen_after("{to_copy_room}cnyu").contains("Week 2 of 8")
  screen = screen_after("{to_copy_room}cny{to_copy_room}u")
  expect screen.contains("nothing to undo") and screen.contains("11 cards")
}

test "undo leaves the choice alone, and choosing leaves undo alone" {
  var state = App.new(1)
  start = type_keys(edit state, to_copy_room)
  second = read_choice(start).offer[1]
  expect read_card(type_keys(edit state, "1r"), 0, 5) != read_card(start, 0, 5)
  for keys in ["2u", "u"] {
    screen = type_keys(edit state, keys)
    expect read_card(screen, 0, 5) == read_card(start, 0, 5) and screen.contains("Prep left 8")
    expect read_choice(screen).taken == second
  }

  expect read_choice(type_keys(edit state, "2")).taken is none
}

test "a notice is free with no prep left, and is fixed once the week starts" {
  var state = App.new(1)
  choice = read_choice(type_keys(edit state, "{to_copy_room}cccc1"))
  expect choice.taken == choice.offer[0]
  expect read_chalked_notice(type_keys(edit state, "n{each("1", "2", "u")}")) == choice.taken
}

test "1 only says no to a question, and takes no notice" {
  var state = App.new(1)
  expect read_choice(type_keys(edit state, "{to_copy_room}{each("n", "q", "?")}1")).taken is none
}

test "? shows the rules, and the key that closes them does nothing else" {
  expect screen_after("?").contains("In a tie, the lowest goes.")
  expect screen_after("?\r") == screen_after("")
}

test "Esc by itself closes the rules, and answers no" {
  var state = App.new(1)
  _ = type_keys(edit state, each("?", "n", "q"))
  expect type_keys(edit state, "\x1b") == screen_after("")
}

test "nothing is thrown away without a y" {
  expect screen_after("n").contains("End the lesson early?")
  expect screen_after("nn") == screen_after("")
  expect screen_after("{to_copy_room}cn").contains("lose the 6 prep that's left?")
  expect screen_after("{to_copy_room}ccccn").contains("Week 2 of 8")

  var state = App.new(1)
  expect type_keys(edit state, "qqq").contains("Walk out?") and not state.has_quit
  _ = type_keys(edit state, "y")
  expect state.has_quit
}

test "the report card stays up until the player starts another term or quits" {
  var state = App.new(1)
  while state.game.phase is not :over { _ = type_keys(edit state, "ny") }
  expect type_keys(edit state, "\r ny").contains("REPORT CARD")
  expect type_keys(edit state, "a").contains("Week 1 of 8") and state.game.seed == 2
}

test "a capital does nothing, except that Y answers a question" {
  var state = App.new(7)
  monday = type_keys(edit state, "")
  for key in ["N", "Q", "I"] { expect type_keys(edit state, key) == monday }
  expect type_keys(edit state, "nY").contains("Week 1 of 8 · Wednesday")

  room = type_keys(edit state, "nyny")
  expect room.contains("The copy room")
  for key in ["C", "R", "B", "S", "U"] { expect type_keys(edit state, key) == room }
}

test "at the report card, a and q only close a page that's open" {
  var state = App.new(7)
  report = type_keys(edit state, to_report_card)
  notices = type_keys(edit state, "i")
  expect Notice.all.all(it => notices.contains(it.title))
  expect ["(on offer)", "(taken)", "(this week)"].all(mark => not notices.contains(mark))
  expect type_keys(edit state, "a") == report and state.game.seed == 7
  expect type_keys(edit state, "?").contains("How to play")
  expect type_keys(edit state, "q") == report and not state.has_quit
}
