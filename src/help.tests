import ./app { App }
import ./player { read_card, screen_after, type_keys }

test "the rules give the real numbers, and show a tie going to the lowest line" {
  screen = screen_after("?")
  for fact in [
    "8 weeks", "5 cards", "3 periods", "8 prep", "Retrace (1)", "Copy (2)", "Bin (1)",
    "10 are left",
  ] {
    expect screen.contains(fact)
  }

  parent = read_card(screen, 2, 16) else panic("there's no example")
  expect parent.lines.map(line => line.ink) == [2, 2, 4]
  expect read_card(screen, 24, 16)?.lines == [parent.lines[0], parent.lines[2]]
}

test "the rules explain notices, and give their keys" {
  screen = screen_after("?")
  expect screen.contains("notices change the rules for next week alone. 1 or 2 takes or drops")
  expect screen.contains("for free. In the game, i shows what each one does.")
}

test "the rules say when noise drops, and don't promise a copy room after the last week" {
  screen = screen_after("?")
  expect screen.contains("drops 1 between lessons, and each week starts quiet")
  expect not screen.contains("After each week")
}

test "what the rules say about the calendar is what happens in a term that's played" {
  var state = App.new(each(0, 1, 2)), drops = Set<Int>(), mondays = Set<Int>(), visits = 0
  while state.game.phase is not :over {
    was = copy state.game.phase
    if was is :copying(_) { _ = type_keys(edit state, "ny") } else { state.press(:enter) }
    match (was, state.game.phase) {
      (:teaching(day, ended), :teaching(next, begun)) if next != day and ended.board.noise > 0 =>
        _ = drops.add(ended.board.noise - begun.board.noise)
      (:copying(_), :teaching(_, begun)) => _ = mondays.add(begun.board.noise)
      (_, :copying(_)) => visits += 1
      else => {}
    }
  }

  rules = screen_after("?")
  weeks = state.game.weeks.size
  expect rules.contains("The term has {weeks} weeks.")
  expect drops.size == 1 and rules.contains("drops {drops.keys()[0]} between lessons")
  expect rules.contains("each week starts quiet") == (mondays.keys() == [0])
  expect rules.contains("Between weeks you have") == (visits == weeks - 1)
}
