import ./app { App }
import ./player { read_choice, read_notice, text_at, to_copy_room, type_keys }

// term.tests and board.tests check that these are what happens.
test "each notice can be read in full" {
  var state = App.new(1)
  screen = type_keys(edit state, "{to_copy_room}i")
  entries = [2, 4, 6, 8, 10, 12, 14, 16].map(row => {
    words = "{text_at(screen, 22, row, 58)} {text_at(screen, 22, row + 1, 58)}"
    "{text_at(screen, 0, row, 22)}: {words.trim()}"
  })

  expect entries == [
    "School Trip: There's no Wednesday lesson. Monday and Friday have 5 periods. "
      + "Science lines teach 2 more.",
    "Wet Play: Lessons have 5 periods. Each, Monday's too, starts by adding 1 noise, "
      + "after the usual drop.",
    "Book Week: Reading lines teach 2 more, and Sums lines 1 less.",
    "Mock Exams: Only the top two lines that a card still has happen.",
    "Parents' Evening: Noise +1 does nothing. Friday has 2 periods.",
    "Chickenpox: Every goal is 3 lower. Lessons deal 3 cards.",
    "Student Teacher: Lessons deal 7 cards. The week starts with 6 prep.",
    "Inspection: Every goal is 2 higher. The week starts with 12 prep.",
  ]
}

// Types the keys, and returns the notes that the page then has under the notices' names.
fn notes_after(edit state: App, keys: Str) -> Map<Notice, Text> {
  screen = type_keys(edit state, "{keys}i")
  _ = type_keys(edit state, "x")
  var notes = Map<Notice, Text>()
  for row in 2..18 by 2 {
    note = text_at(screen, 0, row + 1, 22)
    if not note.is_empty() { notes[read_notice(text_at(screen, 0, row, 22))] = note }
  }

  notes
}

test "the page marks the notices that are on offer, the one that's taken, and this week's" {
  var state = App.new(u64(each(0..4)))
  expect notes_after(edit state, "").is_empty()
  [first, second] = read_choice(type_keys(edit state, to_copy_room)).offer else panic("no offer")
  expect notes_after(edit state, "")
    == Map.of_pairs([(first, "(on offer)"), (second, "(on offer)")])
  expect notes_after(edit state, "2") == Map.of_pairs([(first, "(on offer)"), (second, "(taken)")])
  expect notes_after(edit state, "ny") == Map.of_pairs([(second, "(this week)")])
}

test "the screens say that i shows the notices, and the key that closes them does nothing else" {
  var state = App.new(1)
  _ = type_keys(edit state, each("", to_copy_room, "{to_copy_room}1ny"))
  before = type_keys(edit state, "")
  expect before.contains("i notices") or before.contains("i what they do")
  expect type_keys(edit state, "i").contains("Staffroom notices")
  expect type_keys(edit state, each("\r", "1", "y", "i")) == before
}
