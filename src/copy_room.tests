import random
import extra/tui { Key }
import ./term
import ./player {
  down, left, read_card, read_chalked_notice, read_choice, read_desk, right, screen_after,
  take_turn, text_at, to_copy_room, to_report_card, type_keys, up, words_at,
}

const subjects: [Str; 3] = ["Reading", "Sums", "Science"]

fn noticeboard_row(screen: Str, row: Size) -> Text { words_at(screen, 0, row, 60) }

// A subject's score on the chalkboard, such as "4/7".
fn score(classroom: Str, subject: Size) -> Text { text_at(classroom, 35, 3 + subject, 7) }

test "the noticeboard has Friday's chalkboard, and the goals and notice that Monday's will have" {
  var rng = random.new(each(0..4)), state = App.new(rng.next())
  for week in 1..=7 {
    var friday = ""
    while state.game.phase is :teaching(..) {
      friday = type_keys(edit state, "")
      take_turn(edit state, edit rng)
    }

    room = type_keys(edit state, "")
    expect text_at(room, 22, 0, 58) == "After week {week} · The copy room · ★ {state.game.stars()}"
    expect text_at(room, 60, 2, 20) == "Prep left {text_at(friday, 69, 5, 4)}"
    results =
      [0, 1, 2].map(at => "{subjects[at]} {score(friday, at)}{text_at(friday, 42, 3 + at, 1)}")
    expect noticeboard_row(room, 2) == "This week {results.join(" ")}"

    expect read_choice(room).taken is none

    var leaving = ""
    while state.game.phase is :copying(_) {
      leaving = type_keys(edit state, "")
      take_turn(edit state, edit rng)
    }

    monday = type_keys(edit state, "")
    goals = [0, 1, 2].map(at => "{subjects[at]} {score(monday, at).trim_prefix("0/")}")
    expect noticeboard_row(leaving, 3) == "Next week {goals.join(" ")}"
    expect read_chalked_notice(monday) == read_choice(leaving).taken
    if read_choice(leaving).taken is none {
      expect noticeboard_row(room, 3) == noticeboard_row(leaving, 3)
    }
  }
}

test "next week's goals follow the choice at once" {
  var state = App.new(term.offering(:inspection).seed)
  offer = read_choice(type_keys(edit state, to_copy_room)).offer
  key = if offer[0] is :inspection { "1" } else { "2" }
  expect noticeboard_row(type_keys(edit state, key), 3) == "Next week Reading 7 Sums 9 Science 11"
  expect noticeboard_row(type_keys(edit state, key), 3) == "Next week Reading 5 Sums 7 Science 9"
}

test "the selected card is shown beside its copy" {
  expect screen_after("{to_copy_room}").count("Spelling Bee") == 2
  expect screen_after("{to_copy_room}{right}").count("Times Tables") == 2
}

type PressCount = Int where 0 <= it <= 4

test "the copy that lands on the desk looks just like its preview" (
  seed: u64,
  downs: PressCount,
  retraces: PressCount,
) {
  var state = App.new(seed)
  parent = each(0..10)
  keys = "{to_copy_room}{right.repeat(parent)}{down.repeat(downs)}{"r".repeat(retraces)}"
  preview = read_card(type_keys(edit state, keys), 24, 14) else panic("there's no preview")
  desk = read_desk(type_keys(edit state, "c"), 5)
  expect desk.selected == parent and desk.cards[parent + 1 - desk.more_before] == preview
}

test "retracing changes the preview, and the notes say what will go" {
  var state = App.new(1)  // Its Spelling Bee has inks 3, 3, 4 and 1.
  expect type_keys(edit state, "{to_copy_room}").contains("The copy loses Prep -1")
  screen = type_keys(edit state, "{down.repeat(3)}rr")
  expect screen.contains("The copy loses Prep -1") and screen.contains("the lowest of the faintest")
  expect type_keys(edit state, "r").contains("The copy loses Noise +1")
  expect type_keys(edit state, "{down.repeat(2)}r").contains("The copy loses Reading +3")
  expect type_keys(edit state, "").contains("Prep left 4")
}

test "a card can be copied until it's blank, and no further" {
  var state = App.new(1)
  screen = type_keys(edit state, "{to_copy_room}{"c{right}".repeat(4)}{down}")
  expect screen.contains("Every line has faded") and not screen.contains("Preview")
  expect type_keys(edit state, "n{to_copy_room}{right.repeat(4)}c").contains("can't be copied")
  expect type_keys(edit state, "r").contains("There's no line there.")
}

// Term 7's first copy room, with 8 prep.
fn term_7() -> App {
  var state = App.new(7)
  _ = type_keys(edit state, to_copy_room)
  state
}

test "Up wraps around to the last line, which can be retraced to ink 5 and no further" {
  var state = term_7()
  desk = read_desk(type_keys(edit state, up), 5)
  expect desk.pen == 3 and desk.cards[0].lines[3] == card.Line { effect: :marking, ink: 2 }
  darkest = type_keys(edit state, "rrr")
  expect read_desk(darkest, 5).cards[0].lines[3].ink == 5
  expect darkest.contains("The copy loses Noise +1")
  refused = type_keys(edit state, "r")
  expect refused.contains("That line is as dark as it gets.") and refused.contains("Prep left 5")
}

test "the example in README.md breeds the drawbacks out of Class Play" {
  var state = term_7()
  var screen = type_keys(edit state, "{left}{left}r")
  for lost in ["Period -1", "Sums -2", "Noise +1"] {
    expect screen.contains("The copy loses {lost}")
    screen = type_keys(edit state, "c{right}")
  }

  expect screen.contains("Prep left 1")
  expect [5, 6, 7, 8, 11].map(row => text_at(screen, 32, row, 32)) == [
    "┌Class Play────┐╔Class Play════╗",
    "│3▄ Next twice │>3▄ Next twice <",
    "│3▄ Noise +1  ×│║4▆ Reading +4 ║",
    "│4▆ Reading +4 │║              ║",
    "└────────copy 2┘╚════════copy 3╝",
  ]
}

// Pages along the whole deck and back to the selected card, which puts the pen on its top line.
fn read_deck(edit state: App) -> List<Card> {
  size = state.game.deck.size
  var deck = List.filled(size, Card { title: "unseen", lines: [] })
  for _ in 0..size {
    desk = read_desk(type_keys(edit state, right), 5)
    at = desk.selected else panic("no card is selected")
    deck[at] = desk.cards[at - desk.more_before]
  }

  deck
}

fn names(deck: [Card]) -> Text {
  deck
    .map(it => if it.generation == 0 { it.title } else { "{it.title} {it.generation}" })
    .join(", ")
}

const usual_order = "Spelling Bee, Times Tables, Volcano Model, Silent Reading, Pop Quiz, "
  + "Pond Life, Long Division, Word Search, Class Play, Weather Chart"

const two_drawbacks =
  "Spelling Bee, Times Tables, Volcano Model, Silent Reading, Pop Quiz, Word Search"

const sorted_order = "Long Division, Class Play, {two_drawbacks}, Pond Life, Weather Chart"

test "s puts the worst sheets first, and selects the first one's top line, for free" {
  var state = term_7()
  screen = type_keys(edit state, "{each("", "{left}{down}")}s")
  desk = read_desk(screen, 5)
  expect desk.selected == 0 and desk.pen == 0
  expect screen.contains("The copy loses Prep -1") and screen.contains("Prep left 8")
  expect names(read_deck(edit state)) == sorted_order
}

test "u takes back a sort, and then the job before it" {
  var state = term_7()
  expect type_keys(edit state, "cs").contains("Prep left 6")
  expect names(read_deck(edit state))
    == "Long Division, Class Play, {two_drawbacks}, Spelling Bee 1, Pond Life, Weather Chart"
  expect type_keys(edit state, "u").contains("Prep left 6")
  expect names(read_deck(edit state)) == usual_order.replace("Bee", "Bee, Spelling Bee 1")
  expect type_keys(edit state, "u").contains("Prep left 8")
  expect names(read_deck(edit state)) == usual_order
}

test "after a sort, c and b act on the selected card, and the deck doesn't sort itself" {
  var state = term_7()
  made = read_card(type_keys(edit state, "sc"), 16, 5) else panic("there's no second card")
  expect names([made]) == "Long Division 1"
  expect made.lines.map(line => line.effect.label()) == ["Quiet only", "Sums +5", "Science -2"]
  expect type_keys(edit state, "b").contains("Prep left 5")
  expect names(read_deck(edit state)) == sorted_order.replace("Division", "Division 1")
  _ = type_keys(edit state, "s")
  expect names(read_deck(edit state))
    == "Class Play, Long Division 1, {two_drawbacks}, Pond Life, Weather Chart"
}

test "a blank sheet comes first, and sorting needs no prep" {
  var state = term_7()
  expect type_keys(edit state, "{"c{right}".repeat(4)}s").contains("Prep left 0")
  deck = read_deck(edit state)
  expect deck[0].lines.is_empty()
  expect names(deck)
    == "Spelling Bee 4, Long Division, Class Play, {two_drawbacks}, Spelling Bee 1, Pond Life, "
      + "Weather Chart, Spelling Bee 2, Spelling Bee 3"
}

test "a deck that's already in order is left alone, and gives u nothing more to undo" {
  var state = term_7()
  again = type_keys(edit state, "{right}{down}s1{right}s")
  expect again.contains("The deck is already in order.") and read_desk(again, 5).selected == 1
  expect read_card(again, 16, 5)?.title == "Class Play"

  undone = type_keys(edit state, "u")
  expect read_desk(undone, 5).selected == 1 and read_desk(undone, 5).pen == 1
  expect read_choice(undone).taken == :chickenpox
  expect names(read_deck(edit state)) == usual_order
  expect type_keys(edit state, "u").contains("There's nothing to undo.")
}

test "after a sort, r darkens the line that's shown under the pen, and no other" {
  var state = term_7()
  _ = type_keys(edit state, "s")
  var deck = read_deck(edit state)
  expect deck[1].title == "Class Play" and deck[1].lines[1] == card.Line { effect: :noise, ink: 3 }
  expect type_keys(edit state, "{right}{down}r").contains("Prep left 7")
  deck[1].lines[1].ink = 4
  expect read_deck(edit state) == deck
}

test "s does nothing in class or at the report card, or when it answers a question" {
  var state = App.new(7)
  expect names(read_desk(type_keys(edit state, "s"), 8).cards)
    == "Volcano Model, Class Play, Word Search, Pond Life, Times Tables"
  before = type_keys(edit state, each(right, to_report_card))
  expect type_keys(edit state, "s") == before and state.order == App.new(7).order

  state = term_7()
  _ = type_keys(edit state, "nsqs?sis")
  expect names(read_deck(edit state)) == usual_order
}

test "the order lasts to later visits, out of undo's reach, but not into another term" {
  var state = term_7()
  _ = type_keys(edit state, "s{left}c")
  deck = read_deck(edit state)
  for _ in 2..=7 {
    expect type_keys(edit state, "ny{to_copy_room}u").contains("There's nothing to undo.")
    expect read_deck(edit state) == deck
  }

  _ = type_keys(edit state, "ny{to_copy_room}a{to_copy_room}")
  expect state.game.seed == 8 and names(read_deck(edit state)) == usual_order
}

test "the copy room shows every key at 80 by 24" {
  var state = term_7()
  screen = type_keys(edit state, "")
  for key in [
    "←→ card", "↑↓ line", "r retrace", "c copy", "b bin", "s sort", "u undo", "n done", "? help",
    "q quit", "1 [ ]", "2 [ ]", "i what they do",
  ] {
    expect screen.contains(key)
  }
}

// A plain reading of the copy room's rules and keys, which shares no code with the game. Each
// card of `deck` has a tag, and `unsorted_tags` is how those would lie if s had never been pressed.
data Model {
  deck: List<Card>,
  tags: List<Int> = [0, 1, 2, 3, 4, 5, 6, 7, 8, 9],
  unsorted_tags: List<Int> = [0, 1, 2, 3, 4, 5, 6, 7, 8, 9],
  prep: Int,
  selected: Int = 0,
  pen: Int = 0,
  taken: Size? = none,
}

fn position(tags: [Int], tag: Int) -> Size { tags.find(tag) else panic("{tag} is lost") }

fn Model.card(self, tag: Int) -> Card { @deck[position(@tags, tag)] }

// Picks out the blank sheets, then those with five drawbacks, and so on down to none.
fn Model.sorted_tags(self) -> List<Int> {
  var sorted = @tags.filter(tag => @card(tag).lines.is_empty())
  for wanted in [5, 4, 3, 2, 1, 0] {
    for tag in @tags {
      drawbacks = @card(tag).lines.filter(line => line.effect.is_drawback())
      if drawbacks.size == wanted and not sorted.has(tag) { sorted.push(tag) }
    }
  }

  sorted
}

type Press =
  | previous_card
  | next_card
  | line_up
  | line_down
  | retrace
  | duplicate
  | bin
  | undo
  | first_notice
  | second_notice
  | sort

fn keys_for(press: Press) -> Str {
  [left, right, up, down, "r", "c", "b", "u", "1", "2", "s"][Int(press)]
}

fn line_to_lose(sheet: Card) -> Size? {
  faintest = try sheet.lines.map(line => line.ink).min()
  sheet.lines.find_last_where(line => line.ink == faintest)
}

fn plain_copy(sheet: Card) -> Card? {
  lost = try line_to_lose(sheet)
  Card {
    ..sheet,
    lines: sheet.lines[..lost] + sheet.lines[lost + 1..],
    generation: sheet.generation + 1,
  }
}

fn Model.press(edit self, press: Press, edit history: List<Model>) {
  sheet = copy @deck[@selected]
  lines = sheet.lines.size
  match press {
    :previous_card => (@selected, @pen) = ((@selected + @deck.size - 1) % @deck.size, 0)
    :next_card => (@selected, @pen) = ((@selected + 1) % @deck.size, 0)
    :line_up if lines > 0 => @pen = (@pen + lines - 1) % lines
    :line_down if lines > 0 => @pen = (@pen + 1) % lines
    :retrace if @prep >= 1 and lines > 0 and sheet.lines[@pen].ink < 5 => {
      history.push(self)
      @deck[@selected].lines[@pen].ink += 1
      @prep -= 1
    }
    :duplicate if @prep >= 2 and plain_copy(sheet) is some(made) => {
      history.push(self)
      @deck.insert(@selected + 1, made)
      tag = 10 + history.size
      @unsorted_tags.insert(position(@unsorted_tags, @tags[@selected]) + 1, tag)
      @tags.insert(@selected + 1, tag)
      @prep -= 2
    }
    :bin if @prep >= 1 and @deck.size > 10 => {
      history.push(self)
      @deck.remove(@selected)
      @unsorted_tags.remove(position(@unsorted_tags, @tags.remove(@selected)))
      (@prep, @selected, @pen) = (@prep - 1, min(@selected, @deck.size - 1), 0)
    }
    :sort if @sorted_tags() != @tags => {
      history.push(self)
      tags = @sorted_tags()
      self = Model { ..self, deck: tags.map(tag => @card(tag)), tags, selected: 0, pen: 0 }
    }
    :undo if history.pop() is some(earlier) => self = Model { ..earlier, taken: @taken }
    :first_notice => @taken = if @taken == 0 { none } else { 0 }
    :second_notice => @taken = if @taken == 1 { none } else { 1 }
    else => {}
  }
}

fn expect_shown(screen: Str, model: Model) {
  sheet = model.deck[model.selected]
  desk = read_desk(screen, 5)
  expect desk.shows(model.deck, model.selected)
  expect desk.pen == if sheet.lines.is_empty() { none } else { model.pen }
  expect text_at(screen, 60, 2, 20) == "Prep left {model.prep}"
  expect text_at(screen, 60, 3, 20) == "{model.deck.size} cards  s sort"
  expect read_card(screen, 24, 14) == plain_copy(sheet)
  choice = read_choice(screen)
  expect choice.taken == model.taken.map(at => choice.offer[at])

  lost = sheet.lines[line_to_lose(sheet) else return]
  is_tied = sheet.lines.count(line => line.ink == lost.ink) > 1
  expect [13, 14, 15, 17, 18, 20].map(row => text_at(screen, 43, row, 37)) == [
    "The copy loses {lost.effect.label()}",
    if is_tied { "(the lowest of the faintest lines)" } else { "(the faintest line)" },
    if lost.effect.is_drawback() {
      "That's a drawback. Good riddance!"
    } else {
      "That's a good line!"
    },
    sheet.lines[model.pen].effect.label(),
    sheet.lines[model.pen].effect.meaning(),
    "Prep: retrace 1, copy 2, bin 1",
  ]
}

fn expect_agreement(seed: u64, presses: [Press]) {
  var state = App.new(seed), history = List<Model>()
  var model = Model { deck: state.game.deck, prep: 8 }
  expect_shown(type_keys(edit state, to_copy_room), model)
  for press in presses {
    model.press(press, edit history)
    expect_shown(type_keys(edit state, keys_for(press)), model)
    expect state.cards() == model.deck
    expect state.game.deck == model.unsorted_tags.map(tag => model.card(tag))
  }
}

test "after each key, the deck, the preview, the notes and the choice are as a plain model says" {
  var rng = random.new(each(0..20))
  expect_agreement(rng.next(), List.filled_by(75, _ => Press.all[rng.below(Press.all.size)]))
}

// Random keys seldom get as far as these.
test "the model also agrees about a blank card, the darkest ink and binning the last card" {
  to_blank = List.filled_by(8, at => if at % 2 == 0 { Press.duplicate } else { :next_card })
  expect_agreement(1, to_blank + [:line_down, :line_up, :retrace, :duplicate, :undo, :undo])
  expect_agreement(1, List.filled(5, Press.retrace) + [:duplicate, :undo, :undo])
  expect_agreement(1, [:previous_card, :duplicate, :next_card, :line_down, :bin, :undo])
}

test "the model agrees about sorting a blank card, and binning the last card of a sorted deck" {
  to_blank = List.filled_by(8, at => if at % 2 == 0 { Press.duplicate } else { :next_card })
  expect_agreement(1, to_blank + [:sort, :line_down, :sort, :bin, :undo, :undo])
  expect_agreement(1, [:duplicate, :sort, :previous_card, :line_down, :bin, :sort, :undo, :undo])
}

// Moves the selection to the card, by the keys alone.
fn go_to(edit state: App, sheet: Card) {
  while state.cards()[state.selected] != sheet { state.press(:right) }
}

test "a player who sorts gets the same deals and report card as one who does the same jobs" {
  var rng = random.new(each(0..6)), plain = App.new(rng.next()), tidy = copy plain
  while plain.game.phase is not :over {
    if plain.game.phase is :teaching(..) {
      expect type_keys(edit tidy, "") == type_keys(edit plain, "")
      tidy.press(:enter)
      plain.press(:enter)
      continue
    }

    for job in "crcbc".char_list() {
      tidy.press(:char('s'))

      // Which of two cards that are just alike was meant can't be told, so neither is picked.
      deck = tidy.cards()
      sheet = rng.choice(deck.filter(it => deck.count(other => other == it) == 1)) else break
      go_to(edit tidy, sheet)
      go_to(edit plain, sheet)
      for key in [Key.left, :right, :char(job)] {
        tidy.press(key)
        plain.press(key)
      }
    }

    expect tidy.cards() != plain.cards()
    leave = if plain.game.phase is :copying(0) { "n" } else { "ny" }
    expect type_keys(edit tidy, leave) == type_keys(edit plain, leave)
  }

  expect type_keys(edit tidy, "") == type_keys(edit plain, "")
}
