// A player for the tests, who types keys and knows only what's on the screen. The reading shares no
// code with the drawing, and panics at anything that it can't make sense of.
import random { Rng }
import extra/term_ui as ui
import extra/tui { Frame }
import ./app { App }
import ./card { Card, Ink, Line }
import ./effect { Amount, Effect, Subject }
import ./notice { Notice }
import ./view

pub const up = "\x1b[A"
pub const down = "\x1b[B"
pub const left = "\x1b[D"
pub const right = "\x1b[C"

// A term with no School Trip has 8 weeks of 3 lessons, and 7 visits to the copy room between them.
pub const stages_in_term = 8 * 3 + 7

// From the first Monday, these end each lesson and visit at once: n asks to, and y agrees.
pub const to_copy_room = "nynyny"
pub const to_report_card = "ny".repeat(stages_in_term)

// Runs the view on the keys that the session has been sent, in 256 colors and with no terminal.
pub fn render(edit session: ui.Session, edit state: App) -> Frame {
  session.render((edit provider) => with ui.View = edit provider {
    view.show(edit state, :ansi256)
  })
}

// Types the keys, and returns the text on the screen.
pub fn type_keys(edit state: App, keys: Str, size: (Int, Int) = (80, 24)) -> Text {
  var session = ui.Session.new(size)
  session.send_keys(keys)
  render(edit session, edit state).text()
}

// Returns the screen that the keys leave in term 1.
pub fn screen_after(keys: Str) -> Text {
  var state = App.new(1)
  type_keys(edit state, keys)
}

// Selects a card at random, and returns the screen.
pub fn pick_card(edit state: App, edit rng: Rng) -> Text {
  type_keys(edit state, right.repeat(rng.between(0, state.cards().size)))
}

// Plays a card or does a job at random, or moves on if there's no time left for one. In the copy
// room it may first take or drop a notice.
pub fn take_turn(edit state: App, edit rng: Rng) {
  _ = pick_card(edit state, edit rng)
  job = ["r", "c", "c", "b"][rng.below(4)]
  choice = ["", "1", "2"][rng.below(3)]
  keys = match state.game.phase {
    :copying(0) => "n"
    :copying(_) => "{choice}{down.repeat(rng.below(5))}{job}"
    else => "\r"
  }

  _ = type_keys(edit state, keys)
}

// Returns what's in part of a row, without the spaces around it.
pub fn text_at(screen: Str, column: Size, row: Size, columns: Size) -> Text {
  var text = ""
  for at, char in (screen.lines().get(row) else "").char_list() {
    if column <= at < column + columns { text.push_char(char) }
  }

  text.trim()
}

// The same, with single spaces between the words.
pub fn words_at(screen: Str, column: Size, row: Size, columns: Size) -> Text {
  text = text_at(screen, column, row, columns)
  text.words().list().join(" ")
}

pub fn number(text: Str) -> Int { text.to_int() else panic("{text} isn't a number") }

fn amount(text: Str) -> Amount {
  Amount.of(number(text).abs()) else panic("{text} is too much")
}

fn read_effect(words: [Str]) -> Effect {
  match words {
    ["Hush", by] => :hush(amount(by))
    ["Period", "+1"] => :extra_period
    ["Prep", "+1"] => :extra_prep
    ["Draw", "1"] => :draw
    ["Next", "twice"] => :next_twice
    ["Noise", "+1", "×"] => :noise
    ["Period", "-1", "×"] => :overrun
    ["Prep", "-1", "×"] => :marking
    ["Stop", "here", "×"] => :stop
    ["Quiet", "only", "×"] => :stop_if_noisy
    [name, by] if by.starts_with("+") => :teach(read_subject(name), amount(by))
    [name, by, "×"] if by.starts_with("-") => :muddle(read_subject(name), amount(by))
    else => panic("{words} isn't an effect")
  }
}

fn read_subject(name: Str) -> Subject {
  match name {
    "Reading" => :reading
    "Sums" => :sums
    "Science" => :science
    else => panic("{name} isn't a subject")
  }
}

// The digit and the gauge beside it have to agree.
fn read_ink(mark: Str) -> Ink {
  match mark {
    "1▁" => 1
    "2▂" => 2
    "3▄" => 3
    "4▆" => 4
    "5█" => 5
    else => panic("{mark} isn't an ink")
  }
}

fn read_line(text: Str) -> Line {
  spaced = text.replace("×", " ×")
  words = spaced.words().list()
  Line { effect: read_effect(words[1..]), ink: read_ink(words[0]) }
}

// Returns the card whose top left corner is here, if there is one.
pub fn read_card(screen: Str, column: Size, row: Size) -> Card? {
  if text_at(screen, column, row, 1) is not "┌" | "╔" { return none }
  var face = List.filled_by(7, at => text_at(screen, column + 1, row + at, 14))
  for edit text in face { text = text.replace("─", "").replace("═", "") }
  Card {
    title: face[0],
    lines: face[1..6].filter(text => not text.is_empty()).map(text => read_line(text)),
    generation: if face[6] == "original" { 0 } else { number(face[6].trim_prefix("copy ")) },
  }
}

// A row of cards. `selected` counts from the first card, even if that's out of sight.
pub data Desk { cards: List<Card>, more_before: Int, more_after: Int, selected: Int?, pen: Int? }

fn read_more(text: Str, before: Str, after: Str) -> Int {
  if text.is_empty() { 0 } else { number(text.trim_prefix(before).trim_suffix(after)) }
}

pub fn read_desk(screen: Str, row: Size) -> Desk {
  var desk = Desk {
    cards: [],
    more_before: read_more(text_at(screen, 0, row + 7, 40), "← ", " more"),
    more_after: read_more(text_at(screen, 40, row + 7, 40), "", " more →"),
    selected: none,
    pen: none,
  }

  for place in 0..5 {
    desk.cards.push(read_card(screen, 16 * place, row) else break)
    if text_at(screen, 16 * place, row, 1) != "╔" { continue }
    if desk.selected is not none { panic("two cards are selected") }
    desk.selected = desk.more_before + place
    desk.pen = [1, 2, 3, 4, 5].find_where(at => text_at(screen, 16 * place, row + at, 1) == ">")
  }

  desk
}

// As many of the cards as fit are in sight, and the selected one is among them.
pub fn Desk.shows(self, cards: [Card], selected: Size) -> Bool {
  @cards.size == min(cards.size, 5)
    and @more_before + @cards.size + @more_after == cards.size
    and @cards == cards[@more_before..@more_before + @cards.size]
    and @selected == if cards.is_empty() { none } else { selected }
}

// The two notices that the copy room names, and the one that's ticked.
pub data Choice { offer: List<Notice>, taken: Notice? }

pub fn read_notice(title: Str) -> Notice {
  Notice.all.first_where(it => it.title == title) else panic("{title} isn't a notice")
}

pub fn read_choice(screen: Str) -> Choice {
  var choice = Choice { offer: [], taken: none }
  for place, key in ["1", "2"] {
    column = 13 + 23 * place
    named = read_notice(text_at(screen, column + 6, 4, 17))
    choice.offer.push(named)
    mark = text_at(screen, column, 4, 6)
    if mark == "{key} [ ]" { continue }
    if mark != "{key} [✓]" or choice.taken is not none { panic("{mark} makes no sense") }
    choice.taken = named
  }

  choice
}

// The notice that's named on the chalkboard.
pub fn read_chalked_notice(screen: Str) -> Notice? {
  text = text_at(screen, 20, 2, 60)
  if text.is_empty() { none } else { read_notice(text.trim_prefix("Notice: ").cut(',').0) }
}
