import ./effect { Effect }
import ./samples { card_of }

fn Term.lesson(self) -> Lesson {
  :teaching(_, current) = @phase else panic("there's no lesson")
  current
}

fn Term.play_out_lesson(edit self) {
  while not @lesson().is_over() { @make(:play(0)) }
}

test "a term is eight weeks of three lessons, with the copy room between weeks" {
  var game = Term.new(1), diary = ""
  while game.phase is not :over {
    diary.add(if game.phase is :teaching(day, _) { day.title[..1] } else { " " })
    game.make(:next)
  }

  expect diary == "MWF MWF MWF MWF MWF MWF MWF MWF"
  expect game.stars() == 0
  expect game.make(each(Move.next, :play(0))) fails :wrong_time
}

test "a week's work carries over between lessons, and the noise drops by one" (seed: u64) {
  var game = Term.new(seed)
  game.play_out_lesson()
  left = game.lesson().board
  game.make(:next)
  expect game.lesson().board == Board { ..left, noise: max(left.noise - 1, 0), periods: 3 }
}

test "Friday's prep goes to the copy room, and Monday starts clean" (seed: u64) {
  var game = Term.new(seed), prep = 0
  for _ in Day.all {
    game.play_out_lesson()
    prep = game.lesson().board.prep
    game.make(:next)
  }

  expect game.phase is :copying(given) and given == prep
  expect game.make(:play(0)) fails :wrong_time
  game.make(:next)
  expect game.lesson().board == Board { periods: 3, prep: 8 }
}

test "a goal that's met exactly earns its star, and a surplus doesn't make up for a miss" {
  expect Week { goal: [4, 6, 8], taught: [4, 5, 30] }.stars() == 2
}

test "a seed repeats its term, and another seed deals another" {
  expect Term.new(7).lesson().hand == Term.new(7).lesson().hand
  expect Term.new(7).lesson().hand != Term.new(8).lesson().hand
}

// The first card is faintest in its first line, and has a drawback that's one step darker.
fn in_copy_room(prep: Size) -> Term {
  var game = Term.new(1)
  game.deck[0].lines = [
    card.Line { effect: :teach(:reading, 3), ink: 2 },
    card.Line { effect: :noise, ink: 3 },
  ]
  game.phase = :copying(prep)
  game
}

fn labels(sheet: Card) -> List<Text> { sheet.lines.map(line => line.effect.label()) }

test "retracing a good line up to a tie breeds away the drawback below it" {
  var game = in_copy_room(4)
  expect game.preview(0).map(made => labels(made)) == ["Noise +1"]
  game.make(:work(:retrace(0), 0))
  game.make(:work(:duplicate, 0))
  expect labels(game.deck[0]) == ["Reading +3", "Noise +1"]
  expect labels(game.deck[1]) == ["Reading +3"]
  game.make(:work(:bin, 0))
  expect labels(game.deck[0]) == ["Reading +3"] and game.deck.size == 10
  expect game.phase is :copying(0)
}

test "each job says why it can't be done" {
  var game = in_copy_room(7)
  expect game.make(:work(:bin, 0)) fails :deck_too_small
  expect game.make(:work(:duplicate, 10)) fails :no_such_card
  expect game.make(:work(:retrace(2), 0)) fails :no_such_line
  for _ in 0..2 { game.make(:work(:retrace(1), 0)) }
  expect game.make(:work(:retrace(1), 0)) fails :already_darkest
  game.deck[1].lines.clear()
  expect game.make(:work(:duplicate, 1)) fails :blank_card
  for _ in 0..2 { game.make(:work(:duplicate, 0)) }
  expect game.make(:work(:duplicate, 0)) fails :not_enough_prep
  game.make(:next)
  expect game.make(:work(:bin, 0)) fails :wrong_time
}

test "next week's hands are dealt from the deck as it left the copy room" {
  var game = in_copy_room(100)
  for _ in 0..10 { game.make(:work(:duplicate, 0)) }
  game.make(:work(:bin, 0))
  for _ in 0..9 { game.make(:work(:bin, 10)) }
  for _ in Day.all {
    game.make(:next)
    expect game.lesson().hand.map(sheet => labels(sheet)) == List.filled(5, ["Noise +1"])
  }
}

test "retracing costs 1, copying 2 and binning 1" {
  expect [cost(:retrace(each(0, 4))), cost(:duplicate), cost(:bin)] == [1, 2, 1]
}

test "each week has its own goals, and they rise" (seed: u64) {
  var game = Term.new(seed)
  while game.phase is not :over { game.make(:next) }
  expect game.weeks.map(week => week.goal.sorted()) == [
    [3, 5, 7],
    [5, 7, 9],
    [7, 9, 10],
    [8, 10, 12],
    [10, 12, 14],
    [11, 13, 15],
    [12, 14, 16],
    [13, 15, 18],
  ]
}

test "any subject can get a week's hardest goal" {
  expect Set.of(List.filled_by(50, seed => Term.new(u64(seed)).goal().find(7))).size == 3
}

test "each lesson is shuffled afresh" {
  var game = Term.new(1), hands = Set<List<Text>>()
  while game.phase is not :over {
    if game.phase is :teaching(_, current) { _ = hands.add(current.hand.map(sheet => sheet.title)) }
    game.make(:next)
  }

  expect hands.size == 24
}

fn Term.skip_to_copy_room(edit self) {
  while @phase is :teaching(..) { @make(:next) }
}

// The copy room after week 1, in the first term that offers the notice there, and goals of 5, 7, 9.
pub fn offering(wanted: Notice) -> Term {
  var seed: u64 = 0
  loop {
    var game = Term.new(seed)
    game.skip_to_copy_room()
    if game.offer().has(wanted) and game.goal() == [5, 7, 9] { return game }
    seed += 1
  }
}

fn monday_under(wanted: Notice) -> Term {
  var game = offering(wanted)
  game.make(:choose(wanted))
  game.make(:next)
  game
}

// Starts the lesson again, with one made-up card, and plays that. The deck stays as it was.
fn Term.play_lines(edit self, effects: [Effect]) {
  :teaching(day, current) = copy @phase else panic("there's no lesson")
  sheet = card_of("Test", effects)
  quiet = Board { ..current.board, noise: 0 }
  @phase = :teaching(day, Lesson.new([sheet], quiet, day, edit @rng))
  @make(:play(0))
}

test "only a notice that's on offer can be taken, and only in the copy room" {
  var game = offering(:inspection)
  for wanted in Notice.all.filter(it => not game.offer().has(it)) {
    expect game.make(:choose(wanted)) fails :not_on_offer
  }

  game.make(:choose(:inspection))
  game.make(:next)
  expect game.make(:choose(none)) fails :wrong_time
  expect game.notice == :inspection
}

test "Inspection raises the goals that the stars are judged by, and its prep comes after its week" {
  var game = offering(:inspection)
  game.make(:choose(:inspection))
  expect game.goal() == [7, 9, 11] and game.phase is :copying(8)
  game.make(:choose(none))
  expect game.goal() == [5, 7, 9]

  game.make(:choose(:inspection))
  game.make(:next)
  game.play_lines([:teach(:reading, 7), :teach(:sums, 8), :teach(:science, 9), :teach(:science, 2)])
  game.skip_to_copy_room()
  expect game.weeks[1] == Week { goal: [7, 9, 11], taught: [7, 8, 11], notice: :inspection }
  expect game.stars() == 2 and game.phase is :copying(12) and game.notice is none

  game.make(:next)
  expect game.lesson().board == Board { periods: 3, prep: 8 }
}

test "each notice has its own goals and prep, and leaves the cards alone" {
  wanted = each(Notice.all)
  game = monday_under(wanted)
  expect game.deck == offering(wanted).deck
  expect (game.goal(), game.lesson().board.prep) == match wanted {
    :chickenpox => ([2, 4, 6], 8)
    :inspection => ([7, 9, 11], 12)
    :student_teacher => ([5, 7, 9], 6)
    else => ([5, 7, 9], 8)
  }
}

// Each lesson of the week, as its day, cards, periods and noise.
fn timetable(edit game: Term) -> Text {
  var lessons = List<Text>()
  while game.phase is :teaching(day, it) {
    lessons.push("{day.title[..3]} {it.hand.size} {it.board.periods} {it.board.noise}")
    game.make(:next)
  }

  lessons.join(", ")
}

test "each notice has its own timetable, and the week after is as usual" {
  wanted = each(Notice.all)
  var game = monday_under(wanted)
  usual = "Mon 5 3 0, Wed 5 3 0, Fri 5 3 0"
  expect timetable(edit game) == match wanted {
    :school_trip => "Mon 5 5 0, Fri 5 5 0"
    :wet_play => "Mon 5 5 1, Wed 5 5 1, Fri 5 5 1"
    :parents_evening => "Mon 5 3 0, Wed 5 3 0, Fri 5 2 0"
    :chickenpox => "Mon 3 3 0, Wed 3 3 0, Fri 3 3 0"
    :student_teacher => "Mon 7 3 0, Wed 7 3 0, Fri 7 3 0"
    :book_week | :mock_exams | :inspection => usual
  }

  expect game.phase is :copying(_) and game.weeks.map(week => week.notice) == [none, wanted]
  game.make(:next)
  expect game.lesson().board == Board { periods: 3, prep: 8 } and game.goal().sorted() == [7, 9, 10]
  expect timetable(edit game) == usual
}

test "in Wet Play each lesson adds a point of noise, after the usual drop" {
  var game = monday_under(:wet_play)
  long_division = worksheets.originals[6]
  expect game.lesson().opening_board().after_card(long_division.lines).taught == [0, 0, 0]

  (line, ends_at, starts_at) = each((Effect.noise, 3, 3), (Effect.hush(1), 0, 1))
  game.play_lines([line, line])
  expect game.lesson().board.noise == ends_at
  game.make(:next)
  expect game.phase is :teaching(:wednesday, begun) and begun.board.noise == starts_at
}

test "on a School Trip, Friday follows Monday, and the noise drops just 1" {
  var game = monday_under(:school_trip)
  game.play_lines([:teach(:reading, 5), :noise, :noise])
  game.make(:next)
  expect game.phase is :teaching(:friday, _)
  expect game.lesson().board
    == Board { taught: [5, 0, 0], noise: 1, periods: 5, prep: 8, notice: :school_trip }
  game.make(:next)
  expect game.phase is :copying(8)
}

// Returns a term's offers. A keen player plays cards, makes copies and takes notices.
fn offers_seen(seed: u64, is_keen: Bool) -> List<Offer> {
  var game = Term.new(seed), seen = List<Offer>()
  while game.phase is not :over {
    if game.phase is :copying(_) {
      if is_keen {
        game.make(:work(:duplicate, 0)) catch :not_enough_prep {}
        game.make(:choose(game.offer()[seen.size % 2]))
      }

      seen.push(game.offer())
    } else if is_keen {
      game.play_out_lesson()
    }

    game.make(:next)
  }

  seen
}

test "the offers don't depend on how the term is played" {
  seed = u64(each(0..10))
  expect offers_seen(seed, true) == offers_seen(seed, false) and offers_seen(seed, true).size == 7
}

test "term 7 starts as it always did" {
  var game = Term.new(7)
  expect game.goal() == [7, 3, 5]
  expect game.lesson().hand.map(sheet => sheet.title)
    == ["Volcano Model", "Class Play", "Word Search", "Pond Life", "Times Tables"]
  game.skip_to_copy_room()
  expect game.goal() == [5, 7, 9]
}
