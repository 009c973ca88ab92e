// A whole game: eight weeks of lessons, with a visit to the copy room between them.
import random { Rng }
import ./board { Board, BySubject }
import ./card { Card }
import ./goals { Week, weeks_in_term }
import ./lesson { Lesson }
import ./refusal { Refusal }
import ./worksheets

pub const weekly_prep = 6

pub table Day | title: Str {
  monday      | "Monday"
  wednesday   | "Wednesday"
  friday      | "Friday"
}

pub type Phase = teaching(Day, Lesson) | copying(prep: Size) | over

// `next` ends a lesson or a visit to the copy room.
pub type Move = play(in_hand: Size) | next

// `weeks` has the weeks whose lessons are over.
pub type Term {
  pub readonly deck: List<Card>,
  pub readonly weeks: List<Week>,
  pub readonly phase: Phase,
  goals: [BySubject; weeks_in_term],
  rng: Rng,
}
  claim @weeks.size <= weeks_in_term and (@phase is :over) == (@weeks.size == weeks_in_term)

pub fn Term.new(seed: u64) -> Term {
  var rng = random.new(seed)
  deck = worksheets.originals
  term_goals = goals.for_term(edit rng)
  phase = monday(deck, edit rng)
  Term { deck, weeks: [], phase, goals: term_goals, rng }
}

fn monday(deck: [Card], edit rng: Rng) -> Phase {
  :teaching(:monday, Lesson.new(deck, Board { prep: weekly_prep }, edit rng))
}

// The goals of the week that's being taught, or prepared for.
pub fn Term.goal(self) -> BySubject {
  require @phase is not :over

  @goals[@weeks.size]
}

pub fn Term.stars(self) -> Int { @weeks.sum(week => week.stars()) }

// How many lessons and visits to the copy room are still to end, counting the one that's under way.
pub spec fn Term.stages_left(self) -> Int {
  stages_to_end_of_term = 4 * (weeks_in_term - @weeks.size)
  match @phase {
    :copying(_) => stages_to_end_of_term
    :teaching(day, _) => stages_to_end_of_term - 1 - Int(day)
    :over => 0
  }
}

// This is the only way that a term changes.
pub fn Term.make(edit self, move: Move) {
  claim if fails { identical(self, old self) }

  // Moving on is always allowed, and is the only thing that brings the report card nearer.
  claim (@stages_left() == 0) == (@phase is :over)
  claim if move is :next and old @phase is not :over {
    succeeds and @stages_left() == (old self).stages_left() - 1
  } else {
    @stages_left() == (old self).stages_left()
  }

  // Teaching never changes the deck.
  claim @deck == old @deck

  // Friday's board goes on the record as it stood, and nothing else ever changes the record.
  claim if move is :next and old @phase is :teaching(:friday, last) {
    @weeks == old @weeks + [Week { goal: (old self).goal(), taught: last.board.taught }]
  } else {
    @weeks == old @weeks
  }

  match move {
    :play(at) => @play(at)
    :next => @move_on()
  }
}

fn Term.play(edit self, at: Size) {
  if edit @phase is :teaching(_, current) { current.play(at) } else { fail Refusal.wrong_time }
}

fn Term.move_on(edit self) {
  match @phase {
    :teaching(:monday, ended) => @start_lesson(:wednesday, ended.board)
    :teaching(:wednesday, ended) => @start_lesson(:friday, ended.board)
    :teaching(:friday, ended) => @end_week(ended.board)
    :copying(_) => @phase = monday(@deck, edit @rng)
    :over => fail Refusal.wrong_time
  }
}

// The class settles a little between lessons.
fn Term.start_lesson(edit self, day: Day, left: Board) {
  require @phase is not :over

  settled = Board { ..left, noise: max(left.noise - 1, 0) }
  @phase = :teaching(day, Lesson.new(@deck, settled, edit @rng))
}

fn Term.end_week(edit self, left: Board) {
  require @phase is not :over

  @weeks.push(Week { goal: @goal(), taught: left.taught })
  @phase = if @weeks.size == weeks_in_term { :over } else { :copying(left.prep) }
}
