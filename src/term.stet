// A whole game: eight weeks of lessons, with a visit to the copy room between them.
import random { Rng }
import ./board { Board, BySubject }
import ./card { Card, is_retraced }
import ./goals { Usual, Week, weeks_in_term }
import ./lesson { Lesson }
import ./notice { Notice, day_after_monday, starting_prep }
import ./offers { Offer }
import ./refusal { Refusal }
import ./usual_week { Day }
import ./worksheets

pub const smallest_deck = 10

pub type Phase = teaching(Day, Lesson) | copying(prep: Size) | over

// `choose` takes a notice for the coming week, or neither. `next` ends a lesson or a visit to the
// copy room.
pub type Move = play(in_hand: Size) | work(Job, in_deck: Size) | choose(Notice?) | next

// What can be done to a card in the copy room.
pub type Job = retrace(line: Size) | duplicate | bin

pub table cost(job: Job) -> Size {
  :retrace(_) => 1
  :duplicate  => 2
  :bin        => 1
}

// `weeks` has the weeks whose lessons are over. `notice` is for the week that's being taught, or
// prepared for.
pub type Term {
  pub readonly seed: u64,
  pub readonly deck: List<Card>,
  pub readonly weeks: List<Week>,
  pub readonly phase: Phase,
  pub readonly notice: Notice?,
  goals: [Usual; weeks_in_term],
  rng: Rng,
}
  claim @weeks.size <= weeks_in_term and (@phase is :over) == (@weeks.size == weeks_in_term)
  claim if @phase is :copying(_) { @weeks.size > 0 }
  claim @deck.size >= 10
  // A week only has a notice that was offered for it, and its cards are played under just that one.
  claim if @notice is some(taken) {
    0 < @weeks.size < weeks_in_term and offers.for_week(@seed, @weeks.size + 1).has(taken)
  }
  claim if @phase is :teaching(_, current) { current.board.notice == @notice }
  // Every card that's dealt or drawn is one of the deck's, and none is there twice.
  claim if @phase is :teaching(_, current) { current.is_dealt_from(@deck) }
  // Whatever is added later, the goals are fixed, the record only grows, and the deck only changes
  // in the copy room, for prep.
  claim every pub method {
    @seed == old @seed
      and @goals == old @goals
      and (old @weeks).is_prefix_of(@weeks)
      and (@deck == old @deck
        or (old @phase is :copying(had) and @phase is :copying(left) and left < had))
  }

pub fn Term.new(seed: u64) -> Term {
  claim result.seed == seed and result.deck.size == 10 and result.weeks.is_empty()
  claim result.notice is none and is_fresh_monday(result.phase, result.deck, none)

  var rng = random.new(seed)
  deck = worksheets.print(edit rng)
  term_goals = goals.for_term(edit rng)
  phase = monday(deck, none, edit rng)
  Term { seed, deck, weeks: [], phase, notice: none, goals: term_goals, rng }
}

fn monday(deck: [Card], notice: Notice?, edit rng: Rng) -> Phase {
  start = Board { prep: starting_prep(notice), notice }
  :teaching(:monday, Lesson.new(deck, start, :monday, edit rng))
}

// Nothing has been taught, no noise is left over, and the whole deck has just been dealt.
pub spec fn is_fresh_monday(phase: Phase, deck: [Card], notice: Notice?) -> Bool {
  prep = match notice {
    some(:student_teacher) => 6
    some(:inspection) => 12
    else => 8
  }

  phase is :teaching(:monday, first) and first.starts(deck, Board { prep, notice }, :monday)
}

// The goals of the week that's being taught, or prepared for.
pub fn Term.goal(self) -> BySubject {
  require @phase is not :over
  claim every at in 0..3 {
    result[at] - @goals[@weeks.size][at] == match @notice {
      some(:chickenpox) => -3
      some(:inspection) => 2
      else => 0
    }
  }

  goals.under(@notice, @goals[@weeks.size])
}

// The two notices that the copy room offers for the coming week.
pub fn Term.offer(self) -> Offer {
  require @phase is :copying(_)
  claim result == offers.for_week(@seed, @weeks.size + 1)

  offers.for_week(@seed, @weeks.size + 1)
}

pub fn Term.stars(self) -> Int {
  claim result == @weeks.sum(week => [0, 1, 2].count(at => week.taught[at] >= week.goal[at]))

  @weeks.sum(week => week.stars())
}

// The copy that the card at `at` would make. A blank card makes none.
pub fn Term.preview(self, at: Size) -> Card? {
  claim if at < @deck.size { result == @deck[at].duplicate() }

  (try @deck.get(at)).duplicate()
}

// How many lessons and visits to the copy room are still to end, counting the one that's under way.
// It counts every Wednesday, so a School Trip passes two stages at once.
pub spec fn Term.stages_left(self) -> Int {
  stages_to_end_of_term = 4 * (weeks_in_term - @weeks.size)
  match @phase {
    :copying(_) => stages_to_end_of_term
    :teaching(day, _) => stages_to_end_of_term - 1 - Int(day)
    :over => 0
  }
}

spec fn can_do(job: Job, deck: [Card], at: Int) -> Bool {
  0 <= at < deck.size and match job {
    :retrace(line) => line < deck[at].lines.size and deck[at].lines[line].ink < 5
    :duplicate => deck[at].lines.size > 0
    :bin => deck.size > 10
  }
}

// This is the only way that a term changes.
pub fn Term.make(edit self, move: Move) {
  claim if fails { identical(self, old self) }

  // Moving on is always allowed, and is the only thing that brings the report card nearer.
  claim (@stages_left() == 0) == (@phase is :over)
  claim if move is :next and old @phase is not :over {
    skips_wednesday = old @notice is some(:school_trip) and old @phase is :teaching(:monday, _)
    succeeds and @stages_left() == (old self).stages_left() - if skips_wednesday { 2 } else { 1 }
  } else {
    @stages_left() == (old self).stages_left()
  }

  // Only a job changes the deck, and then only at the card that was chosen.
  claim if move is not :work(..) { @deck == old @deck }
  claim if succeeds and move is :work(:duplicate, at) {
    (old self).preview(at) is some(shown)
      and @deck == (old @deck)[..at + 1] + [shown] + (old @deck)[at + 1..]
  }

  claim if succeeds and move is :work(:bin, at) {
    @deck == (old @deck)[..at] + (old @deck)[at + 1..]
  }

  claim if succeeds and move is :work(:retrace(line), at) {
    @deck == (old @deck)[..at] + [@deck[at]] + (old @deck)[at + 1..]
      and is_retraced(@deck[at], (old @deck)[at], line)
  }

  // Any card in the hand can be played while there's a period left.
  claim if move is :play(at) {
    succeeds == (old @phase is :teaching(_, was) and was.can_play(at))
  }

  // Playing a card uses it up, resolves its lines on the week's board, and draws what they owe.
  claim if succeeds and move is :play(at) and old @phase is :teaching(_, was) {
    resolved = was.opening_board().after_card(was.hand[at].lines)
    @phase is :teaching(_, now)
      and now.has_used_up(was, was.hand[at])
      and now.board == Board { ..resolved, draws: 0 }
      and now.has_played(was, at, resolved.draws)
  }

  // A job is done just when it's possible and there's prep to pay for it, and it's paid for once.
  claim if move is :work(job, at) {
    succeeds == (old @phase is :copying(had) and had >= cost(job) and can_do(job, old @deck, at))
  }

  claim if succeeds and move is :work(job, _) {
    old @phase is :copying(had) and @phase is :copying(left) and left == had - cost(job)
  }

  // In the copy room, either notice or neither can always be chosen, and nothing else changes.
  claim if move is :choose(wanted) {
    succeeds
      == (old @phase is :copying(_)
        and (wanted is none or (wanted is some(taken) and (old self).offer().has(taken))))
  }

  claim if succeeds and move is :choose(wanted) {
    identical(self, Term { ..old self, notice: wanted })
  }

  // Otherwise the notice stays until its week ends, and the next visit starts with neither.
  claim if move is not :choose(_) {
    @notice == if @weeks.size == old @weeks.size { old @notice } else { none }
  }

  // A week's work carries over to its next lesson, less a point of noise. Its prep goes on to the
  // copy room, and nothing goes on to the next week.
  claim if move is :next and old @phase is :teaching(:monday | :wednesday, ended) {
    @phase is :teaching(day, begun)
      and begun.starts(@deck, Board { ..ended.board, noise: max(ended.board.noise - 1, 0) }, day)
  }

  claim if move is :next and old @phase is :teaching(:friday, last) {
    @phase is :over or (@phase is :copying(given) and given == last.board.prep)
  }

  claim if move is :next and old @phase is :copying(_) {
    is_fresh_monday(@phase, @deck, old @notice)
  }

  // The goal that's given in the copy room is the one that Friday uses, and only choosing changes
  // it.
  claim if move is not :choose(_) and @weeks.size == old @weeks.size and @phase is not :over {
    @goal() == (old self).goal()
  }

  // Friday's board goes on the record as it stood, and nothing else ever changes the record.
  claim if move is :next and old @phase is :teaching(:friday, last) {
    @weeks
      == old @weeks
        + [Week { goal: (old self).goal(), taught: last.board.taught, notice: old @notice }]
  } else {
    @weeks == old @weeks
  }

  match move {
    :play(at) => @play(at)
    :work(job, at) => @work(job, at)
    :choose(wanted) => @choose(wanted)
    :next => @move_on()
  }
}

fn Term.play(edit self, at: Size) {
  if edit @phase is :teaching(_, current) { current.play(at) } else { fail Refusal.wrong_time }
}

// A copy goes into the deck just after its parent.
fn Term.work(edit self, job: Job, at: Size) {
  :copying(prep) = @phase else fail Refusal.wrong_time
  if at >= @deck.size { fail Refusal.no_such_card }
  left = Size.of(prep - cost(job)) else fail Refusal.not_enough_prep
  match job {
    :retrace(line) => @deck[at] = @deck[at].retraced(line)
    :duplicate => @deck.insert(at + 1, @preview(at) else fail Refusal.blank_card)
    :bin if @deck.size == smallest_deck => fail Refusal.deck_too_small
    :bin => _ = @deck.remove(at)
  }

  @phase = :copying(left)
}

fn Term.choose(edit self, wanted: Notice?) {
  if @phase is not :copying(_) { fail Refusal.wrong_time }
  if wanted is some(taken) and not @offer().has(taken) { fail Refusal.not_on_offer }
  @notice = wanted
}

fn Term.move_on(edit self) {
  match @phase {
    :teaching(:monday, ended) => @start_lesson(day_after_monday(@notice), ended.board)
    :teaching(:wednesday, ended) => @start_lesson(:friday, ended.board)
    :teaching(:friday, ended) => @end_week(ended.board)
    :copying(_) => @phase = monday(@deck, @notice, edit @rng)
    :over => fail Refusal.wrong_time
  }
}

// The class settles a little between lessons.
fn Term.start_lesson(edit self, day: Day, left: Board) {
  require @phase is not :over
  proved require left.draws == 0 and left.notice == @notice

  settled = Board { ..left, noise: max(left.noise - 1, 0) }
  @phase = :teaching(day, Lesson.new(@deck, settled, day, edit @rng))
}

fn Term.end_week(edit self, left: Board) {
  require @phase is not :over

  @weeks.push(Week { goal: @goal(), taught: left.taught, notice: @notice })
  @notice = none
  @phase = if @weeks.size == weeks_in_term { :over } else { :copying(left.prep) }
}
