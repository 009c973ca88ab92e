// One hand of cards, played in the classroom.
import random { Rng }
import ./board { Board }
import ./card { Card }
import ./notice { added_noise, cards_dealt, periods }
import ./refusal { Refusal }
import ./usual_week { Day }

// A card that's been played is in neither the hand nor the pile, so a lesson can't go on forever.
pub type Lesson { pub readonly board: Board, pub readonly hand: List<Card>, pile: List<Card> }
  // Cards that are owed are drawn at once, so none are carried over to the next play.
  claim @board.draws == 0

// Shuffles the whole deck and deals a hand. The lesson carries on from `board`, with new periods.
pub fn Lesson.new(deck: [Card], board: Board, day: Day, edit rng: Rng) -> Lesson {
  proved require board.draws == 0
  claim result.starts(deck, board, day)

  var pile = copy deck
  rng.shuffle(edit pile)
  hand = pile.split_off(pile.size - min(cards_dealt(board.notice), pile.size))
  noise = board.noise + added_noise(board.notice)
  Lesson { board: Board { ..board, noise, periods: periods(board.notice, day) }, hand, pile }
}

pub spec fn Lesson.cards_left(self) -> Int { @hand.size + @pile.size }

// A deck can hold cards that are just alike, so the claims count them.
pub spec fn Lesson.unplayed(self, sheet: Card) -> Int {
  @hand.count_of(sheet) + @pile.count_of(sheet)
}

// No card is left to play more often than the deck has it.
pub spec fn Lesson.is_dealt_from(self, deck: [Card]) -> Bool {
  every sheet: Card { @unplayed(sheet) <= deck.count_of(sheet) }
}

// Five cards are in the hand, the rest of the deck is in the pile, and there are three periods,
// unless the week's notice says otherwise.
pub spec fn Lesson.starts(self, deck: [Card], board: Board, day: Day) -> Bool {
  (cards, length, more_noise) = match board.notice {
    some(:school_trip) => (5, 5, 0)
    some(:wet_play) => (5, 5, 1)
    some(:parents_evening) if day is :friday => (5, 2, 0)
    some(:chickenpox) => (3, 3, 0)
    some(:student_teacher) => (7, 3, 0)
    else => (5, 3, 0)
  }

  @hand.size == min(cards, deck.size)
    and @cards_left() == deck.size
    and every sheet: Card { @unplayed(sheet) == deck.count_of(sheet) }
    and @board.periods == length
    and @board.noise == board.noise + more_noise
    and @board == Board { ..board, periods: @board.periods, noise: @board.noise }
}

// The card at `at` has left the hand and the others keep their places. After them come the `owed`
// cards from the end of the pile, or all that it had.
pub spec fn Lesson.has_played(self, was: Lesson, at: Int, owed: Int) -> Bool {
  kept = max(was.pile.size - owed, 0)
  @hand == was.hand[..at] + was.hand[at + 1..] + was.pile[kept..] and @pile == was.pile[..kept]
}

// One `played` has been used up, and no other card has been lost or gained.
pub spec fn Lesson.has_used_up(self, was: Lesson, played: Card) -> Bool {
  @cards_left() == was.cards_left() - 1 and every sheet: Card {
    @unplayed(sheet) == was.unplayed(sheet) - Int(sheet == played)
  }
}

pub spec fn Lesson.can_play(self, at: Int) -> Bool { @board.periods > 0 and 0 <= at < @hand.size }

pub fn Lesson.is_over(self) -> Bool {
  claim result == not @can_play(0)

  @board.periods == 0 or @hand.is_empty()
}

// The card's period is spent before its first line resolves.
pub fn Lesson.opening_board(self) -> Board {
  require @board.periods > 0

  Board { ..@board, periods: @board.periods - 1 }
}

pub fn Lesson.play(edit self, at: Size) {
  claim succeeds == (old self).can_play(at)
  claim if fails { identical(self, old self) }
  claim if succeeds { @has_used_up(old self, (old @hand)[at]) }
  claim if succeeds {
    paid_for = Board { ..old @board, periods: old @board.periods - 1 }
    resolved = paid_for.after_card((old @hand)[at].lines)
    @board == Board { ..resolved, draws: 0 } and @has_played(old self, at, resolved.draws)
  }

  if @board.periods == 0 { fail Refusal.no_periods }
  if at >= @hand.size { fail Refusal.no_such_card }

  after = @opening_board().after_card(@hand[at].lines)
  @hand.remove(at)
  drawn = @pile.split_off(@pile.size - min(after.draws, @pile.size))
  @hand.append(drawn)
  @board = Board { ..after, draws: 0 }
}
