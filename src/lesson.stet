// One hand of cards, played in the classroom.
import random { Rng }
import ./board { Board }
import ./card { Card }
import ./refusal { Refusal }

pub const hand_size = 5
pub const periods_per_lesson = 3

// A card that's been played is in neither the hand nor the pile, so a lesson can't go on forever.
pub type Lesson { pub readonly board: Board, pub readonly hand: List<Card>, pile: List<Card> }

// Shuffles the whole deck and deals a hand. The lesson carries on from `board`, with new periods.
pub fn Lesson.new(deck: [Card], board: Board, edit rng: Rng) -> Lesson {
  claim result.cards_left() == deck.size
  claim result.holds_only(deck)

  var pile = copy deck
  rng.shuffle(edit pile)
  hand = pile.split_off(pile.size - min(hand_size, pile.size))
  Lesson { board: Board { ..board, periods: periods_per_lesson }, hand, pile }
}

pub spec fn Lesson.cards_left(self) -> Int { @hand.size + @pile.size }

pub spec fn Lesson.holds_only(self, deck: [Card]) -> Bool {
  every held in @hand { deck.has(held) } and every waiting in @pile { deck.has(waiting) }
}

pub fn Lesson.is_over(self) -> Bool { @board.periods == 0 or @hand.is_empty() }

// The card's period is spent before its first line resolves.
pub fn Lesson.opening_board(self) -> Board {
  require @board.periods > 0

  Board { ..@board, periods: @board.periods - 1 }
}

pub fn Lesson.play(edit self, at: Size) {
  claim succeeds == (old @board.periods > 0 and at < old @hand.size)
  claim if fails { identical(self, old self) }
  claim if succeeds { @cards_left() == (old self).cards_left() - 1 }
  claim if succeeds {
    @board == Board { ..(old self).opening_board().after_card((old @hand)[at].lines), draws: 0 }
  }

  if @board.periods == 0 { fail Refusal.no_periods }
  if at >= @hand.size { fail Refusal.no_such_card }

  after = @opening_board().after_card(@hand[at].lines)
  @hand.remove(at)
  drawn = @pile.split_off(@pile.size - min(after.draws, @pile.size))
  @hand.append(drawn)
  @board = Board { ..after, draws: 0 }
}
