// The order that the copy room lays the deck out in. It's kept apart from the deck, because lessons
// shuffle that, and so sorting it would change a numbered term's deals.
must only panic explicitly

import ./card { Card }

// `places` has each card's position in the deck, from left to right.
pub type Order { pub readonly places: List<Size> }
  // There's a place for each card and no two are the same, so every card is laid out just once.
  claim every place in @places { place < @places.size }
  claim every at, place in @places {
    every earlier in 0..at { @places[earlier] != place }
  }

// The deck's own order.
pub fn Order.new(cards: Size) -> Order {
  claim result.places == range_list(0, cards)

  Order { places: List.filled_by(cards, at => at) }
}

pub fn Order.lay_out(self, deck: [Card]) -> List<Card> {
  proved require deck.size == @places.size
  claim result.size == deck.size and every at, place in @places { result[at] == deck[place] }

  @places.map(place => deck[place])
}

spec fn is_worse(sheet: Card, other: Card) -> Bool {
  if sheet.lines.is_empty() or other.lines.is_empty() { return not other.lines.is_empty() }
  sheet.lines.count(line => line.effect.is_drawback())
    > other.lines.count(line => line.effect.is_drawback())
}

// No card is worse than one to its left.
pub spec fn Order.is_worst_first(self, deck: [Card]) -> Bool {
  deck.size == @places.size and @places.sorted((a, b) => is_worse(deck[a], deck[b]))
}

// Blank sheets come first, and then the cards with the most drawbacks. Ties keep their order.
pub fn Order.worst_first(self, deck: [Card]) -> Order {
  proved require deck.size == @places.size
  claim result.places.size == deck.size and result.is_worst_first(deck)
  claim keeps_ties(result.places, @places, (a, b) => is_worse(deck[a], deck[b]))
  claim (result == self) == @is_worst_first(deck)

  Order { places: @places.sorted_by(place => rank(deck[place])) }
}

fn rank(sheet: Card) -> (Bool, Int) { (not sheet.lines.is_empty(), -sheet.drawbacks()) }

// A copy lands just after its parent, both here and in the deck. `at` counts from the left.
pub fn Order.add_copy(edit self, at: Size) {
  proved require at < @places.size
  claim @places.size == old @places.size + 1 and @places[at + 1] == (old @places)[at] + 1
  claim every was_at, place in old @places {
    @places[was_at + Int(was_at > at)] == place + Int(place > (old @places)[at])
  }

  parent = @places[at]
  @places = @places.map(place => if place > parent { place + 1 } else { place })
  @places.insert(at + 1, parent + 1)
}

// Binning closes the gap, both here and in the deck.
pub fn Order.bin(edit self, at: Size) {
  proved require at < @places.size
  claim @places.size == old @places.size - 1
  claim every now_at, place in @places {
    was = (old @places)[now_at + Int(now_at >= at)]
    place == was - Int(was > (old @places)[at])
  }

  binned = @places.remove(at)
  @places = @places.map(place => if place > binned { place - 1 } else { place })
}
