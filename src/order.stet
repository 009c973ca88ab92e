// The order that the copy room lays the deck out in. It's kept apart from the deck, because lessons
// shuffle that, and so sorting it would change a numbered term's deals.
must only panic explicitly

import ./card { Card }

// `places` has each card's position in the deck, from left to right.
pub type Order { pub readonly places: List<Size> }

// The deck's own order.
pub fn Order.new(cards: Size) -> Order { Order { places: List.filled_by(cards, at => at) } }

pub fn Order.lay_out(self, deck: [Card]) -> List<Card> {
  proved require deck.size == @places.size

  @places.map(place => deck[place])
}

// Blank sheets come first, and then the cards with the most drawbacks. Ties keep their order.
pub fn Order.worst_first(self, deck: [Card]) -> Order {
  proved require deck.size == @places.size

  Order { places: @places.sorted_by(place => rank(deck[place])) }
}

fn rank(sheet: Card) -> (Bool, Int) {
  (not sheet.lines.is_empty(), -sheet.lines.count(line => line.effect.is_drawback()))
}

// A copy lands just after its parent, both here and in the deck. `at` counts from the left.
pub fn Order.add_copy(edit self, at: Size) {
  proved require at < @places.size

  parent = @places[at]
  @places = @places.map(place => if place > parent { place + 1 } else { place })
  @places.insert(at + 1, parent + 1)
}

// Binning closes the gap, both here and in the deck.
pub fn Order.bin(edit self, at: Size) {
  proved require at < @places.size

  binned = @places.remove(at)
  @places = @places.map(place => if place > binned { place - 1 } else { place })
}
