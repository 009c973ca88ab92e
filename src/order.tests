import ./effect { Effect }
import ./samples { card_of }

// Each card has a letter for its title. In a pattern, x is a drawback and + is a good line.
fn deck_of(patterns: [Str]) -> List<Card> {
  List.filled_by(patterns.size, at => {
    effects = patterns[at].bytes.map(mark => if mark == 'x' { Effect.noise } else { Effect.draw })
    card_of("abcdefgh"[at..at + 1], effects)
  })
}

fn titles(order: Order, deck: [Card]) -> Text {
  order.lay_out(deck).map(sheet => sheet.title).join("")
}

test "blank sheets come first, and then the cards with the most drawbacks" {
  deck = deck_of(["+", "x++++", "", "xxxxx", "+xx", ""])
  expect titles(Order.new(6), deck) == "abcdef"
  expect titles(Order.new(6).worst_first(deck), deck) == "cfdeba"
}

test "cards that tie keep the order that they were shown in, and not the deck's" {
  deck = deck_of(["x", "x+", "xx", "", "", "+x"])
  expect titles(Order { places: [5, 4, 3, 2, 1, 0] }.worst_first(deck), deck) == "edcfba"
}

test "a copy lands just after its parent, and binning closes the gap" {
  var deck = deck_of(["+", "xx", "x"]), order = Order.new(3).worst_first(deck)
  expect titles(order, deck) == "bca"

  deck.insert(2, Card { title: "B", lines: [] })
  order.add_copy(0)
  expect titles(order, deck) == "bBca"

  deck.remove(1)
  order.bin(0)
  expect titles(order, deck) == "Bca"
}
