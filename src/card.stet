// A worksheet card, and what the duplicator does to it.
import ./effect { Effect }
import ./refusal { Refusal }

pub const darkest_ink = 5

pub type Ink = Int where 1 <= it <= darkest_ink
pub data Line { effect: Effect, ink: Ink }

// `lines` runs from the top of the card down. An original is generation 0.
pub data Card { title: Text, lines: List<Line>, generation: Size = 0 }

pub fn Card.drawbacks(self) -> Size { @lines.count(line => line.effect.is_drawback()) }

// No line is fainter than the one at `at`, and every line below it is darker.
pub spec fn is_faintest(lines: [Line], at: Int) -> Bool {
  0 <= at < lines.size
    and every above in 0..at { lines[above].ink >= lines[at].ink }
    and every below in at + 1..lines.size { lines[below].ink > lines[at].ink }
}

// Returns the position of the line that a copy loses, or none for a blank card.
pub fn Card.faintest(self) -> Size? {
  claim (result is none) == @lines.is_empty()
  claim if result is some(at) { is_faintest(@lines, at) }

  if @lines.is_empty() { return none }
  var found = 0
  for at, line in @lines {
    if line.ink <= @lines[found].ink { found = at }
  }

  found
}

// Returns what the duplicator makes of this card, or none for a blank card.
pub fn Card.duplicate(self) -> Card? {
  claim (result is none) == @lines.is_empty()
  claim if result is some(made) { made.title == @title and made.generation == @generation + 1 }
  claim if result is some(made) {
    every at in 0..@lines.size {
      if is_faintest(@lines, at) { made.lines == @lines[..at] + @lines[at + 1..] }
    }
  }

  // The duplicator takes one line, never invents one, and spares a line if any other is fainter.
  claim if result is some(made) {
    made.lines.size == @lines.size - 1
      and every line in made.lines { @lines.has(line) }
      and every line in @lines {
        if @lines.any(other => other.ink < line.ink) { made.lines.has(line) }
      }
  }

  lost = try @faintest()
  var lines = copy @lines
  lines.remove(lost)
  Card { title: @title, lines, generation: @generation + 1 }
}

// Returns the card with one line a step darker.
pub fn Card.retraced(self, at: Size) -> Card {
  claim succeeds == (at < @lines.size and @lines[at].ink < darkest_ink)
  claim if succeeds { is_retraced(result, self, at) }

  line = @lines.get(at) else fail Refusal.no_such_line
  ink = Ink.of(line.ink + 1) else fail Refusal.already_darkest
  var darker = copy self
  darker.lines[at].ink = ink
  darker
}

pub spec fn is_retraced(now: Card, was: Card, chosen: Int) -> Bool {
  now.title == was.title
    and now.generation == was.generation
    and now.lines.size == was.lines.size
    and every at, line in now.lines {
      line.effect == was.lines[at].effect
        and line.ink == was.lines[at].ink + if at == chosen { 1 } else { 0 }
    }
}
