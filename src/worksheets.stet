// The ten cards that the teacher starts with.
import random { Rng }
import ./card { Card, Ink, Line, darkest_ink }
import ./effect { Effect }

// The originals come out a little differently each term, so a line's ink may be a step off. None is
// printed in the darkest ink, so that a good line can always be retraced past a drawback.
pub fn print(edit rng: Rng) -> List<Card> {
  claim result.size == originals.size

  var deck = originals
  for edit sheet in deck {
    for edit line in sheet.lines {
      line.ink = rng.between(max(line.ink - 1, 1), min(line.ink + 1, darkest_ink - 1))
    }
  }

  deck
}

fn worksheet(title: Str, lines: [(Ink, Effect)]) -> Card {
  Card { title, lines: lines.map(((ink, effect)) => Line { effect, ink }) }
}

pub const originals: List<Card> = [
  worksheet("Spelling Bee", [
    (2, :teach(:reading, 3)),
    (3, :noise),
    (4, :teach(:reading, 2)),
    (1, :marking),
  ]),
  worksheet("Times Tables", [
    (3, :teach(:sums, 2)),
    (2, :next_twice),
    (3, :noise),
    (4, :teach(:sums, 2)),
    (1, :muddle(:reading, 1)),
  ]),
  worksheet("Volcano Model", [
    (3, :noise),
    (2, :teach(:science, 5)),
    (2, :overrun),
    (3, :teach(:science, 2)),
  ]),
  worksheet("Silent Reading", [
    (3, :hush(2)),
    (2, :teach(:reading, 3)),
    (2, :muddle(:sums, 1)),
    (3, :overrun),
  ]),
  worksheet("Pop Quiz", [(3, :teach(:sums, 2)), (1, :extra_period), (3, :noise), (2, :marking)]),
  worksheet("Pond Life", [
    (4, :teach(:science, 2)),
    (2, :draw),
    (2, :stop),
    (3, :teach(:science, 2)),
    (1, :teach(:reading, 1)),
  ]),
  worksheet("Long Division", [
    (3, :stop_if_noisy),
    (3, :teach(:sums, 5)),
    (2, :muddle(:science, 2)),
    (1, :marking),
  ]),
  worksheet("Word Search", [
    (3, :teach(:reading, 2)),
    (2, :extra_prep),
    (2, :muddle(:science, 1)),
    (1, :draw),
    (3, :noise),
  ]),
  worksheet("Class Play", [
    (2, :next_twice),
    (3, :noise),
    (3, :teach(:reading, 4)),
    (1, :overrun),
    (2, :muddle(:sums, 2)),
  ]),
  worksheet("Weather Chart", [
    (3, :teach(:science, 3)),
    (1, :teach(:sums, 2)),
    (2, :muddle(:reading, 2)),
    (3, :hush(1)),
  ]),
]
