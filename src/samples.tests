// Made-up lines and cards, for the tests in which ink doesn't matter.
import ./card { Card, Line }
import ./effect { Effect }

pub fn lines_of(effects: [Effect]) -> List<Line> { effects.map(effect => Line { effect, ink: 3 }) }

pub fn card_of(title: Str, effects: [Effect]) -> Card { Card { title, lines: lines_of(effects) } }
