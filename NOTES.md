# Notes

## Open questions about the spec
- **Can a card leave the deck?** The spec only says how cards are gained. Without a way out, the
  flawed originals would be dealt all term, so a card can be binned while ten others remain.
- **Does ink change how strong an effect is?** Here it doesn't. It only decides which line a copy
  loses, and a copy's lines are as dark as its parent's.
- **Can the teacher lose before the term ends?** Here a missed goal only costs its star, so every
  term reaches its report card.
- **Should a term be saved?** Here it isn't, so Ctrl-C or a closed terminal loses it without a question.
- **Is "Next twice" a drawback when it doubles one?** Here a line is good or bad by itself. So the
  copy room warns "That's a good line!" even when losing it would improve the card.
- **Should prep count in the last week?** Here it's still shown and forecast, though no copy room
  follows, so Prep +1 and Prep -1 make no difference then.

## Rules that must always hold
1. A copy has exactly its parent's lines, in order, minus the faintest. Of equally faint lines, the
   lowest on the card goes.
2. The copy that I get is the one that the preview showed.
3. A card's effects resolve from top to bottom, and a line that has vanished does nothing.
4. I only gain a card by copying one of my own, and I only lose one by binning it.
5. Retracing darkens the line that I chose, and changes no other.
6. I never spend prep that I don't have, and a move that's refused costs me nothing.
7. I can always get to the end of term, and the report card counts just the goals that I met.

## Other rules
- The term has 8 weeks of 3 lessons. Each week has a goal in Reading, Sums and Science, and the goals
  rise. Each one that's met on Friday earns a star, and a surplus counts for nothing.
- Each lesson shuffles the whole deck, deals 5 cards and has 3 periods. A card's period is spent
  before its first line, and no card is played twice in a lesson. A lesson may be ended early.
- Each point of noise takes 1 off every teaching line. Noise drops by 1 between lessons, and each week
  starts quiet.
- Nothing on the board goes below 0, so a loss costs nothing when there's nothing to lose.
- "Next twice" doubles the line just below it. "Stop here" skips every line below it, and "Quiet only"
  does so if there's any noise at that moment. Drawn cards arrive once the card has resolved.
- The copy room opens after every week but the last, with 8 prep as changed by that week's cards.
  Retracing costs 1, copying 2 and binning 1. Prep that isn't spent is lost.
- Ink runs from 1 to 5. Each term prints the originals' lines up to a step lighter or darker, and
  never at 5, so any card can be bred down to just its good lines.
- A card with one line makes a blank copy, which can be played or binned but not copied.
- Jobs can be undone until the next week starts. Plays can't.
- A+ needs all of the stars, A 85%, B 70%, C 55% and D 40%, for a subject and for the term alike.
- Quitting mid-term, ending a lesson early and leaving prep unspent each need a y. Ctrl-C quits at once.
- A game key that's pressed with Alt or Ctrl does nothing, even where any key would do.
- While the window is under 80 by 24 the game is hidden and takes no keys, though Ctrl-C still quits.
- A term isn't saved. "Another term" is the one with the next number.
