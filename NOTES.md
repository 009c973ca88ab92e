# Notes

## Open questions about the spec
- **Can a card leave the deck?** The spec only says how cards are gained. Without a way out, the
  flawed originals would be dealt all term, so a card can be binned while ten others remain.
- **Does ink change how strong an effect is?** Here it doesn't. It only decides which line a copy
  loses, and a copy's lines are as dark as its parent's.
- **Can the teacher lose before the term ends?** Here a missed goal only costs its star, so every
  term reaches its report card.

## Rules that must always hold
1. A copy has exactly its parent's lines, in order, minus the faintest. Of equally faint lines, the
   lowest on the card goes.
2. The copy that I get is the one that the preview showed.
3. A card's effects resolve from top to bottom, and a line that has vanished does nothing.
4. I only gain a card by copying one of my own, and I only lose one by binning it.
5. Retracing darkens the line that I chose, and changes no other.
6. I never spend prep that I don't have, and a move that's refused costs me nothing.
7. I can always get to the end of term, and the report card counts just the goals that I met.
