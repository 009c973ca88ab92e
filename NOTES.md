# Notes

## Open questions about the spec
None.

## Rules that must always hold
1. A copy has exactly its parent's lines, in order, minus the faintest. Of equally faint lines, the
   lowest on the card goes.
2. I get what I was shown: a copy is the one in the preview, and under any notice, playing a card does
   what the forecast said.
3. A card's effects resolve from top to bottom, and a line that has vanished does nothing.
4. I only gain a card by copying one of my own, only lose one by binning it, and only alter one by
   retracing it. Sorting does none of those, and never costs prep.
5. Sorted or not, r, c and b act on the card that's shown as selected. Retracing darkens the line that I
   chose, and changes no other.
6. I never spend prep that I don't have, and a move that's refused costs me nothing.
7. I can always get to the end of term, and the report card counts just the goals that I met.
8. A week is played under just the notice that was shown as taken when I started it, and that
   notice's rules end with the week.
9. The best worksheet is a card of my deck that teaches something, and there is one whenever my deck
   has such a card.
10. The same keys in a numbered term give the same inks, goals, deals, results, stars and grades in
    every version.
11. The number that's printed when I leave starts the term that I was in.

## Other rules
README.md has the main rules, and says what each notice changes.
- The goals rise from week to week, and a surplus counts for nothing. A missed goal only costs its star,
  so nobody loses early.
- Each lesson shuffles the whole deck afresh, and each week starts quiet, with nothing taught.
- Nothing on the board goes below 0, so a loss costs nothing when there's nothing to lose.
- "Next twice" doubles the line just below it. "Stop here" skips every line below it, and "Quiet only"
  does so if there's any noise at that moment. Drawn cards arrive once the card has resolved.
- Prep that isn't spent is lost. Week 8 still shows prep, though no copy room follows it.
- A line is good or bad by itself, so "Next twice" is a good line even when it doubles a drawback.
  Each line that's marked × counts as one drawback, even if it's doubled or never reached.
- Ink runs from 1 to 5. Each term prints the originals' lines up to a step lighter or darker, and
  never at 5, so any card can be bred down to just its good lines. Ink doesn't affect a line's
  strength, and a copy's lines are as dark as its parent's.
- A card with one line makes a blank copy, which can be played or binned but not copied.
- A+ needs all of the stars, A 85%, B 70%, C 55% and D 40%, for a subject and for the term alike.
- Ctrl-C quits at once, without asking.
- A game key that's pressed with Alt or Ctrl does nothing, even where any key would do.
- While the window is under 80 by 24 the game is hidden and takes no keys, though Ctrl-C still quits.
- Any TERM that starts with "linux" counts as the Linux console, and gets no color whatever COLORTERM says.
- "Another term" is the one with the next number.

### Under a notice
- "More" and "less" apply each time that a teaching line happens. Noise eats into "2 more": in Book
  Week, Reading +1 teaches 1 at a noise of 2, and nothing at 3.
- In Mock Exams a doubled line still counts as one of the two, and "Next twice" does nothing if it's
  the second.
- On a School Trip, noise drops just 1 between Monday and Friday.
- No notice changes what's printed on a card.
- The copy room names both notices, ticks the one that's taken, and shows next week's goals as it
  changes them. The chalkboard names the week's notice, and it and the forecast say where that
  changes a result. The report card lists each week's notice.
