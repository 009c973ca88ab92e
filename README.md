# Fading Purple Copies

A deck-building solitaire for the terminal. You're a teacher with ten worksheets, a hand-cranked
duplicator and eight weeks of goals to meet. The only way to gain cards is to copy your own, and
every copy loses its faintest line. Retrace the good lines, breed away the bad ones, and see what
the head teacher writes on your report card.

    ┌Class Play────┐      ┌Class Play────┐
    │3▄ Next twice │      │3▄ Next twice │    The number is the line's ink,
    │2▂ Noise +1  ×│ ═══▷ │3▄ Reading +4 │    and × marks a drawback.
    │3▄ Reading +4 │      │              │
    └────────copy 2┘      └────────copy 3┘    Now it's the reading that happens twice.

## Playing
It needs a terminal of at least 80 by 24. The first screen gives the rules.

    stet build
    tmp/main             # a new term
    tmp/main --seed 7    # term no. 7, which always has the same inks and goals

| Where | Keys |
|-|-|
| In class | ← → choose a card, Enter or Space plays it, n ends the lesson |
| In the copy room | ← → choose a card, ↑ ↓ choose a line, r retraces, c copies, b bins, u undoes, n starts next week |
| At the report card | a starts another term |
| Anywhere | ? shows the rules, q quits |

## What's proved
- A copy has exactly its parent's lines, in order, minus the faintest, and a tie goes to the lowest
  line. The card that joins the deck is the one that the rules previewed, and its parent is unchanged.
- A card that's played resolves the lines that it has, and no others, from top to bottom. Each line
  starts where the one above left off. A card with no drawbacks never sets the class back.
- The deck only changes by copying, binning or retracing the chosen card, and never has fewer than
  ten cards. Every card in a hand is one of the deck's.
- Retracing darkens the chosen line by one step, and changes no other.
- A job in the copy room is done just when it's possible and there's prep for it, and is paid for
  once. A move that's refused changes nothing.
- Moving on is never refused before the report card, and always brings it a step nearer. Each play
  leaves one card fewer to play in that lesson.
- Friday's board goes on the record unchanged, and the stars count just the goals that were met.

The proofs are of the rules, and cover the calls that return.

## What's only tested
- How much each effect does, against a plain model, and how the stars add up to grades.
- The keys, undo and all of the drawing. That includes that the preview on the screen looks just like
  the copy that lands on the desk, and that whole terms of random keys don't crash.
- The balance. A simulated player who never copies, or copies blindly, usually gets a D, and one who
  breeds cards while looking a single copy ahead usually gets a B.

## The code
| In src/ | What it has |
|-|-|
| effect, card, worksheets | Lines, copying and retracing, and the ten originals |
| board, lesson | Resolving a card, and playing a hand |
| goals, term, refusal, report | The weeks, the moves and the grades |
| app | What each key does |
| view, paint, classroom, copy_room, report_card, help | The screens |
