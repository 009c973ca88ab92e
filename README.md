# Fading Purple Copies

A deck-building solitaire for the terminal. You're a teacher with ten worksheets, a hand-cranked
duplicator and eight weeks of goals to meet. The only way to gain cards is to copy your own, and
every copy loses its faintest line. Retrace the good lines, breed away the bad ones, and see what
the head teacher writes on your report card.

    ┌Class Play────┐      ┌Class Play────┐
    │3▄ Next twice │      │3▄ Next twice │    The number is the line's ink,
    │2▂ Noise +1  ×│ ═══▷ │3▄ Reading +4 │    and × marks a drawback.
    │3▄ Reading +4 │      │              │
    └────────copy 2┘      └────────copy 3┘    Now it's the reading that happens twice.

## Playing
It needs a terminal of at least 80 by 24. The first screen gives the rules.

    stet build
    tmp/main             # a new term
    tmp/main --seed 7    # term no. 7, which always has the same inks and goals

| Where | Keys |
|-|-|
| In class | ← → choose a card, Enter or Space plays it, n ends the lesson |
| In the copy room | ← → choose a card, ↑ ↓ choose a line, r retraces, c copies, b bins, u undoes, n starts next week |
| At the report card | a starts another term |
| In all three | ? shows the rules, q quits |

## What's proved
- A copy has exactly its parent's lines, in order, minus the faintest, and a tie goes to the lowest
  line. The card that joins the deck is the one that the rules previewed, and its parent is unchanged.
- A card that's played spends its period, and then resolves the lines that it has, and no others, from
  top to bottom. Each line starts where the one above left off, and one that's skipped does nothing.
  The lines of a card with no drawbacks never set the class back.
- Each lesson has three periods, and deals five cards with the rest of the deck in the pile. No card
  is left out, dealt twice or played twice.
- Any card in the hand can be played while there's a period left. It's the one that leaves the hand,
  and a card is drawn for each time that a Draw 1 happens, while the pile lasts.
- A term starts with ten cards, and never has fewer. A move only changes the deck by copying, binning
  or retracing the chosen card.
- Retracing darkens the chosen line by one step, and changes no other.
- A job in the copy room is done just when it's possible and there's prep for it, and is paid for
  once. A move that's refused changes nothing.
- The board carries over between a week's lessons, less a point of noise. Friday's prep goes to the
  copy room, and Monday starts quiet, with nothing taught and 8 prep.
- Moving on is never refused before the report card, and always brings it a step nearer.
- A week's goals are the same from the copy room before it to its Friday. Friday's board goes on the
  record unchanged, the stars count just the goals that were met, and each grade is the best that
  those stars are enough for.
- The keys that play, retrace, copy and bin act on the selected card and line, which always exist
  unless the hand is empty or the card is blank. Quitting mid-term by q, ending a lesson early and
  leaving prep unspent each ask their own question, and happen just when the next key is y.
- Undo puts the term back just as it was before the last job, and can't reach outside this visit to
  the copy room.
- The code that takes keys and draws the screens never looks up a card or a line that isn't there.

The proofs start once a key has reached the game, and don't cover what the screen then shows. They
cover only the calls that return, and it isn't proved that the terminal library never crashes.

## What's checked as it runs
That no tally overflows, and that the copy room has a finished week to show. If either failed, it
would stop that key with a panic rather than give a wrong answer.

## What's only tested
- How much each effect other than Draw 1 does, against a plain model.
- The numbers in the tables: the prices of jobs, the weeks' goals, the grades' percentages and how
  far the originals' inks vary. Also that a shuffle can put any card anywhere in the hand.
- All of the drawing, which the tests read back from the screen as a player would:
  - Each card has the lines, order, inks and × marks of the card that the rules hold.
  - Enter does what the chalkboard and the forecast promised, over whole terms of random play.
  - The copy room's deck, preview and notes match a plain model after each key, and its noticeboard
    matches Friday's chalkboard and the next Monday's.
  - The report card has the right stars, grades, large letter and remark for every total of stars.
  - The forecast says which lines are doubled or skipped, on every card that can be bred, and the
    rules screen agrees with a term that's played.
  - Each effect has its own explanation, and words stand out from their background in 256 colors.
- Which keys reach the game: none while the window is too small, and none with Alt or Ctrl.
- Where the selection goes after an arrow key or a move, which card is the best worksheet, the
  command line, and that whole terms of random keys don't crash.
- The balance. A simulated player who never copies, or copies blindly, usually gets a D, and one who
  breeds cards while looking a single copy ahead usually gets a B.

Nothing checks the colors on a 16-color terminal, where they depend on its theme.

## The code
| In src/ | What it has |
|-|-|
| effect, card, worksheets | Lines, copying and retracing, and the ten originals |
| board, lesson | Resolving a card, and playing a hand |
| goals, term, refusal, report | The weeks, the moves and the grades |
| app | What each key does |
| view, paint, classroom, copy_room, report_card, help | The screens |

A module's tests are beside it. player.tests has the helpers that type keys and read the screen.
