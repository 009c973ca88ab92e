# Fading Purple Copies

A deck-building solitaire for the terminal. You're a teacher with ten worksheets, a hand-cranked
duplicator and eight weeks of goals to meet. The only way to gain cards is to copy your own, and
every copy loses its faintest line. Retrace the good lines, breed away the bad ones, and see what
the head teacher writes on your report card.

    ┌Class Play────┐      ┌Class Play────┐
    │3▄ Next twice │      │3▄ Next twice │    The number is the line's ink,
    │2▂ Noise +1  ×│ ═══▷ │3▄ Reading +4 │    and × marks a drawback.
    │3▄ Reading +4 │      │              │
    └────────copy 2┘      └────────copy 3┘    Now it's the reading that happens twice.

## Playing
It needs a terminal of at least 80 by 24. The first screen gives the rules.

    stet build
    tmp/main             # a new term
    tmp/main --seed 7    # term no. 7, which always has the same inks, usual goals and offers

| Where | Keys |
|-|-|
| In class | ← → choose a card, Enter or Space plays it, n ends the lesson |
| In the copy room | ← → choose a card, ↑ ↓ choose a line, r retraces, c copies, b bins, s sorts, u undoes, 1 or 2 takes a notice, n starts next week |
| At the report card | a starts another term |
| In all three | ? shows the rules, i shows what the notices do, q quits |

When you leave by q or Ctrl-C, the game prints the number of the term that you were in. The term
isn't saved, so that starts it from the beginning.

    That was term no. 7. Start it again with --seed 7.

## Colors
The game looks best in 256 colors or more. In 16, as with TERM=xterm, the chalkboard is black, and the
Linux console gets no color at all. Nothing is told by color alone: the selected card has a double
border, and the pen is the > and < around a line.

In xterm's and the console's usual palettes, every letter, digit and × has a contrast of at least 3 to 1,
or 2.5 for a line in ink 1. The game can't know any other 16-color theme, and may be hard to read in
one. If so, set NO_COLOR to turn color off, as in `NO_COLOR=1 tmp/main`.

## Sorting the deck
In the copy room, s brings the cards that still need work to the front. Blank sheets come first, and
then the others by how many drawbacks they have, most first. Cards that tie keep their order. The first
card is then selected, with the pen on its top line. If the deck is already in order, s just says so.

Sorting is free, keeps your choice of notice, and doesn't change what you're dealt. u takes it back as
it does a job. The order lasts until you sort again, on later visits too: a copy lands just after its
parent, and binning closes the gap. Another term starts in the usual order.

## Staffroom notices
Each copy room offers two notices for the coming week, and you may take one or neither. 1 or 2 takes
that notice in place of the other, and the same key again drops it. That's free, and u doesn't undo
it. Starting the week fixes your choice, and the notice's rules end with the week.

| Notice | For that week |
|-|-|
| School Trip | There's no Wednesday lesson. Monday and Friday have 5 periods. Science lines teach 2 more. |
| Wet Play | Lessons have 5 periods. Each, Monday's too, starts by adding 1 noise, after the usual drop. |
| Book Week | Reading lines teach 2 more, and Sums lines 1 less. |
| Mock Exams | Only the top two lines that a card still has happen. |
| Parents' Evening | Noise +1 does nothing. Friday has 2 periods. |
| Chickenpox | Every goal is 3 lower. Lessons deal 3 cards. |
| Student Teacher | Lessons deal 7 cards. The week starts with 6 prep. |
| Inspection | Every goal is 2 higher. The week starts with 12 prep. |

"More" and "less" apply to teaching lines alone, and not to losses such as Reading -1. A notice's prep
goes to the copy room after its week, and stars are judged against the goals as it changed them.

## The best worksheet
The report card tries each card of your deck on a quiet class, with nothing taught and no notice. Of
those that teach something, the best is the one that teaches most, less a point for each drawback. A tie
goes to the one that comes first in the deck, as it would stand if you had never sorted it. If no card
teaches anything, it says "No best worksheet".

## What's proved
- A copy has exactly its parent's lines, in order, minus the faintest, and a tie goes to the lowest
  line. The card that joins the deck is the one that the rules previewed, and its parent is unchanged.
- A card that's played spends its period, and then resolves the lines that it has, and no others, from
  top to bottom. Each line starts where the one above left off, and one that's skipped does nothing.
  The lines of a card with no drawbacks never set the class back. The totals that a whole card leaves
  on the chalkboard, and that "Next twice" doubles any line but Draw 1, are only tested.
- Each lesson has three periods and deals five cards, unless its notice says otherwise. The rest of the
  deck is in the pile, and no card is left out, dealt twice or played twice.
- Any card in the hand can be played while there's a period left. It's the one that leaves the hand,
  and a card is drawn for each time that a Draw 1 happens, while the pile lasts.
- A term starts with ten cards, and never has fewer. A move only changes the deck by copying, binning
  or retracing the chosen card.
- Retracing darkens the chosen line by one step, and changes no other.
- A job in the copy room is done just when it's possible and there's prep for it, and is paid for
  once. A move that's refused changes nothing.
- The chalkboard carries over between a week's lessons, less a point of noise. Friday's prep goes to the
  copy room, and Monday starts quiet, with nothing taught and 8 prep. Wet Play's noise and a
  notice's prep are the only exceptions.
- Which two notices are offered depends only on the term's number and the week. The two differ, a term
  offers all eight, none comes two weeks running, and week 8 has neither Student Teacher nor Inspection.
- Each visit starts with neither notice taken. 1 or 2 takes or drops one whatever the prep, and changes
  nothing else in the term, nor what u can undo. u never changes the choice.
- A week is played and recorded under just the notice that was taken when it started, and week 1 under
  none. Each notice changes the lessons, goals and prep, and what a single line does, by the numbers in
  the table above.
- Moving on is never refused before the report card, and always brings it a step nearer.
- A week is judged by the goals that the copy room gave for it, which only choosing a notice changes.
  The stars count just the goals that were met at the end of Friday, and each grade is the best that
  those stars are enough for.
- The best worksheet is a card of the deck that teaches something, and there is one whenever the deck has
  such a card. It's the one of them that teaches most, less a point for each drawback, or the first in a
  tie. That goes by each card's totals, which are only tested.
- The keys that play, retrace, copy and bin act on the selected card and line, which always exist
  unless the hand is empty or the card is blank. Quitting mid-term by q, ending a lesson early and
  leaving prep unspent each ask first, and happen just when the next key is y.
- s puts blank sheets first and then the cards with the most drawbacks, keeps ties in order, and
  selects the first card's top line. If the deck is in order, it moves nothing and adds nothing to undo.
  It changes nothing in the term: no card, no prep, no notice and no shuffle.
- Sorted or not, the copy room's row has each card of the deck just once. A job is done to the row's
  selected card, a copy lands just after it, and the other cards keep their order. Apart from jobs,
  only s, u and another term change the order, and another term starts in the usual one.
- Undo puts the term, the order, the selection and the pen back just as they were before the last job
  or sort, apart from the choice of notice, and can't reach outside this visit to the copy room.

The proofs start once a key has reached the game, and don't cover what the screen then shows. Nor do
they show that the game never crashes or hangs. The code for the keys and the screens is proved never to
look up a card or a line that isn't there, but that leaves out the rules that it calls, such as doing a
job or marking the report card, and the terminal library.

## What's checked as it runs
That no tally overflows, that there's always a notice left to offer, and that undo can keep the choice
of notice. If one failed, it would stop that key with a panic rather than give a wrong answer.

## What's only tested
- The totals that a whole card leaves, doubled lines and all, how much Hush and the Period and Prep lines
  do, and that a line changes no other tally. A plain model checks whole cards under each notice.
- That a term with no notice taken is as it was before there were notices, against five recorded terms,
  and that the offers vary from term to term.
- Which lines count as drawbacks, and that a player who sorts gets the same deals and report card,
  over a whole term, as one who does the same jobs without sorting.
- The numbers in the tables: the prices of jobs, the weeks' goals, the grades' percentages and how
  far the originals' inks vary. Also that a shuffle can put any card anywhere in the hand.
- All of the drawing, which the tests read back from the screen as a player would:
  - Each card has the lines, order, inks and × marks of the card that the rules hold.
  - Enter does what the chalkboard and the forecast promised, over whole terms of random play, and
    under each notice. Both say where a notice changes a card.
  - The copy room's deck, preview, notes and ticked notice match a plain model after each key, and its
    noticeboard matches Friday's chalkboard and the next Monday's, notice and all.
  - The report card has the right stars, grades, large letter and remark for every total of stars, and
    lists each week's notice. It shows the best worksheet, or says that there's none.
  - The forecast says which lines are doubled or skipped, on every card that can be bred, and the
    rules screen agrees with a term that's played.
  - Each effect and each notice has its own explanation.
- The contrast of each screen over random terms, on models of the Linux console and of xterm in 16, 256
  and full color, and that NO_COLOR turns color off.
- That leaving by q or Ctrl-C prints a number that starts the same term, and that a signal prints none.
- Which keys reach the game: none while the window is too small, and none with Alt or Ctrl.
- Where the selection goes after an arrow key or a move, the command line, and that whole terms of
  random keys don't crash.
- The balance. A simulated player who never copies, or copies blindly, usually gets a D, and one who
  breeds cards while looking a single copy ahead usually gets a B. Neither takes notices, so nothing
  checks their balance.

Nothing checks the colors in other 16-color themes.

## The code
| In src/ | What it has |
|-|-|
| effect, card, worksheets | Lines, copying and retracing, and the ten originals |
| board, lesson | Resolving a card, and playing a hand |
| goals, term, refusal, report | The weeks, the moves and the grades |
| notice, offers | The eight notices, and which two each week offers. Each one's rules are in the module that it changes |
| order | The order that the copy room lays the deck out in, and sorting it |
| app | What each key does |
| view, paint, classroom, copy_room, report_card, help, staffroom | The screens |

A module's tests are beside it. player.tests has the helpers that type keys and read the screen, and
contrast.tests has the models of how terminals show colors.
