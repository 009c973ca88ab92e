# Fading Purple Copies

This is a deck-building solitaire for the terminal. You're a teacher with ten worksheets, a hand-cranked
duplicator and eight weeks of goals to meet. The only way to gain cards is to copy your own, and
every copy loses its faintest line. Retrace the good lines, breed away the bad ones, and see what
the head teacher writes on your report card.

    ┌Class Play────┐      ┌Class Play────┐
    │3▄ Next twice │      │3▄ Next twice │    The number is the line's ink,
    │3▄ Noise +1  ×│ ═══▷ │4▆ Reading +4 │    and × marks a drawback.
    │4▆ Reading +4 │      │              │
    └────────copy 2┘      └────────copy 3┘    Now it's the reading that happens twice.

## How to play
The game needs a terminal of at least 80 by 24. Its first screen gives the rules, and any key closes it.

    stet build
    tmp/main             # a new term
    tmp/main --seed 7    # term no. 7, which always has the same inks, usual goals and offers

Each week has a goal in Reading, Sums and Science, and each goal that you meet by Friday earns a star.
A week has three lessons. Each deals you five cards, and has three periods to play them in. A card takes
a period, and then its lines happen from top to bottom. Each point of noise takes 1 off every teaching line.

Between weeks you visit the copy room with 8 prep, give or take what your cards did. Retracing a line
makes it a step darker, and costs 1. Copying a card costs 2, and the copy loses the faintest line, or the
lowest of them in a tie. Binning a card costs 1, as long as ten others remain. You can undo these jobs
until the next week starts, but you can't undo a play.

| Where | Keys |
|-|-|
| In class | ← → choose a card, Enter or Space plays it, n ends the lesson |
| In the copy room | ← → choose a card, ↑ ↓ choose a line, r retraces, c copies, b bins, s sorts, u undoes, 1 or 2 takes a notice, n starts next week |
| At the report card | a starts another term |
| In all three | ? shows the rules, i shows what the notices do, q quits |

When you leave by q or Ctrl-C, the game prints the number of the term that you were in. The term
isn't saved, so that starts it from the beginning.

    That was term no. 7. Start it again with --seed 7.

### An example: breeding the drawbacks out of Class Play
Run `tmp/main --seed 7`, and press these keys.

| Keys | What happens |
|-|-|
| Space | The rules close. |
| n y n y n y | You end week 1's three lessons early, and reach the copy room. |
| ← ← | You select Class Play, which has three drawbacks. The pen is on Next twice. |
| r | Next twice goes from ink 2 to ink 3, so it will outlast them. |
| c → | You run off copy 1, which loses Period -1, and select it. |
| c → | Copy 2 loses Sums -2, which is the lowest of three lines in ink 3. |
| c → | Copy 3 loses Noise +1. It's the card in the picture above, and you have 1 prep left. |

### Sorting the deck
In the copy room, s brings the cards that still need work to the front. Blank sheets come first, and
then the others by how many drawbacks they have, most first. Cards that tie keep their order. The first
card is then selected, with the pen on its top line. If the deck is already in order, s just says so,
and leaves nothing more to undo.

Sorting is free, keeps your choice of notice, and doesn't change what you're dealt. u takes it back as
it does a job. The order lasts until you sort again, on later visits too: a copy lands just after its
parent, and binning closes the gap. Another term starts in the usual order.

### Staffroom notices
Each copy room offers two different notices for the coming week, and starts with neither taken. 1 or 2
takes that notice in place of the other, and the same key again drops it. That's free, and u doesn't undo
it. Starting the week fixes your choice, and the notice's rules end with the week.

The offers depend only on the term's number and the week. Every term offers all eight notices, and none
comes two weeks running. Week 1 has no notice, and week 8 has neither Student Teacher nor Inspection.

| Notice | For that week |
|-|-|
| School Trip | There's no Wednesday lesson. Monday and Friday have 5 periods. Science lines teach 2 more. |
| Wet Play | Lessons have 5 periods. Each, Monday's too, starts by adding 1 noise, after the usual drop. |
| Book Week | Reading lines teach 2 more, and Sums lines 1 less. |
| Mock Exams | Only the top two lines that a card still has happen. |
| Parents' Evening | Noise +1 does nothing. Friday has 2 periods. |
| Chickenpox | Every goal is 3 lower. Lessons deal 3 cards. |
| Student Teacher | Lessons deal 7 cards. The week starts with 6 prep. |
| Inspection | Every goal is 2 higher. The week starts with 12 prep. |

"More" and "less" apply to teaching lines alone, and not to losses such as Reading -1. A notice's prep
goes to the copy room after its week, and stars are judged against the goals as it changed them.

### The best worksheet
The report card tries each card of your deck on a quiet class, with nothing taught and no notice. Of
those that teach something, the best is the one that teaches most, less a point for each drawback. A tie
goes to the one that comes first in the deck, as it would stand if you had never sorted it. If no card
teaches anything, it says "No best worksheet".

### Colors
The game looks best in 256 colors or more. In 16, as with TERM=xterm, the chalkboard is black, and the
Linux console gets no color at all. Nothing is told by color alone: the selected card has a double
border, and the pen is the > and < around a line.

In xterm's and the console's usual palettes, every letter, digit and × has a contrast of at least 3 to 1,
or 2.5 for a line in ink 1. The game can't know any other 16-color theme, and may be hard to read in
one. If so, set NO_COLOR to turn color off, as in `NO_COLOR=1 tmp/main`.

## What's proved
These are the rules in SPEC.md:
- **Copying.** A copy has exactly its parent's lines, in order, minus the faintest, and a tie goes to the
  lowest line.
- **The preview.** The card that joins the deck is the one that the rules previewed, and its parent is
  unchanged. Drawing the preview is only tested.
- **Playing a card.** A card spends its period, and then resolves just the lines that it still has, from
  top to bottom. A skipped line does nothing, and a card with no drawbacks has no line that sets the class
  back. A whole card's totals, and that "Next twice" doubles any line but Draw 1, are only tested.

These are proved too:
- **Lessons.** Each has the cards and periods given above, and no card is left out, dealt twice or played
  twice. Any card in the hand can be played while there's a period left, and each Draw 1 that happens
  draws a card while the pile lasts.
- **The copy room.** Only a job on the chosen card changes the deck, which never has fewer than ten cards.
  Retracing darkens just the chosen line, by one step. A job is done just when it's possible and there's
  prep for it, and is paid for once. A move that's refused changes nothing in the term.
- **The weeks.** The chalkboard carries over between a week's lessons, less a point of noise. Friday's
  prep goes to the copy room, and Monday starts afresh. You can always move on, and that always brings
  the report card nearer.
- **Notices.** They're offered and chosen as described above, and a week is played under just the one that
  you took. Each changes the lessons, goals and prep, and what a single line does, as the table says.
- **The report card.** The stars count just the goals that you were given and had met on Friday, and each
  grade is the best that they're enough for. The best worksheet is chosen as described above, but from
  each card's totals, which are only tested.
- **Sorting and undo.** s lays out each card once, in the order described above, and changes no card, prep,
  notice or shuffle. u puts the term, the order, the selection and the pen back as they were before the
  last job or sort of this visit. It keeps your notice, and choosing one never changes what u can undo.
- **The keys.** Sorted or not, those that play, retrace, copy and bin act on the selected card and line,
  which exist unless the hand is empty or the card is blank. Quitting mid-term by q, ending a lesson early
  and leaving prep unspent each ask first, and happen just when the next key is y or Y.

The proofs start once a key has reached the game, and don't cover what the screen then shows. Nor do
they show that the game never crashes or hangs. The code for the keys and the screens is proved never to
look up a card or a line that isn't there, but that leaves out the rules that it calls, such as doing a
job or marking the report card, and the terminal library.

Three things are checked as the game runs: that no tally overflows, that there's always a notice left to
offer, and that undo can keep the choice of notice. If one failed, it would stop that key with a panic
rather than give a wrong answer.

## What's only tested
- **What a whole card does.** A plain model checks its totals under each notice. That covers doubled
  lines, how much Hush and the Period and Prep lines do, and that a line changes no other tally.
- **The game's tables.** Tests check which lines are drawbacks, the prices of jobs, the weeks' goals, the
  grades' percentages and how far the originals' inks vary.
- **The deals.** A shuffle can put any card anywhere in the hand, the offers vary from term to term, and
  sorting changes neither a whole term's deals nor its report card. Five recorded terms, which take no
  notices, check that a numbered term stays as it always was.
- **All of the drawing.** The tests read each screen back as a player would. They compare the cards, the
  forecast, the report card and the pages of rules with what the game does, and the copy room with a plain
  model after each key.
- **The colors.** Contrast is measured on models of the Linux console and of xterm in 16, 256 and full
  color. In 256 colors no word depends on the terminal's theme, and NO_COLOR turns color off. Nothing
  checks other 16-color themes.
- **The terminal.** Tests cover the command line, where the selection goes after an arrow key or a move,
  and that whole terms of random keys don't crash. No key reaches the game with Alt or Ctrl, or while the
  window is too small. q and Ctrl-C print a number that starts the same term, and a signal prints none.
- **The balance.** A simulated player who never copies, or copies blindly, usually gets a D, and one who
  breeds cards while looking a single copy ahead usually gets a B. Neither takes notices, so nothing
  checks their balance.

## The code
| In src/ | What it has |
|-|-|
| effect, card, worksheets | Lines, copying and retracing, and the ten originals |
| board, lesson | Resolving a card, and playing a hand |
| usual_week, goals, term, refusal, report | The weeks, the moves and the grades |
| notice, offers | The eight notices, a table for each rule that they change, and which two each week offers |
| order | The order that the copy room lays the deck out in, and sorting it |
| app | What each key does |
| paint | Every color, and the drawing that the screens share |
| view, classroom, copy_room, report_card, help, staffroom | The screens |
| main | The command line and the terminal |

A module's tests are beside it, and three files have the helpers that they share. player.tests types
keys and reads the screen, samples.tests makes up cards, and contrast.tests models how terminals show
colors. The scripts in test/ run the built program. NOTES.md has the rules that must always hold, and the
finer ones that this page leaves out. To check a change, run these two commands.

    stet prove --thorough
    stet test --thorough --scripts
