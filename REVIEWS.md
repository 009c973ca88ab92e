# Reviews

## 2027-01-06, at c03a8d1
No bug found.

### What I tried
All of this was on the built program, on a pseudo-terminal.
- Terms 0 to 59, played to the report card and compared after each key with a separate model of the
  rules: the cards, the preview, the chalkboard, the forecast's numbers, offers, prep, stars and grades.
  That was about 28,000 keys, 4,200 plays and 700 sorts, mixed with jobs, undo and all eight notices.
- The sorting ticket's seven cases, a deck of 38 with blank sheets at its front, and 1,000 rounds of
  sort, copy, retrace, bin and four undos, which left the copy room as it began. Sorting on every visit
  changed none of term 7's deals, and another term started in the usual order.
- Pasted text, function keys, keys with Alt, Ctrl or Shift, and invalid UTF-8, on the rules screen, in
  class, in the copy room, at the report card and at two questions. Escape sequences cut short.
- Windows from 1 by 1 to 2000 by 1000, and resizing them. The largest term number, and bad ones.
- SIGINT, SIGTERM, SIGHUP and SIGQUIT, which each put the terminal back, and closing the terminal.
- Terminals with 16 colors and with none. No text had its background's color code, but I didn't see
  it in a real theme.

### For the owner to decide
- **Should Ctrl-C ask first, or the term's number be shown during play?** As NOTES.md says, Ctrl-C quits
  at once and a term isn't saved. The number is only on the report card, so a player who started
  without --seed and presses Ctrl-C in place of c loses the term, and can't start that one again.

### What's called proved
I made these slips in a scratch copy, and all 118 claims still proved. The program has none of them.
- "Next twice" doubled no teaching line. Only the doubling of Draw 1 is proved.
- A job looked up the card after the chosen one, and the report card looked up an eleventh card, whether
  or not it was there. The proof about lookups leaves out the rules that the keys and screens call.

## 2027-01-06, a second review, at 94d447b
No bug found.

### What I tried
I looked where the first review didn't, on the built program, in tmux or on a pseudo-terminal.
- Lopsided decks. In 48 terms, each with notices taken, I bred the deck towards one card, such as doubled
  reading, doubled noise, Prep +1 with Draw 1, or nothing but blank sheets. That reached 110 taught in a
  week, a noise of 31, copy rooms with 23 prep and with none, hands of seven and empty hands. At each of
  3,546 plays, the chalkboard's promise for every card in the hand, and then the result, matched a
  separate model.
- Ctrl-Z and fg on every screen, under bash and dash. Resizing while suspended, bg, starting with &,
  and killing the suspended job under bash. A `kill -TSTP` from outside, unlike Ctrl-Z, stops the game
  without putting the terminal back, which I count as the terminal library's way of stopping.
- Keys typed before the game starts, in one burst, after quitting, and while the terminal reads no
  output. The keypad's Enter, Ctrl-S, Ctrl-D, Ctrl-L, mouse and focus reports, and a terminal's replies.
- No TERM, TERM=dumb, a window that reports no size, and piping the game into itself.
- 300 terms in one run by a, in under 4 MB, and a after the largest term number, which gives term 0.
  Terms 1000 to 1399 each had their own run of offers, and dealt each card about as often on the first Monday.

### For the owner to decide
- **Should the cards be readable on the Linux console?** README.md says that nothing checks the 16
  colors. With TERM=linux, a line in ink 2 is bright magenta on bright white, and the × marks and the
  grades are bright red on it. That console shows a bright white background as gray, which makes their
  contrast about 1.1 and 1.4 to 1, where 1 is invisible. In xterm's palette it's 3.1 and 4.0. I worked
  this out from the codes that the game sent and the usual palettes, and haven't seen it on a console.
  NO_COLOR turns the colors off.
- **May a blank sheet be the "Best worksheet"?** In term 7, I bred eight blank sheets from Spelling Bee,
  and binned all else but the original Times Tables and Class Play. The report card chose a blank,
  though both of those teach something. It takes a point off for each drawback, which no page tells the
  player. I only saw this in a deck that I'd spoiled on purpose.
