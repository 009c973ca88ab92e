# Reviews

## 2027-01-06, at c03a8d1
No bug found.

### What I tried
All of this was on the built program, on a pseudo-terminal.
- Terms 0 to 59, played to the report card and compared after each key with a separate model of the
  rules: the cards, the preview, the chalkboard, the forecast's numbers, offers, prep, stars and grades.
  That was about 28,000 keys, 4,200 plays and 700 sorts, mixed with jobs, undo and all eight notices.
- The sorting ticket's seven cases, a deck of 38 with blank sheets at its front, and 1,000 rounds of
  sort, copy, retrace, bin and four undos, which left the copy room as it began. Sorting on every visit
  changed none of term 7's deals, and another term started in the usual order.
- Pasted text, function keys, keys with Alt, Ctrl or Shift, and invalid UTF-8, on the rules screen, in
  class, in the copy room, at the report card and at two questions. Escape sequences cut short.
- Windows from 1 by 1 to 2000 by 1000, and resizing them. The largest term number, and bad ones.
- SIGINT, SIGTERM, SIGHUP and SIGQUIT, which each put the terminal back, and closing the terminal.
- Terminals with 16 colors and with none. No text had its background's color code, but I didn't see
  it in a real theme.

### For the owner to decide
- **Should Ctrl-C ask first, or the term's number be shown during play?** As NOTES.md says, Ctrl-C quits
  at once and a term isn't saved. The number is only on the report card, so a player who started
  without --seed and presses Ctrl-C in place of c loses the term, and can't start that one again.

### What's called proved
I made these slips in a scratch copy, and all 118 claims still proved. The program has none of them.
- "Next twice" doubled no teaching line. Only the doubling of Draw 1 is proved.
- A job looked up the card after the chosen one, and the report card looked up an eleventh card, whether
  or not it was there. The proof about lookups leaves out the rules that the keys and screens call.
