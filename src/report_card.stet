// The last screen.
must only panic explicitly

import extra/tui { Frame, Style }
import ./effect { Subject }
import ./goals { Week }
import ./paint { paper, red_pen, star_sticker }
import ./report { Grade }
import ./term { Term }
import ./worksheets

const left = 2
const margin = left + 3
const heading = Style { ..paper, bold: true }

table large_letter(mark: Grade) -> [Str; 3] {
  :a_plus => ["▄▀▀▄  ▄ ", "█▄▄█ ▀█▀", "█  █    "]
  :a      => ["▄▀▀▄", "█▄▄█", "█  █"]
  :b      => ["█▀▀▄", "█▀▀▄", "█▄▄▀"]
  :c      => ["▄▀▀▀", "█", "▀▄▄▄"]
  :d      => ["█▀▀▄", "█  █", "█▄▄▀"]
  :f      => ["█▀▀▀", "█▀▀", "█"]
}

pub fn draw(edit frame: Frame, game: Term) {
  paint.header(edit frame, "End of term · ★ {game.stars()}")
  paint.fill(edit frame, left, 2, 58, 19, paper)
  frame.put(margin, 3, "REPORT CARD", heading)
  number = "Term no. {game.seed}"
  frame.put(left + 55 - number.size, 3, number, paper)
  frame.put(margin, 4, "═".repeat(52), paper)
  star_chart(edit frame, game.weeks)

  on_offer = Subject.all.size * game.weeks.size
  frame.put(margin, 12, "Goals met   {game.stars()} of {on_offer}", paper)
  frame.put(
    margin,
    13,
    "Copies      {game.deck.count(sheet => sheet.generation > 0)} of {game.deck.size} cards",
    paper,
  )
  drawbacks = report.total_drawbacks(game.deck)
  at_start = report.total_drawbacks(worksheets.originals)
  frame.put(margin, 14, "Drawbacks   {drawbacks}, from {at_start} at the start", paper)
  verdict(edit frame, game.weeks)

  if report.best_worksheet(game.deck) is some(best) {
    frame.put(63, 3, "Best worksheet", paint.accent)
    paint.card(edit frame, 62, 4, best)
  } else {
    frame.put(62, 3, "No best worksheet", paint.accent)
  }

  notices(edit frame, game.weeks)
  paint.key_help(edit frame, [("a", "another term"), ("q", "quit")])
}

fn star_chart(edit frame: Frame, weeks: [Week]) {
  frame.put(margin, 6, "Week", paper)
  frame.put(margin + 42, 6, "Grade", paper)
  for at in 0..weeks.size { frame.put(margin + 12 + 3 * at, 6, "{at + 1}", paper) }
  for down, subject in Subject.all {
    row = 7 + down
    frame.put(margin, row, subject.title, heading)
    for at, week in weeks {
      mark = if week.has_star(subject) { "★" } else { "·" }
      frame.put(margin + 12 + 3 * at, row, mark, star_sticker)
    }

    frame.put(margin + 42, row, report.subject_grade(weeks, subject).letter, red_pen)
  }
}

fn notices(edit frame: Frame, weeks: [Week]) {
  frame.put(62, 12, "Notices by week", paint.accent)
  for at, week in weeks {
    frame.put(62, 13 + at, "{at + 1} ", paint.quiet)
    frame.append(week.notice?.title else "none", paint.plain)
  }
}

fn verdict(edit frame: Frame, weeks: [Week]) {
  mark = report.overall_grade(weeks)
  frame.put(margin, 16, "Overall     {mark.letter}", heading)
  for down, part in large_letter(mark) { frame.put(margin + 42, 12 + down, part, red_pen) }
  frame.put(margin, 18, mark.remark, Style { ..red_pen, italic: true })
  frame.put(margin + 34, 19, "— The Head Teacher", paper)
}
