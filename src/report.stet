// The head teacher's marks for a term.
import ./board { Board }
import ./card { Card }
import ./effect { Subject }
import ./goals { Week }

// From the best down. A grade needs at least `percent` of the stars that were on offer.
pub table Grade | letter: Str | percent: Int | remark: Str {
  a_plus        | "A+"        | 100          | "Flawless. The staff room is copying your copies."
  a             | "A"         | 85           | "A splendid term. Your purple fingers do you credit."
  b             | "B"         | 70           | "Good, steady work. The class is nearly always awake."
  c             | "C"         | 55           | "Satisfactory. Could make more of the duplicator."
  d             | "D"         | 40           | "Scraped through. Please see me about the noise."
  f             | "F"         | 0            | "The children have mostly learned to sniff worksheets."
}

pub fn grade(stars: Size, on_offer: Size) -> Grade {
  // It's the best grade that the stars are enough for.
  claim stars * 100 >= result.percent * on_offer
  claim every better: Grade {
    if Int(better) < Int(result) { stars * 100 < better.percent * on_offer }
  }

  Grade.all.first_where(mark => stars * 100 >= mark.percent * on_offer)
    else panic("F needs no stars")
}

pub fn subject_stars(weeks: [Week], subject: Subject) -> Size {
  claim result == weeks.count(week => week.taught[Int(subject)] >= week.goal[Int(subject)])

  weeks.count(week => week.has_star(subject))
}

pub fn subject_grade(weeks: [Week], subject: Subject) -> Grade {
  grade(subject_stars(weeks, subject), weeks.size)
}

pub fn overall_grade(weeks: [Week]) -> Grade {
  grade(Subject.all.sum(subject => subject_stars(weeks, subject)), Subject.all.size * weeks.size)
}

pub fn drawbacks(deck: [Card]) -> Int {
  deck.sum(sheet => sheet.lines.count(line => line.effect.is_drawback()))
}

// The card that teaches most to a quiet class, less a point for each drawback.
pub fn best_worksheet(deck: [Card]) -> Card? {
  deck.max_by(sheet => Board {}.after_card(sheet.lines).taught.sum() - drawbacks([sheet]))
}
