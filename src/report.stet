// The head teacher's marks for a term.
import ./board { Board }
import ./card { Card }
import ./effect { Subject }
import ./goals { Week }

// From the best down. A grade needs at least `percent` of the stars that were on offer.
pub table Grade | letter: Str | percent: Int | remark: Str {
  a_plus        | "A+"        | 100          | "Flawless. The staff room is copying your copies."
  a             | "A"         | 85           | "A splendid term. Your purple fingers do you credit."
  b             | "B"         | 70           | "Good, steady work. The class is nearly always awake."
  c             | "C"         | 55           | "Satisfactory. Could make more of the duplicator."
  d             | "D"         | 40           | "Scraped through. Please see me about the noise."
  f             | "F"         | 0            | "The children have mostly learned to sniff worksheets."
}

// `mark` is the best grade that the stars are enough for.
pub spec fn is_earned(mark: Grade, stars: Int, on_offer: Int) -> Bool {
  stars * 100 >= mark.percent * on_offer and every better: Grade {
    if Int(better) < Int(mark) { stars * 100 < better.percent * on_offer }
  }
}

pub spec fn goals_met(weeks: [Week], subject: Int) -> Int {
  require 0 <= subject < 3

  weeks.count(week => week.taught[subject] >= week.goal[subject])
}

pub fn grade(stars: Size, on_offer: Size) -> Grade {
  claim is_earned(result, stars, on_offer)

  Grade.all.first_where(mark => stars * 100 >= mark.percent * on_offer)
    else panic("F needs no stars")
}

pub fn subject_stars(weeks: [Week], subject: Subject) -> Size {
  claim result == goals_met(weeks, Int(subject))

  weeks.count(week => week.has_star(subject))
}

pub fn subject_grade(weeks: [Week], subject: Subject) -> Grade {
  claim is_earned(result, goals_met(weeks, Int(subject)), weeks.size)

  grade(subject_stars(weeks, subject), weeks.size)
}

pub fn overall_grade(weeks: [Week]) -> Grade {
  claim is_earned(
    result,
    goals_met(weeks, 0) + goals_met(weeks, 1) + goals_met(weeks, 2),
    3 * weeks.size,
  )

  grade(Subject.all.sum(subject => subject_stars(weeks, subject)), Subject.all.size * weeks.size)
}

pub fn total_drawbacks(deck: [Card]) -> Int { deck.sum(sheet => sheet.drawbacks()) }

// The spec_ functions are the rule, which only claims use. `teaching` and `merit` are the code.

// What a card leaves taught in a quiet class, with nothing taught before it and no notice.
spec fn spec_teaching(sheet: Card) -> Int {
  taught = Board { taught: [0, 0, 0], noise: 0, notice: none }.after_card(sheet.lines).taught
  taught[0] + taught[1] + taught[2]
}

spec fn spec_merit(sheet: Card) -> Int {
  spec_teaching(sheet) - sheet.lines.count(line => line.effect.is_drawback())
}

fn teaching(sheet: Card) -> Int {
  claim result == spec_teaching(sheet)

  Board {}.after_card(sheet.lines).taught.sum()
}

fn merit(sheet: Card) -> Int {
  claim result == spec_merit(sheet)

  teaching(sheet) - sheet.drawbacks()
}

// Of the cards that teach something, the one that teaches most, less a point for each drawback.
pub fn best_worksheet(deck: [Card]) -> Card? {
  // It's a card of the deck that teaches something, and there is one whenever the deck has such a
  // card.
  claim if result is some(best) { deck.has(best) and spec_teaching(best) > 0 }
  claim if result is none {
    every sheet in deck { spec_teaching(sheet) == 0 }
  }

  // A blank sheet is never praised.
  claim if result is some(best) { not best.lines.is_empty() }

  // No card that teaches has more merit.
  claim if result is some(best) {
    every sheet in deck {
      if spec_teaching(sheet) > 0 { spec_merit(sheet) <= spec_merit(best) }
    }
  }

  // A tie goes to the card that comes first.
  claim if result is some(best) {
    every at, sheet in deck {
      if spec_teaching(sheet) > 0 and spec_merit(sheet) == spec_merit(best) {
        deck[..at + 1].has(best)
      }
    }
  }

  deck.filter(sheet => teaching(sheet) > 0).max_by(sheet => merit(sheet))
}
