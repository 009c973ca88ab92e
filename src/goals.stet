// What has to be taught each week.
import random { Rng }
import ./board { BySubject }
import ./effect { Subject }

pub const weeks_in_term = 8

// Each week's three goals, before they're dealt out among the subjects.
const demands: [BySubject; weeks_in_term] = [
  [3, 5, 7],
  [5, 7, 9],
  [7, 9, 10],
  [8, 10, 12],
  [10, 12, 14],
  [11, 13, 15],
  [12, 14, 16],
  [13, 15, 18],
]

pub fn for_term(edit rng: Rng) -> [BySubject; weeks_in_term] {
  var goals = demands
  for edit goal in goals { rng.shuffle(edit goal) }
  goals
}

// A week's goals, and what was taught towards them.
pub data Week { goal: BySubject, taught: BySubject }

pub fn Week.has_star(self, subject: Subject) -> Bool {
  @taught[Int(subject)] >= @goal[Int(subject)]
}

pub fn Week.stars(self) -> Size { Subject.all.count(subject => @has_star(subject)) }
