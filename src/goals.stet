// What has to be taught each week.
import random { Rng }
import ./board { BySubject }
import ./effect { Subject }

pub const weeks_in_term = 8

// Each week's three goals, before they're dealt out among the subjects.
const demands: [BySubject; weeks_in_term] = [
  [3, 5, 7],
  [4, 6, 8],
  [5, 7, 10],
  [6, 8, 12],
  [7, 10, 13],
  [8, 11, 15],
  [9, 12, 17],
  [11, 14, 18],
]

pub fn for_term(edit rng: Rng) -> [BySubject; weeks_in_term] {
  var goals = demands
  for edit goal in goals { rng.shuffle(edit goal) }
  goals
}

// A week's goals, and what was taught towards them.
pub data Week { goal: BySubject, taught: BySubject }

pub fn Week.has_star(self, subject: Subject) -> Bool {
  @taught[Int(subject)] >= @goal[Int(subject)]
}

pub fn Week.stars(self) -> Size { Subject.all.count(subject => @has_star(subject)) }
