// What has to be taught each week.
import random { Rng }
import ./board { BySubject }
import ./effect { Subject }
import ./notice { Notice, goal_change }

pub const weeks_in_term = 8

// A week's goals with no notice. None is below 3, which is what Chickenpox takes off.
pub type Usual = [Demand; 3]
type Demand = Int where 3 <= it <= 18

// Each week's three goals, before they're dealt out among the subjects.
const demands: [Usual; weeks_in_term] = [
  [3, 5, 7],
  [5, 7, 9],
  [7, 9, 10],
  [8, 10, 12],
  [10, 12, 14],
  [11, 13, 15],
  [12, 14, 16],
  [13, 15, 18],
]

pub fn for_term(edit rng: Rng) -> [Usual; weeks_in_term] {
  var goals = demands
  for edit goal in goals { rng.shuffle(edit goal) }
  goals
}

pub fn under(notice: Notice?, usual: Usual) -> BySubject {
  change = goal_change(notice)
  [usual[0] + change, usual[1] + change, usual[2] + change]
}

pub fn earns_star(taught: Size, goal: Size) -> Bool { taught >= goal }

// A week's goals as its notice changed them, and what was taught towards them.
pub data Week { goal: BySubject, taught: BySubject, notice: Notice? = none }

pub fn Week.has_star(self, subject: Subject) -> Bool {
  earns_star(@taught[Int(subject)], @goal[Int(subject)])
}

pub fn Week.stars(self) -> Size { Subject.all.count(subject => @has_star(subject)) }
