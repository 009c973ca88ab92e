// The days of a week, and its numbers when it has no notice.

pub const hand_size = 5
pub const periods_per_lesson = 3
pub const weekly_prep = 8

pub table Day | title: Str {
  monday      | "Monday"
  wednesday   | "Wednesday"
  friday      | "Friday"
}
