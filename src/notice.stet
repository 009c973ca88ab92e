// The staffroom notices, each of which changes the rules for one week. Every such change is a
// table here, whose last row is for a usual week. The claims that check a table are on the code
// that uses it, and give its numbers again. staffroom.stet has the words that the player reads.
import ./effect { Subject }
import ./usual_week { Day, hand_size, periods_per_lesson, weekly_prep }

pub table Notice  | title: Str {
  school_trip     | "School Trip"
  wet_play        | "Wet Play"
  book_week       | "Book Week"
  mock_exams      | "Mock Exams"
  parents_evening | "Parents' Evening"
  chickenpox      | "Chickenpox"
  student_teacher | "Student Teacher"
  inspection      | "Inspection"
}

// How much is added to each of the week's goals.
pub table goal_change(notice: Notice?) -> Int {
  some(:chickenpox) => -3
  some(:inspection) => 2
  _                 => 0
}

pub table starting_prep(notice: Notice?) -> Size {
  some(:student_teacher) => 6
  some(:inspection)      => 12
  _                      => weekly_prep
}

pub table day_after_monday(notice: Notice?) -> Day {
  some(:school_trip) => :friday
  _                  => :wednesday
}

pub table periods(notice: Notice?, day: Day) -> Size {
  some(:school_trip | :wet_play) | _       => 5
  some(:parents_evening)         | :friday => 2
  _                              | _       => periods_per_lesson
}

pub table cards_dealt(notice: Notice?) -> Size {
  some(:chickenpox)      => 3
  some(:student_teacher) => 7
  _                      => hand_size
}

// How much noise each lesson starts by adding.
pub table added_noise(notice: Notice?) -> Size {
  some(:wet_play) => 1
  _               => 0
}

// How much more each teaching line teaches.
pub table extra_teaching(notice: Notice?, subject: Subject) -> Int {
  some(:school_trip) | :science => 2
  some(:book_week)   | :reading => 2
  some(:book_week)   | :sums    => -1
  _                  | _        => 0
}

// Whether the line at `at` is skipped, counting from 0 at the top of the card.
pub table cuts_off(notice: Notice?, at: Int) -> Bool {
  some(:mock_exams) | _ => at >= 2
  _                 | _ => false
}

pub table ignores_noise_lines(notice: Notice?) -> Bool {
  some(:parents_evening) => true
  _                      => false
}
