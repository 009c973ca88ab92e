// The staffroom notices, each of which changes the rules for one week.

pub table Notice  | title: Str {
  school_trip     | "School Trip"
  wet_play        | "Wet Play"
  book_week       | "Book Week"
  mock_exams      | "Mock Exams"
  parents_evening | "Parents' Evening"
  chickenpox      | "Chickenpox"
  student_teacher | "Student Teacher"
  inspection      | "Inspection"
}
