// What a line on a worksheet can do.

pub table Subject | title: Str {
  reading         | "Reading"
  sums            | "Sums"
  science         | "Science"
}

// One digit, so that a line fits on its card.
pub type Amount = Int where 1 <= it <= 9

pub type Effect =
  | teach(Subject, Amount)
  | hush(Amount)
  | extra_period
  | extra_prep
  | draw
  | next_twice
  | muddle(Subject, Amount)
  | noise
  | overrun
  | marking
  | stop
  | stop_if_noisy

pub fn Effect.is_drawback(self) -> Bool {
  match self {
    :teach(..) | :hush(_) | :extra_period | :extra_prep | :draw | :next_twice => false
    :muddle(..) | :noise | :overrun | :marking | :stop | :stop_if_noisy => true
  }
}

// The words that are printed on the card.
pub fn Effect.label(self) -> Text {
  match self {
    :teach(subject, amount) => "{subject.title} +{amount}"
    :hush(amount) => "Hush {amount}"
    :extra_period => "Period +1"
    :extra_prep => "Prep +1"
    :draw => "Draw 1"
    :next_twice => "Next twice"
    :muddle(subject, amount) => "{subject.title} -{amount}"
    :noise => "Noise +1"
    :overrun => "Period -1"
    :marking => "Prep -1"
    :stop => "Stop here"
    :stop_if_noisy => "Quiet only"
  }
}

pub table Effect.meaning(self) -> Str {
  :teach(..)     => "Teaches that much, less the noise."
  :hush(_)       => "Lowers the noise."
  :extra_period  => "Lets you play one more card."
  :extra_prep    => "Buys more time in the copy room."
  :draw          => "Draws a card into your hand."
  :next_twice    => "The line just below happens twice."
  :muddle(..)    => "Undoes some of this week's teaching."
  :noise         => "Weakens every later teaching line."
  :overrun       => "Runs over, and uses another period."
  :marking       => "Marking eats into copy room time."
  :stop          => "No line below it happens."
  :stop_if_noisy => "With any noise, the card stops here."
}
