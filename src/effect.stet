// What a line on a worksheet can do.

pub table Subject | title: Str {
  reading         | "Reading"
  sums            | "Sums"
  science         | "Science"
}

// One digit, so that a line fits on its card.
pub type Amount = Int where 1 <= it <= 9

pub type Effect =
  | teach(Subject, Amount)
  | hush(Amount)
  | extra_period
  | extra_prep
  | draw
  | next_twice
  | muddle(Subject, Amount)
  | noise
  | overrun
  | marking
  | stop
  | stop_if_noisy

pub fn Effect.is_drawback(self) -> Bool {
  match self {
    :teach(..) | :hush(_) | :extra_period | :extra_prep | :draw | :next_twice => false
    :muddle(..) | :noise | :overrun | :marking | :stop | :stop_if_noisy => true
  }
}

// The words that are printed on the card.
pub fn Effect.label(self) -> Text {
  match self {
    :teach(subject, amount) => "{subject.title} +{amount}"
    :hush(amount) => "Hush {amount}"
    :extra_period => "Period +1"
    :extra_prep => "Prep +1"
    :draw => "Draw 1"
    :next_twice => "Next twice"
    :muddle(subject, amount) => "{subject.title} -{amount}"
    :noise => "Noise +1"
    :overrun => "Period -1"
    :marking => "Prep -1"
    :stop => "Stop here"
    :stop_if_noisy => "Quiet only"
  }
}
