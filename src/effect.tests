// board.tests checks what each of these does.
test "each kind of line has its own explanation, which fits beside the preview" {
  (effect, words) = each(
    (Effect.teach(:sums, 2), "Teaches that much, less the noise."),
    (Effect.muddle(:sums, 2), "Undoes some of this week's teaching."),
    (Effect.hush(2), "Lowers the noise."),
    (Effect.noise, "Weakens every later teaching line."),
    (Effect.extra_period, "Lets you play one more card."),
    (Effect.overrun, "Runs over, and uses another period."),
    (Effect.extra_prep, "Buys more time in the copy room."),
    (Effect.marking, "Marking eats into copy room time."),
    (Effect.draw, "Draws a card into your hand."),
    (Effect.next_twice, "The line just below happens twice."),
    (Effect.stop, "No line below it happens."),
    (Effect.stop_if_noisy, "With any noise, the card stops here."),
  )
  expect effect.meaning() == words and words.size <= 37
}
