// The screen on which cards are copied.
import extra/tui { Frame }
import ./app { App }
import ./paint

pub fn draw(edit frame: Frame, state: App) {
  paint.header(edit frame, "The copy room")
  paint.card_row(edit frame, 5, state.game.deck, state.selected)
  if state.game.preview(state.selected) is some(made) { paint.card(edit frame, 26, 14, made) }
  paint.key_help(edit frame, [("←→", "card"), ("n", "next week"), ("q", "quit")])
}
