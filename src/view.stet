// Passes keys to the app, and draws its screen in the middle of the terminal.
must only panic explicitly

import colors { ColorSupport }
import extra/term_ui as ui
import extra/tui { Frame, Style }
import ./app { App }
import ./classroom
import ./copy_room
import ./help
import ./paint { page_columns, page_rows }
import ./report_card
import ./staffroom

const quarter_turn = 80ms

pub fn show(edit state: App, palette: ColorSupport) {
  ui.with_size((columns, rows) => {
    // A play can't be undone, so the game takes no keys while it's out of sight.
    if fits_page(columns, rows) { take_keys(edit state) }
    if state.crank > 0 and ui.every("crank", quarter_turn) { state.crank -= 1 }
    ui.canvas((edit frame) => draw(edit frame, state, palette))
  })
}

fn fits_page(columns: Size, rows: Size) -> Bool { columns >= page_columns and rows >= page_rows }

fn take_keys(edit state: App) {
  ui.intercept_keys(event => {
    :key(key, :plain) = event else return false
    state.press(key)
    if state.has_quit { ui.quit() }
    true
  })
}

fn draw(edit frame: Frame, state: App, palette: ColorSupport) {
  paint.fill(edit frame, 0, 0, frame.columns, frame.rows, paint.plain)
  if not fits_page(frame.columns, frame.rows) {
    frame.put(0, 0, "Please make the window", paint.plain)
    frame.put(0, 1, "at least {page_columns} by {page_rows}.", paint.plain)
    frame.put(0, 2, "Ctrl-C quits.", paint.plain)
    return
  }

  var page = Frame.new((page_columns, page_rows))
  paint.fill(edit page, 0, 0, page_columns, page_rows, paint.plain)
  match state.prompt {
    some(:help) => help.draw(edit page)
    some(:notices) => staffroom.draw(edit page, state.game)
    else => draw_game(edit page, state, palette)
  }

  frame.put_frame((frame.columns - page_columns) / 2, (frame.rows - page_rows) / 2, page)
}

fn draw_game(edit page: Frame, state: App, palette: ColorSupport) {
  match state.game.phase {
    :teaching(day, current) => classroom.draw(edit page, state, day, current, palette)
    :copying(prep) => copy_room.draw(edit page, state, prep)
    :over => report_card.draw(edit page, state.game)
  }

  page.put(2, page_rows - 2, state.reply, paint.gold)
  if question(state) is some(text) {
    paint.fill(edit page, 0, page_rows - 2, page_columns, 2, paint.plain)
    page.put(1, page_rows - 2, " {text} ", Style { ..paint.gold, reverse: true })
    paint.key_help(edit page, [("y", "yes"), ("Any other key", "no")])
  }
}

fn question(state: App) -> Text? {
  match (try state.prompt, state.game.phase) {
    (:help | :notices, _) => none
    (:confirm_quit, _) => "Walk out? The term isn't saved."
    (:confirm_moving_on, :copying(prep)) => "Start next week, and lose the {prep} prep that's left?"
    (:confirm_moving_on, _) => "End the lesson early?"
  }
}
