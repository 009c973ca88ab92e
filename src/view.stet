// Passes keys to the app, and draws its screen in the middle of the terminal.
import extra/term_ui as ui
import extra/tui { Frame }
import ./app { App }
import ./classroom
import ./copy_room
import ./paint { page_columns, page_rows }
import ./report_card

pub fn show(edit state: App) {
  ui.intercept_keys(event => {
    :key(key, :plain) = event else return false
    state.press(key)
    if state.has_quit { ui.quit() }
    true
  })

  ui.canvas((edit frame) => draw(edit frame, state))
}

fn draw(edit frame: Frame, state: App) {
  paint.fill(edit frame, 0, 0, frame.columns, frame.rows, paint.plain)
  if frame.columns < page_columns or frame.rows < page_rows {
    frame.put(0, 0, "Please make the window", paint.plain)
    frame.put(0, 1, "at least {page_columns} by {page_rows}.", paint.plain)
    return
  }

  var page = Frame.new((page_columns, page_rows))
  paint.fill(edit page, 0, 0, page_columns, page_rows, paint.plain)
  match state.game.phase {
    :teaching(day, current) => classroom.draw(edit page, state, day, current)
    :copying(prep) => copy_room.draw(edit page, state, prep)
    :over => report_card.draw(edit page, state.game)
  }

  page.put(2, page_rows - 2, state.notice, paint.gold)
  frame.put_frame((frame.columns - page_columns) / 2, (frame.rows - page_rows) / 2, page)
}
