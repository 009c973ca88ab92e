// A Session runs the view with no terminal.

const right = "\x1b[C"

fn render(edit session: ui.Session, edit state: App) -> Text {
  session.render((edit provider) => with ui.View = edit provider { show(edit state) }).text()
}

fn screen_after(keys: Str) -> Text {
  var state = App.new(), session = ui.Session.new((80, 24))
  session.send_keys(keys)
  render(edit session, edit state)
}

test "the selected card is shown beside its copy" {
  expect screen_after("").count("Spelling Bee") == 2
  expect screen_after(right).count("Times Tables") == 2
}

test "a window of any size can be drawn, and one that's too small says so" (columns: u8, rows: u8) {
  var state = App.new(), session = ui.Session.new((Int(columns), Int(rows)))
  screen = render(edit session, edit state)
  expect screen.contains("FADING PURPLE COPIES") == (columns >= 80 and rows >= 24)
  if 22 <= columns < 80 and rows >= 2 { expect screen.contains("at least 80 by 24") }
}
