// Takes the built program, PROGRAM, through a whole term on a terminal of its own.
import exec
import net
import settings
import tasks
import extra/tui

// Plays the program's output on `screen`, which is a terminal emulator, until that shows `text`.
fn wait_for(terminal: net.Conn, edit screen: tui.Pane, text: Str) {
  while not screen.frame(0).text().contains(text) {
    output = tasks.limit_waits(10s, () => terminal.next()) catch _ { none }
    _ = screen.push(output else panic("it didn't show {text}, but {screen.frame(0).text()}"))
  }
}

fn main() {
  program = settings.program("PROGRAM") else panic("PROGRAM isn't set")
  options = exec.Start {
    input: :terminal,
    output: :terminal,
    rows: 24,
    columns: 80,
    input_permit: exec.any_input(),
  }

  :started(child) = exec.start(program, options) else panic("it didn't start")
  terminal = Exec.stream(child, :input) else panic("it has no terminal")
  var screen = tui.Pane.new(80, 24, 0)
  wait_for(terminal, edit screen, "How to play")
  terminal.add(" ".bytes)
  for week in 1..=8 {
    for day in ["Monday", "Wednesday", "Friday"] {
      wait_for(terminal, edit screen, "Week {week} of 8 · {day}")
      terminal.add("ny".bytes)
    }

    if week == 8 { break }
    wait_for(terminal, edit screen, "Prep left 8")
    terminal.add("cccc".bytes)
    wait_for(terminal, edit screen, "{10 + 4 * week} cards")
    terminal.add("s".bytes)
    wait_for(terminal, edit screen, "You sort the deck")
    terminal.add("n".bytes)
  }

  wait_for(terminal, edit screen, "28 of 38 cards")
  report = screen.frame(0).text()
  (_, some(rest)) = report.cut_text("Term no. ") else panic("the report card has no number")
  number = rest.cut(' ').0
  terminal.add("q".bytes)
  line = "That was term no. {number}. Start it again with --seed {number}."
  wait_for(terminal, edit screen, line)
  if screen.frame(0).text().trim() != line { panic("it left more than that line on the terminal") }

  // Read to the end, since it can't end while the terminal's buffer is full.
  while tasks.limit_waits(10s, () => terminal.next()) is not none {}
  if not exec.wait_for_end(child) is :exited(0) { panic("it didn't end cleanly") }
}
