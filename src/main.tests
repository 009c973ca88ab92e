// These tests run the real main on a fake terminal. Time is simulated, so waiting takes no time.
import random { Rng }
import sockets { FakeSignals }
import system { FakeEnv, FakeLog, FakeStdin, FakeStdout }
import unix { FakeTerminal, SignalKind }
import extra/tui
import ./contrast { Monitor, left_to_theme }
import ./player { down, left, right, stages_in_term, to_copy_room, to_report_card, type_keys }

with Env = FakeEnv.new(),
  Log = FakeLog.new(),
  Signals = FakeSignals.new(),
  Stdin = FakeStdin { input: [], stays_open: true },
  Stdout, Console = FakeStdout.new(),
  Terminal = FakeTerminal.new()

const end_frame = "\x1b[?2026l"
const leave_screen = "\x1b[?1049l"

test "q quits, and the terminal is put back" {
  // If the q were lost, the program would rightly keep running.
  run_as_written()
  Stdin.after(1s, " ")
  Stdin.after(2s, "qy")
  expect main() == 0 and Terminal.mode is :normal
  expect Stdout.out.contains("FADING PURPLE COPIES")
}

test "Ctrl-C isn't a success" {
  run_as_written()
  Stdin.after(1s, "\x03")
  expect main() == 130
}

test "the terminal is put back after SIGTERM" {
  run_as_written()  // If the signal were lost, the program would rightly keep running.
  Signals.after(1s, :term)
  _ = main()
  expect Terminal.mode is :normal and Signals.exit_signal == :term
}

test "it says so if there's no terminal" {
  Terminal.attached = false
  expect main() == 1 and Log.lines.any(line => line.contains("can't use the terminal"))
  expect Stdout.out.is_empty()
}

test "--seed chooses the term, and anything but a number is refused" {
  run_as_written()
  Env.arguments = ["--seed", "-1"]
  expect main() == 2 and Stdout.out.is_empty()

  Env.arguments = ["--seed", "18446744073709551615"]
  Stdin.after(1s, " {to_report_card}")
  Stdin.after(2s, "q")
  expect main() == 0 and Stdout.out.contains("Term no. 18446744073709551615")
}

// Skips to the report card, and returns the number that's printed on it.
fn term_number() -> Text {
  Stdout.out.clear()
  Stdin.after(1s, " {to_report_card}")
  Stdin.after(2s, "q")
  expect main() == 0
  output = Stdout.out.utf8_lossy()
  (_, some(rest)) = output.cut_text("Term no. ") else panic("there's no report card")
  rest[..rest.skip(0, ascii_set("0123456789"))]
}

test "without --seed, each run has a term of its own" {
  run_as_written()
  expect term_number() != term_number()
}

// Runs the game with each of `keys` typed a second apart and then Ctrl-C, and returns every screen
// that it draws, in the colors that it sends.
fn screens_of(seed: u64?, keys: [Text]) -> List<tui.Frame> {
  Stdout.out.clear()
  Env.arguments = if seed is some(number) { ["--seed", "{number}"] } else { [] }
  for at, key in keys { Stdin.after(1s * (at + 1), key) }
  Stdin.after(1s * (keys.size + 1), "\x03")
  expect main() == 130

  output = Stdout.out.utf8_lossy()
  (drawn, some(_)) = output.cut_text(leave_screen) else panic("the terminal wasn't put back")
  var pane = tui.Pane.new(80, 24, 0)
  drawn.split_text(end_frame).map(frame => {
    _ = pane.push("{frame}{end_frame}".bytes)
    pane.frame(0)
  })
}

// Returns the text of the last of those screens, in term 1.
fn last_screen_of(keys: [Text]) -> Text {
  screens = screens_of(1, keys)
  screens[screens.size - 1].text()
}

test "Alt-Enter on the rules screen plays no card" {
  run_as_written()
  expect last_screen_of(["\x1b\r", "x"]).contains("Periods left 3")
}

test "a key that's pressed with Alt or Ctrl does nothing, on any screen" {
  run_as_written()
  to_screen = each("", " ", " n", " q", " {to_copy_room}c", " {to_report_card}")
  with_alt = "\r ?12abcinqrsuy".char_list().map(key => "\x1b{key}")
  with_ctrl = "abnqrsuy".bytes.map(letter => "{Char(letter & 0x1f)}")
  arrows: List<Text> = ["\x1b[1;3B", "\x1b[1;3C", "\x1b[1;5B", "\x1b[1;5C"]
  before = last_screen_of([to_screen])
  for chord in with_alt + with_ctrl + arrows { expect last_screen_of([to_screen, chord]) == before }
}

table Setup            | term: Str        | colorterm: Str | monitor: Monitor {
  console              | "linux"          | ""             | :console
  console_16           | "linux-16color"  | ""             | :console
  console_with_profile | "linux"          | "truecolor"    | :console
  xterm                | "xterm"          | ""             | :xterm
  xterm_256            | "xterm-256color" | ""             | :xterm
  true_color           | "xterm-256color" | "truecolor"    | :xterm
}

fn Setup.apply(self) {
  Env.vars["TERM"] = @term
  Env.vars["COLORTERM"] = @colorterm
}

// Only a terminal with 16 colors or fewer needs to rely on its theme.
fn Setup.expect_readable(self, screen: tui.Frame) {
  expect @monitor.washed_out(screen) == []
  if self is :xterm_256 | :true_color { expect left_to_theme(screen) == [] }
}

test "term 7 can be read on the console and on xterm, from its rules to its report card" {
  run_as_written()
  setup = each(Setup.console, Setup.xterm)
  setup.apply()
  var keys: List<Text> = [" ", "?", "x", "i", "x", "q", "n"]
  keys.extend(List.filled(5, "{right}"))
  for _ in 0..stages_in_term { keys.extend(["n", "y"]) }
  screens = screens_of(7, keys)
  for screen in screens { setup.expect_readable(screen) }

  // The double border marks the selected card, and the arrows the pen, whatever the colors.
  seen = screens.map(screen => screen.text()).join("\n")
  for text in [
    "How to play",
    "Staffroom notices",
    "Walk out?",
    "End the lesson early?",
    "Start next week",
    "REPORT CARD",
    "To teach by Friday",
    "0/5     +5",
    "2▂ Science +5",
    "4▆ Science +2",
    "╔Volcano Model",
    ">3▄ Reading +3 <",
  ] {
    expect seen.contains(text)
  }
}

// Random keys that take a term from the rules to its report card, without quitting.
fn keys_for_term(seed: u64, edit rng: Rng) -> List<Text> {
  moves: List<List<Text>> = [
    [left],
    [right],
    [down],
    ["\r"],
    ["\r", "\r"],
    ["r", "r"],
    ["c"],
    ["c", right, "c", right],
    ["b"],
    ["s"],
    ["u"],
    ["1"],
    ["2"],
    ["?", "x"],
    ["i", "x"],
    ["q", "n"],
    ["n", "y"],
    ["n", "y"],
  ]
  var state = App.new(seed), keys: List<Text> = [" "]
  while state.game.phase is not :over {
    move = moves[rng.below(moves.size)]
    _ = type_keys(edit state, move.join(""))
    keys.extend(move)
  }

  keys
}

test "every screen of a term of random keys can be read, on each kind of terminal" {
  run_as_written()
  setup = each(Setup.all)
  setup.apply()
  var rng = random.new(each(0..2) + 2 * u64(Int(setup)))
  seed = rng.next()
  screens = screens_of(seed, keys_for_term(seed, edit rng))
  for screen in screens { setup.expect_readable(screen) }
  expect screens[screens.size - 1].text().contains("REPORT CARD")
}

test "a window that's too small says so readably, on each kind of terminal" {
  run_as_written()
  setup = each(Setup.all)
  setup.apply()
  Terminal.columns = 60
  screen = screens_of(7, [])[0]
  expect screen.text().contains("Please make the window")
  setup.expect_readable(screen)
}

fn styles_on_first_monday() -> List<tui.Style> {
  screens = screens_of(7, [" "])
  screens[screens.size - 1].runs().flat_map(row => row.map(run => run.style))
}

test "in 256 colors the chalkboard is green and the cards are purple on white" {
  run_as_written()
  Setup.xterm_256.apply()
  styles = styles_on_first_monday()
  expect styles.has(tui.Style { color: :numbered(255), background: :numbered(22) })
  expect styles.has(tui.Style { color: :numbered(134), background: :numbered(231) })
}

test "NO_COLOR turns color off, and otherwise only the console goes without" {
  run_as_written()
  setup = each(Setup.all)
  setup.apply()
  is_turned_off = each(false, true)
  if is_turned_off { Env.vars["NO_COLOR"] = "1" }
  expect styles_on_first_monday().all(style => style.color is :usual and style.background is :usual)
    == (is_turned_off or setup.monitor is :console)
}

// All that was printed once the terminal had been put back.
fn left_on_terminal() -> Text {
  output = Stdout.out.utf8_lossy()
  (_, some(printed)) = output.cut_text(leave_screen) else panic("the terminal wasn't put back")
  expect Terminal.mode is :normal
  printed
}

// Types the keys in one burst, and returns the exit status and what's left on the terminal.
fn leave_by(keys: Str) -> (u8, Text) {
  Stdout.out.clear()
  Stdin.after(1s, keys)
  status = main()
  (status, left_on_terminal())
}

fn line_for(seed: u64) -> Text {
  "That was term no. {seed}. Start it again with --seed {seed}.\n"
}

fn number_in(line: Str) -> u64 {
  line.trim_prefix("That was term no. ").cut('.').0.to_u64() else panic("no number was printed")
}

test "Ctrl-C in the copy room leaves a number that starts the same term" {
  run_as_written()
  keys: List<Text> = [" ", to_copy_room]
  first_time = screens_of(none, keys)
  printed = left_on_terminal()
  expect printed == line_for(number_in(printed))
  expect screens_of(number_in(printed), keys).map(it => it.text())
    == first_time.map(it => it.text())
}

test "after another term, the line has that term's number" {
  run_as_written()
  Env.arguments = ["--seed", "7"]
  expect leave_by(" qn{to_report_card}aqy")
    == (0, "That was term no. 8. Start it again with --seed 8.\n")
}

test "the term after the largest number is term 0" {
  run_as_written()
  Env.arguments = ["--seed", "18446744073709551615"]
  expect leave_by(" {to_report_card}aqy")
    == (0, "That was term no. 0. Start it again with --seed 0.\n")
}

test "q at the report card prints the line without asking" {
  run_as_written()
  Env.arguments = ["--seed", "7"]
  expect leave_by(" {to_report_card}q") == (0, line_for(7))
}

test "the line has all of the largest number, even in a window that's too small" {
  run_as_written()
  Env.arguments = ["--seed", "18446744073709551615"]
  Terminal.columns = 60
  Terminal.rows = 20
  expect leave_by("\x03") == (130, line_for(u64.max_value()))
}

test "however and wherever I leave, the one line that's left has the term that I was in" {
  run_as_written()
  var rng = random.new(each(0..40))
  seed = [rng.next(), 0, u64.max_value()][rng.below(3)]
  var state = App.new(seed), typed = " "
  for _ in 0..rng.below(4) {
    keys = "{to_report_card}{["", "a"][rng.below(2)]}"
    _ = type_keys(edit state, keys)
    typed.add(keys)
  }

  moves = ["\r", "ny", to_copy_room, "c", "u", "?", "i", "n", "q", "qy", "a"]
  for _ in 0..rng.below(8) {
    if state.has_quit { break }
    keys = moves[rng.below(moves.size)]
    _ = type_keys(edit state, keys)
    typed.add(keys)
  }

  // Keys that are typed ahead mustn't start another term on the way out.
  typed.add("{if state.has_quit { "" } else { "\x03" }}x{to_report_card}a")
  Env.arguments = ["--seed", "{seed}"]
  expect leave_by(typed) == (if state.has_quit { 0 } else { 130 }, line_for(state.game.seed))
}

test "nothing is printed after a signal from outside" {
  run_as_written()
  signal: SignalKind = each(:term, :int, :hup, :quit)
  Signals.after(1s, signal)
  _ = main()
  expect Signals.exit_signal == signal and left_on_terminal() == ""
}

test "nothing is printed on suspending the game" {
  run_as_written()
  Stdin.after(1s, "\x1a")
  Stdin.after(2s, "\x03")
  expect main() == 130
  output = Stdout.out.utf8_lossy()
  expect output.count("That was term") == 1 and output.ends_with(".\n")
}
