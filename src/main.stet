// purple
//
// Fading Purple Copies, a deck-building solitaire for the terminal.
import cli
import colors { ColorSupport }
import io
import screen_io { ScreenIo }
import terminal
import extra/term_ui as ui
import ./app { App }
import ./view

// Get through a school term with ten worksheets and a duplicator.
data Options {
  seed: u64?,  // play term number N, which is printed on its report card
}

Options is cli.Cli { seed as "--seed N" }

// A term that's picked at random gets a number that's short enough to pass on.
const random_seeds = 1_000_000

// How long the program has to finish after a signal such as SIGTERM.
const time_to_stop = 5s

// The Linux console shows white paper as gray and bold ink as pale, so it gets no color.
fn choose_palette() -> ColorSupport {
  is_console = Env.get("TERM") is some(name) and name.starts_with("linux")
  if is_console { :no_color } else { terminal.palette(:output) }
}

// Takes over the terminal, runs the view until it ends, and then puts the terminal back.
// A player who leaves is then told the term's number.
fn run_on_screen(edit app: App) -> ui.Ending {
  (ending, received) = terminal.full_screen(time_to_stop, screen => with ScreenIo = screen.io() {
    palette = choose_palette()
    options = ui.Options { uses_mouse: false, palette }
    ui.run(edit app, options, (edit draft, edit provider) => with ui.View = edit provider {
      view.show(edit draft, palette)
    })
  })

  // If a signal stopped the program, it exits by that signal once main has returned.
  if received is some(signal) {
    Signals.exit_with_signal(signal)
  } else {
    say_goodbye(app.game.seed)
  }

  ending
}

fn say_goodbye(seed: u64) {
  // If the terminal has gone there's nobody to tell, and the exit status still says how the game
  // ended.
  io.write_stdout("That was term no. {seed}. Start it again with --seed {seed}.\n") catch _ {}
}

fn main() -> u8 {
  options = cli.read<Options>("purple") catch e { return cli.report(e) }
  var app = App.new(options.seed else u64(Random.below(random_seeds)))
  app.prompt = :help
  ending = run_on_screen(edit app) catch e {
    return io.report(1, "purple: can't use the terminal: {e}")
  }

  match ending {
    :quit => 0
    :interrupted => 130  // as a shell reports Ctrl-C
  }
}
