// The state of the interface, and what each key does to it.
import extra/tui { Key }
import ./card { Card }
import ./term { Job, Move, Term }

// Two turns of the handle, in quarter turns.
const crank_per_copy = 8

// What takes the next key before the game does.
pub type Prompt = help | confirm_quit | confirm_moving_on

// How things stood before a job. The copy room hides nothing, so taking a job back is fair.
data Snapshot { game: Term, selected: Size, line: Size }

pub data App {
  game: Term,
  prompt: Prompt? = none,
  selected: Size = 0,  // a position in `cards()`
  line: Size = 0,  // the line of that card that the pen is on
  notice: Text = "",  // the answer to the last key
  undo_history: List<Snapshot> = [],  // for this visit to the copy room
  crank: Size = 0,  // the quarter turns that the duplicator has still to be shown making
  has_quit: Bool = false,
}

pub fn App.new(seed: u64) -> App { App { game: Term.new(seed) } }

// The cards that are on the desk.
pub fn App.cards(self) -> [Card] {
  if @game.phase is :teaching(_, current) { current.hand } else { @game.deck }
}

pub fn App.press(edit self, key: Key) {
  @notice.clear()
  if @prompt.take() is some(prompt) { return @answer(prompt, key) }
  match key {
    :left => @step_card(-1)
    :right => @step_card(1)
    :char('?') => @prompt = :help
    :char('q') => if @game.phase is :over { @has_quit = true } else { @prompt = :confirm_quit }
    else => match @game.phase {
      :teaching(_, current) => @press_in_class(key, current.is_over())
      :copying(prep) => @press_in_copy_room(key, prep)
      :over => if key is :char('a') { self = App.new(@game.seed +% 1) }
    }
  }
}

// Any key but y means no.
fn App.answer(edit self, prompt: Prompt, key: Key) {
  if key is not :char('y' | 'Y') { return }
  match prompt {
    :help => {}
    :confirm_quit => @has_quit = true
    :confirm_moving_on => @move_on()
  }
}

fn App.press_in_class(edit self, key: Key, is_over: Bool) {
  match key {
    :enter | :char(' ') => if is_over { @move_on() } else { _ = @attempt(:play(@selected)) }
    :char('n') => if is_over { @move_on() } else { @prompt = :confirm_moving_on }
    else => {}
  }
}

fn App.press_in_copy_room(edit self, key: Key, prep: Size) {
  match key {
    :up => @step_line(-1)
    :down => @step_line(1)
    :char('r') => @work(:retrace(@line))
    :char('c') => @work(:duplicate)
    :char('b') => @work(:bin)
    :char('u') => @undo()
    :char('n') => if prep == 0 { @move_on() } else { @prompt = :confirm_moving_on }
    else => {}
  }
}

fn App.work(edit self, job: Job) {
  title = copy @cards()[@selected].title
  before = Snapshot { game: @game, selected: @selected, line: @line }
  if not @attempt(:work(job, @selected)) { return }
  @undo_history.push(before)
  if job is :duplicate { @crank = crank_per_copy }
  match job {
    :retrace(_) => @notice = "You go over the line again, pressing hard."
    :duplicate => @notice = "Ka-chunk! A cool, damp copy of {title} lands beside its parent."
    :bin => (@notice, @line) = ("{title} goes in the bin.", 0)
  }
}

fn App.undo(edit self) {
  before = @undo_history.pop() else return @notice.add("There's nothing to undo.")
  (@game, @selected, @line) = (before.game, before.selected, before.line)
  @notice = "Undone. Nobody saw."
}

fn App.select(edit self, at: Size) { (@selected, @line) = (at, 0) }

fn App.step_line(edit self, by: Int) {
  count = @cards()[@selected].lines.size
  if count > 0 { @line = (@line + by).floor_mod(count) }
}

fn App.step_card(edit self, by: Int) {
  count = @cards().size
  if count > 0 { @select((@selected + by).floor_mod(count)) }
}

fn App.move_on(edit self) {
  if not @attempt(:next) { return }
  @select(0)
  @undo_history.clear()
}

// Makes the move and returns true, or else says why it's refused.
fn App.attempt(edit self, move: Move) -> Bool {
  @game.make(move) catch refusal {
    @notice = refusal.message
    return false
  }

  // The last card in the row may have just left it.
  if @selected > 0 and @selected == @cards().size { @select(@selected - 1) }
  true
}
