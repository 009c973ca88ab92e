// The state of the interface, and what each key does to it.
import extra/tui { Key }
import ./card { Card }
import ./term { Move, Term }

// `selected` is a position in `cards()`, and `notice` answers the last key.
pub data App { game: Term, selected: Size = 0, notice: Text = "", has_quit: Bool = false }

pub fn App.new(seed: u64) -> App { App { game: Term.new(seed) } }

// The cards that are on the desk.
pub fn App.cards(self) -> [Card] {
  if @game.phase is :teaching(_, current) { current.hand } else { @game.deck }
}

pub fn App.press(edit self, key: Key) {
  @notice.clear()
  match key {
    :left => @step_card(-1)
    :right => @step_card(1)
    :char('q') => @has_quit = true
    else => match @game.phase {
      :teaching(_, current) => @press_in_class(key, current.is_over())
      :copying(_) => if key is :char('n') { @move_on() }
      :over => {}
    }
  }
}

fn App.press_in_class(edit self, key: Key, is_over: Bool) {
  match key {
    :enter | :char(' ') => if is_over { @move_on() } else { _ = @attempt(:play(@selected)) }
    :char('n') => @move_on()
    else => {}
  }
}

fn App.step_card(edit self, by: Int) {
  count = @cards().size
  if count > 0 { @selected = (@selected + by).floor_mod(count) }
}

fn App.move_on(edit self) {
  if @attempt(:next) { @selected = 0 }
}

// Makes the move and returns true, or else says why it's refused.
fn App.attempt(edit self, move: Move) -> Bool {
  @game.make(move) catch refusal {
    @notice = refusal.message
    return false
  }

  // The last card in the row may have just left it.
  if @selected > 0 and @selected == @cards().size { @selected -= 1 }
  true
}
