// The state of the interface, and what each key does to it.
must only panic explicitly

import extra/tui { Key }
import ./card { Card, is_retraced }
import ./notice { Notice }
import ./order { Order }
import ./term { Job, Move, Term }

// Two turns of the handle, in quarter turns.
const crank_per_copy = 8

// What takes the next key before the game does.
pub type Prompt = help | notices | confirm_quit | confirm_moving_on

// Which way an arrow key moves the selection or the pen.
type Direction = Int where it == -1 or it == 1

// How things stood before a job or a sort. The copy room hides nothing, so taking one back is fair.
data Snapshot { game: Term, order: Order, selected: Size, line: Size }

// The screens can read the term, but only a key changes it.
pub type App {
  pub readonly game: Term,
  pub readonly order: Order,  // how the copy room lays the deck out
  pub prompt: Prompt? = none,
  pub readonly selected: Size = 0,  // a position in `cards()`
  pub readonly line: Size = 0,  // the line of that card that the pen is on
  pub readonly reply: Text = "",  // the answer to the last key
  undo_history: List<Snapshot> = [],  // for this visit to the copy room
  pub crank: Size = 0,  // the quarter turns that the duplicator has still to be shown making
  pub readonly has_quit: Bool = false,
}
  // Undo can't reach back past the copy room's door, to take back a play or a week.
  claim every earlier in @undo_history { is_same_visit(earlier.game, @game) }
  claim every earlier in @undo_history {
    points_at(earlier.game, earlier.order, earlier.selected, earlier.line)
  }
  claim points_at(@game, @order, @selected, @line)

// The order covers the deck, the selection is on a card that's on the desk, and the pen is on one
// of its lines, unless there are none. The screens look all three up without checking.
spec fn points_at(game: Term, order: Order, selected: Int, line: Int) -> Bool {
  order.places.size == game.deck.size and match game.phase {
    :teaching(_, current) => line == 0 and 0 <= selected < max(current.hand.size, 1)
    else => 0 <= selected < game.deck.size
      and 0 <= line < max(game.deck[order.places[selected]].lines.size, 1)
  }
}

spec fn is_same_visit(was: Term, now: Term) -> Bool {
  was.phase is :copying(_)
    and now.phase is :copying(_)
    and was.seed == now.seed
    and was.weeks == now.weeks
}

// The term after a move, which is the same term if that's refused. Only claims use this.
fn after(game: Term, move: Move) -> Term {
  var next = copy game
  next.make(move) catch _ {}
  next
}

// The move that a key asks for, if any.
spec fn App.move_for(self, key: Key) -> Move? {
  match (@prompt, @game.phase, key) {
    (some(:confirm_moving_on), _, :char('y' | 'Y')) => :next
    (none, :teaching(_, current), :enter | :char(' ' | 'n')) if current.is_over() => :next
    (none, :teaching(..), :enter | :char(' ')) => :play(@selected)
    (none, :copying(_), :char('r')) => :work(:retrace(@line), @place_in_deck())
    (none, :copying(_), :char('c')) => :work(:duplicate, @place_in_deck())
    (none, :copying(_), :char('b')) => :work(:bin, @place_in_deck())
    (none, :copying(_), :char('1')) => :choose(toggled(@game.notice, @game.offer()[0]))
    (none, :copying(_), :char('2')) => :choose(toggled(@game.notice, @game.offer()[1]))
    (none, :copying(0), :char('n')) => :next
    else => none
  }
}

spec fn toggled(taken: Notice?, pressed: Notice) -> Notice? {
  if taken == pressed { none } else { pressed }
}

// The row of cards `now` is the row `was`, after the job on its card at `at`.
spec fn shows_job(now: [Card], was: [Card], job: Job, at: Int) -> Bool {
  0 <= at < was.size and match job {
    :retrace(line) => now.size == was.size
      and now == was[..at] + [now[at]] + was[at + 1..]
      and is_retraced(now[at], was[at], line)
    :duplicate =>
      was[at].duplicate() is some(made) and now == was[..at + 1] + [made] + was[at + 1..]
    :bin => now == was[..at] + was[at + 1..]
  }
}

// The question or the page that a key brings up. Any key puts away one that's already there.
spec fn App.prompt_for(self, key: Key) -> Prompt? {
  match (@prompt, @game.phase, key) {
    (none, _, :char('?')) => :help
    (none, _, :char('i')) => :notices
    (none, :teaching(..) | :copying(_), :char('q')) => :confirm_quit
    (none, :teaching(_, current), :char('n')) if not current.is_over() => :confirm_moving_on
    (none, :copying(prep), :char('n')) if prep > 0 => :confirm_moving_on
    else => none
  }
}

pub fn App.new(seed: u64) -> App {
  game = Term.new(seed)
  App { order: Order.new(game.deck.size), game }
}

// The cards that are on the desk, from left to right.
pub fn App.cards(self) -> List<Card> {
  if @game.phase is :teaching(_, current) { current.hand } else { @order.lay_out(@game.deck) }
}

// The size of `App.cards()`, without copying every card. It needs only the term, so it can also be
// asked straight after a move, before the order and the selection have caught up.
fn count_on_desk(game: Term) -> Size {
  if game.phase is :teaching(_, current) { current.hand.size } else { game.deck.size }
}

// Where the selected card is in the term's deck, which is how a move names it.
pub fn App.place_in_deck(self) -> Size {
  proved require @game.phase is :copying(_)

  @order.places[@selected]
}

pub fn App.press(edit self, key: Key) {
  spec before = Snapshot {
    game: old @game,
    order: old @order,
    selected: old @selected,
    line: old @line,
  }

  // A key makes its move on the selected card and line. Otherwise only undo and another term change
  // the game.
  claim match ((old self).move_for(key), old @prompt, old @game.phase, key) {
    (some(move), _, _, _) => identical(@game, after(old @game, move))
    (none, none, :copying(_), :char('u')) if (old @undo_history).last() is some(earlier) =>
      identical(@game, after(earlier.game, :choose(old @game.notice)))
        and identical(@undo_history + [earlier], old @undo_history)
    (none, none, :copying(_), :char('s')) => identical(@game, old @game)
    (none, none, :over, :char('a')) => identical(@game, Term.new((old @game.seed) +% 1))
    else => identical(@game, old @game) and identical(@undo_history, old @undo_history)
  }

  // What undo goes back to is the whole term as it was before the job, so its prep comes back too.
  claim if (old self).move_for(key) is some(:work(..)) {
    if identical(@game, old @game) {
      identical(@undo_history, old @undo_history)
    } else {
      identical(@undo_history, old @undo_history + [before])
    }
  }

  // A sort can be undone as a job can. If there's nothing to sort, nothing moves.
  claim if old @prompt is none and old @game.phase is :copying(_) and key is :char('s') {
    if before.order.is_worst_first(before.game.deck) {
      @selected == old @selected
        and @line == old @line
        and identical(@undo_history, old @undo_history)
    } else {
      @selected == 0 and @line == 0 and identical(@undo_history, old @undo_history + [before])
    }
  }

  // The deck never sorts itself. Only s, undo, another term, a copy and a binning change the order.
  // The arm for those last two is just `true` because the next claim covers them, by saying where
  // each card ends up on the desk.
  claim match (old @prompt, old @game.phase, key) {
    (none, :copying(_), :char('s')) => @order == before.order.worst_first(before.game.deck)
    (none, :copying(_), :char('u')) if (old @undo_history).last() is some(earlier) =>
      @order == earlier.order and @selected == earlier.selected and @line == earlier.line
    (none, :copying(_), :char('c' | 'b')) if @game.deck.size != old @game.deck.size => true
    (none, :over, :char('a')) => @order == Order.new(10)
    else => @order == old @order
  }

  // Sorted or not, a job is done to the selected card of those on the desk, and no other moves.
  claim if (old self).move_for(key) is some(:work(job, _)) and not identical(@game, old @game) {
    shows_job(@cards(), (old self).cards(), job, old @selected)
  }

  // Choosing a notice isn't a job. It leaves undo alone, and undo leaves it alone.
  claim if (old self).move_for(key) is some(:choose(_)) {
    identical(@undo_history, old @undo_history)
  }

  claim if key is :char('u') { @game.notice == old @game.notice }

  // A y only ever answers the question that the key before it asked.
  claim @prompt == (old self).prompt_for(key)

  // q quits from the report card, and a term that's under way is only abandoned by a y.
  claim if not old @has_quit {
    @has_quit == match (old @prompt, old @game.phase, key) {
      (none, :over, :char('q')) | (some(:confirm_quit), _, :char('y' | 'Y')) => true
      else => false
    }
  }

  @reply.clear()
  if @prompt.take() is some(prompt) { return @answer(prompt, key) }
  match key {
    :left => @step_card(-1)
    :right => @step_card(1)
    :char('?') => @prompt = :help
    :char('i') => @prompt = :notices
    :char('q') => if @game.phase is :over { @has_quit = true } else { @prompt = :confirm_quit }
    else => match @game.phase {
      :teaching(_, current) => @press_in_class(key, current.is_over())
      :copying(prep) => @press_in_copy_room(key, prep)
      :over => if key is :char('a') { self = App.new(@game.seed +% 1) }
    }
  }
}

// Any key but y means no.
fn App.answer(edit self, prompt: Prompt, key: Key) {
  if key is not :char('y' | 'Y') { return }
  match prompt {
    :help | :notices => {}
    :confirm_quit => @has_quit = true
    :confirm_moving_on => @move_on()
  }
}

fn App.press_in_class(edit self, key: Key, is_over: Bool) {
  match key {
    :enter | :char(' ') => if is_over { @move_on() } else { @play() }
    :char('n') => if is_over { @move_on() } else { @prompt = :confirm_moving_on }
    else => {}
  }
}

fn App.press_in_copy_room(edit self, key: Key, prep: Size) {
  proved require @game.phase is :copying(_)

  match key {
    :up => @step_line(-1)
    :down => @step_line(1)
    :char('r') => @work(:retrace(@line))
    :char('c') => @work(:duplicate)
    :char('b') => @work(:bin)
    :char('s') => @sort()
    :char('u') => @undo()
    :char('1') => @toggle(@game.offer()[0])
    :char('2') => @toggle(@game.offer()[1])
    :char('n') => if prep == 0 { @move_on() } else { @prompt = :confirm_moving_on }
    else => {}
  }
}

fn App.play(edit self) {
  if not attempt(edit @game, :play(@selected), edit @reply) { return }
  @selected = nearest_card(@game, @selected)
}

// Does the job on the selected card, and all that follows from it.
fn App.work(edit self, job: Job) {
  proved require @game.phase is :copying(_)

  place = @place_in_deck()
  title = copy @game.deck[place].title
  before = @snapshot()
  if not attempt(edit @game, :work(job, place), edit @reply) { return }
  @undo_history.push(before)
  match job {
    :retrace(_) => @reply = "You go over the line again, pressing hard."
    :duplicate => {
      @order.add_copy(@selected)
      @crank = crank_per_copy
      @reply = "Ka-chunk! A cool, damp copy of {title} lands beside its parent."
    }
    :bin => {
      @order.bin(@selected)
      (@selected, @line) = (nearest_card(@game, @selected), 0)
      @reply = "{title} goes in the bin."
    }
  }
}

// Where the selection goes once the card at `at` has left the desk, which may have been the last.
fn nearest_card(game: Term, at: Size) -> Size {
  if at > 0 and at == count_on_desk(game) { at - 1 } else { at }
}

fn App.sort(edit self) {
  proved require @game.phase is :copying(_)

  sorted = @order.worst_first(@game.deck)
  if sorted == @order { return @reply.add("The deck is already in order.") }
  @undo_history.push(@snapshot())
  (@order, @selected, @line) = (sorted, 0, 0)
  @reply = "You sort the deck, worst sheets first."
}

fn App.toggle(edit self, offered: Notice) {
  is_taken = @game.notice == offered
  move: Move = :choose(if is_taken { none } else { offered })
  if not attempt(edit @game, move, edit @reply) { return }
  @reply = if is_taken {
    "You take down {offered.title}."
  } else {
    "You pin up {offered.title} for next week."
  }
}

fn App.snapshot(self) -> Snapshot {
  Snapshot { game: @game, order: @order, selected: @selected, line: @line }
}

// A snapshot has the notice that was taken at the time, so the present choice is made again.
fn App.undo(edit self) {
  before = @undo_history.pop() else return @reply.add("There's nothing to undo.")
  taken = @game.notice
  (@game, @order, @selected, @line) = (before.game, before.order, before.selected, before.line)
  @game.make(:choose(taken)) catch _ { panic("the offers changed during a visit") }
  @reply = "Undone. Nobody saw."
}

fn App.select(edit self, at: Size) {
  proved require points_at(@game, @order, at, 0)

  (@selected, @line) = (at, 0)
}

fn App.step_line(edit self, by: Direction) {
  proved require @game.phase is :copying(_)

  count = @game.deck[@place_in_deck()].lines.size
  if count > 0 { @line = (@line + by).floor_mod(count) }
}

fn App.step_card(edit self, by: Direction) {
  count = count_on_desk(@game)
  if count > 0 { @select((@selected + by).floor_mod(count)) }
}

fn App.move_on(edit self) {
  @undo_history.clear()
  @select(0)
  _ = attempt(edit @game, :next, edit @reply)
}

// Makes the move and returns true, or else puts why it's refused in `reply`. It takes just these
// two fields, since a move can leave an App's order and selection out of date until the caller
// mends them.
fn attempt(edit game: Term, move: Move, edit reply: Text) -> Bool {
  game.make(move) catch refusal {
    reply = refusal.message
    return false
  }

  true
}
