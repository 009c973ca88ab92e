// Plays whole terms with simple strategies, to check that the goals reward clever copying.
import codec
import sha256
import ./board { Board, BySubject }
import ./card { Card }
import ./report
import ./term { Term, cost }

pub type Strategy = never_copies | copies_blindly | breeds

fn board_value(board: Board, goal: BySubject) -> Int {
  var value = 3 * board.prep - 12 * board.noise
  for at, taught in board.taught { value += 10 * min(taught, goal[at]) + taught }
  value
}

// Returns the best value that this hand can reach, and the card to play first.
fn best_play(hand: [Card], board: Board, goal: BySubject) -> (Int, Size?) {
  var best: (Int, Size?) = (board_value(board, goal), none)
  if board.periods == 0 { return best }
  for at, sheet in hand {
    after = Board { ..board, periods: board.periods - 1 }.after_card(sheet.lines)
    (value, _) = best_play(without(hand, at), after, goal)
    if value > best.0 { best = (value, at) }
  }

  best
}

// A subject that the deck already teaches well is worth less, since every week needs all three.
fn deck_value(deck: [Card]) -> Int {
  start = Board { taught: [5; 3], periods: 2, prep: 5 }
  boards = deck.map(sheet => start.after_card(sheet.lines))
  teaching = [0, 1, 2].sum(at => (400 * max(boards.sum(after => after.taught[at] - 5), 0)).isqrt())
  teaching * 5
    + boards.sum(after => 25 * after.periods + 12 * after.prep + 4 * after.draws - 25 * after.noise)
}

fn without(deck: [Card], at: Size) -> List<Card> { deck[..at] + deck[at + 1..] }

fn worst_card(deck: [Card]) -> Size {
  List.filled_by(deck.size, at => deck_value(without(deck, at))).find_max_by(value => value)
    else panic("the deck is empty")
}

// Returns the lines to retrace, with repeats, so that a copy loses the line at `target`.
fn retraces_to_lose(sheet: Card, target: Size) -> List<Size> {
  var lines = List<Size>()
  for at, line in sheet.lines {
    needed = sheet.lines[target].ink + if at > target { 1 } else { 0 }
    for _ in line.ink..needed { lines.push(at) }
  }

  lines
}

// Makes the copy that improves the deck most for its prep. Returns false if none is affordable.
fn breed(edit game: Term, prep: Size) -> Bool {
  var best_gain = 0, plan: (Size, List<Size>)? = none
  for at, sheet in game.deck {
    for target, line in sheet.lines {
      if not line.effect.is_drawback() { continue }
      retraces = retraces_to_lose(sheet, target)
      price = retraces.size * cost(:retrace(0)) + cost(:duplicate)
      made = Card { ..sheet, lines: sheet.lines[..target] + sheet.lines[target + 1..] }
      grown = game.deck + [made]
      gain = 100 * (deck_value(without(grown, worst_card(grown))) - deck_value(game.deck))
        / (price + cost(:bin))
      if price <= prep and gain > best_gain { (best_gain, plan) = (gain, (at, retraces)) }
    }
  }

  (at, retraces) = plan else return false
  for line in retraces { game.make(:work(:retrace(line), at)) }
  game.make(:work(:duplicate, at))
  true
}

fn use_copy_room(edit game: Term, strategy: Strategy) {
  while game.phase is :copying(prep) and prep > 0 {
    match strategy {
      :never_copies => return
      :copies_blindly => game.make(
        :work(:duplicate, (prep * 7 + game.weeks.size) % game.deck.size)
      ) catch _ {
        return
      }
      :breeds if game.deck.size > term.smallest_deck =>
        game.make(:work(:bin, worst_card(game.deck)))
      :breeds => if not breed(edit game, prep) { return }
    }
  }
}

pub fn play_term(seed: u64, strategy: Strategy) -> Term {
  var game = Term.new(seed)
  while game.phase is not :over {
    while game.phase is :teaching(_, current)
        and best_play(current.hand, current.board, game.goal()).1 is some(at) {
      game.make(:play(at))
    }

    use_copy_room(edit game, strategy)
    game.make(:next)
  }

  game
}

// The grade of the middle one of 21 terms.
fn usual_grade(strategy: Strategy) -> report.Grade {
  games = List.filled_by(21, seed => play_term(u64(seed), strategy))
  report.overall_grade(games.sorted_by(game => game.stars())[10].weeks)
}

test "playing well without clever copying only scrapes through" {
  expect usual_grade(each(Strategy.never_copies, :copies_blindly)) == :d
}

// This player looks just one copy ahead, so the top grades are left for one who plans.
test "breeding away drawbacks earns a good report" { expect usual_grade(:breeds) == :b }

// Everything that a term without notices depends on: its inks, goals, deals and results.
fn diary(seed: u64) -> Text {
  var game = Term.new(seed), text = ""
  while game.phase is not :over {
    text.add("{game.deck} {game.goal()}\n")
    while game.phase is :teaching(_, current) {
      now = current.board
      text.add("{current.hand} {now.taught} {now.noise} {now.periods} {now.prep}\n")
      game.make(:play(best_play(current.hand, now, game.goal()).1 else break))
    }

    use_copy_room(edit game, :breeds)
    game.make(:next)
  }

  text + "{game.stars()} stars"
}

fn fingerprint(seed: u64) -> Text { codec.hex(sha256.sha256(diary(seed)))[..16] }

// These were recorded before there were notices. Players pass term numbers on, so they must stay.
test "a numbered term that takes no notice is the same as it always was" {
  expect [0, 1, 7, 999_999, u64.max_value()].map(seed => fingerprint(seed)) == [
    "8da36abe51104ac5", "6785b81f5c3bfe62", "4aedb746420f0d2c", "15ba6aef05f4ac1d",
    "12ddaa38997c2b91",
  ]
}
