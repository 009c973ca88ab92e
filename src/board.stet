// How the class is doing, and how a card's lines change that.
import ./card { Line }
import ./effect { Effect, Subject }
import ./notice { Notice, cuts_off, extra_teaching, ignores_noise_lines }

// A number for each subject, in the order of `Subject.all`.
pub type BySubject = [Size; 3]

// `draws` counts the cards that are owed to the hand once a card has resolved. A board lasts
// for one week, and `notice` is the one that the week is played under.
pub data Board {
  taught: BySubject = [0; 3],
  noise: Size = 0,
  periods: Size = 0,
  prep: Size = 0,
  draws: Size = 0,
  notice: Notice? = none,
}

// What becomes of a line when its turn comes.
pub type Reach = once | twice | skipped

pub data Step { effect: Effect, reach: Reach, before: Board, after: Board }

// The rules stop every number on the board at 0.
fn reduced(value: Int, by: Size) -> Size { max(value - by, 0) }

pub spec fn is_no_worse(now: Board, was: Board) -> Bool {
  now.taught[0] >= was.taught[0]
    and now.taught[1] >= was.taught[1]
    and now.taught[2] >= was.taught[2]
    and now.noise <= was.noise
    and now.periods >= was.periods
    and now.prep >= was.prep
    and now.draws >= was.draws
}

fn Board.after_effect(self, effect: Effect) -> Board {
  // The red marks are honest: only a drawback can hurt, and a drawback never helps.
  claim if effect.is_drawback() { is_no_worse(self, result) } else { is_no_worse(result, self) }
  claim result.notice == @notice

  // A notice changes how much a teaching line does, and not what a loss takes away.
  claim if effect is :teach(subject, amount) {
    more = match (@notice, subject) {
      (some(:school_trip), :science) | (some(:book_week), :reading) => 2
      (some(:book_week), :sums) => -1
      else => 0
    }

    result.taught[Int(subject)] == @taught[Int(subject)] + max(amount + more - @noise, 0)
  }

  claim if effect is :muddle(subject, amount) {
    result.taught[Int(subject)] == max(@taught[Int(subject)] - amount, 0)
  }

  claim if effect is :noise {
    result
      == if @notice is some(:parents_evening) { self } else { Board { ..self, noise: @noise + 1 } }
  }

  var next = self
  match effect {
    :teach(subject, amount) =>
      next.taught[Int(subject)] += reduced(amount + extra_teaching(@notice, subject), @noise)
    :muddle(subject, amount) => next.taught[Int(subject)] = reduced(@taught[Int(subject)], amount)
    :hush(amount) => next.noise = reduced(@noise, amount)
    :noise => if not ignores_noise_lines(@notice) { next.noise += 1 }
    :extra_period => next.periods += 1
    :overrun => next.periods = reduced(@periods, 1)
    :extra_prep => next.prep += 1
    :marking => next.prep = reduced(@prep, 1)
    :draw => next.draws += 1
    :next_twice | :stop | :stop_if_noisy => {}
  }

  next
}

fn Board.after_line(self, effect: Effect, reach: Reach) -> Board {
  match reach {
    :skipped => self
    :once => @after_effect(effect)
    :twice => @after_effect(effect).after_effect(effect)
  }
}

table reach_below(reach: Reach, effect: Effect, is_noisy: Bool) -> Reach {
  :skipped | _              | _    => :skipped
  _        | :stop          | _    => :skipped
  _        | :stop_if_noisy | true => :skipped
  _        | :next_twice    | _    => :twice
  _        | _              | _    => :once
}

// `step` starts where `above` left off, and only that line decides whether it's doubled or skipped.
// In Mock Exams, though, it's also skipped if it isn't one of the top two.
pub spec fn follows(step: Step, above: Step, at: Int) -> Bool {
  is_stopped = above.reach is :skipped
    or (above.after.notice is some(:mock_exams) and at >= 2)
    or above.effect is :stop
    or (above.effect is :stop_if_noisy and above.after.noise > 0)
  step.before == above.after
    and (step.reach is :skipped) == is_stopped
    and (step.reach is :twice) == (not is_stopped and above.effect is :next_twice)
}

// Plays the lines on a board, and returns what each of them did.
pub fn resolve(lines: [Line], start: Board) -> List<Step> {
  // There's a step for each line that's on the card, from top to bottom, and for nothing else.
  claim result.size == lines.size
  claim every at, step in result {
    step.effect == lines[at].effect
      and step.after == step.before.after_line(step.effect, step.reach)
  }

  claim if result.size > 0 { result[0].before == start and result[0].reach is :once }
  claim every at in 1..result.size { follows(result[at], result[at - 1], at) }
  claim every step in result { step.after.notice == start.notice }

  // A line that's skipped does nothing, and a card is owed for each time that a Draw 1 happens.
  claim every step in result {
    if step.reach is :skipped { step.after == step.before }
  }

  claim every step in result {
    step.after.draws - step.before.draws == match (step.effect, step.reach) {
      (:draw, :once) => 1
      (:draw, :twice) => 2
      else => 0
    }
  }

  // Once its drawbacks have been bred away, a card can't set the class back, and only Mock Exams
  // skip any of its lines.
  claim if lines.all(line => not line.effect.is_drawback()) {
    every at, step in result {
      is_no_worse(step.after, start)
        and (step.reach is :skipped) == (start.notice is some(:mock_exams) and at >= 2)
    }
  }

  var steps = List<Step>(), board = start, reach = Reach.once
  for at, line in lines {
    invariant at == 0 or board == steps[at - 1].after
    invariant if at == 0 {
      reach is :once
    } else {
      reach == reach_below(steps[at - 1].reach, steps[at - 1].effect, board.noise > 0)
    }

    if cuts_off(start.notice, at) { reach = :skipped }
    after = board.after_line(line.effect, reach)
    steps.push(Step { effect: line.effect, reach, before: board, after })
    board = after
    reach = reach_below(reach, line.effect, after.noise > 0)
  }

  steps
}

// Returns the board that the lines leave behind.
pub fn Board.after_card(self, lines: [Line]) -> Board {
  claim result == if lines.is_empty() { self } else { resolve(lines, self)[lines.size - 1].after }
  claim result.notice == @notice

  resolve(lines, self).last()?.after else self
}
