// The screen on which hands are played: the chalkboard, the hand, and what a card would do.
must only panic explicitly

import colors { ColorSupport }
import extra/tui { Frame, Style }
import ./app { App }
import ./board { Board, BySubject, Step }
import ./effect { Subject }
import ./goals { earns_star, weeks_in_term }
import ./lesson { Lesson }
import ./notice { Notice, cuts_off, day_after_monday, extra_teaching, ignores_noise_lines }
import ./paint { Writing, chalk, setback, yellow_chalk }
import ./usual_week { Day }

const forecast_row = 16

pub fn draw(edit frame: Frame, state: App, day: Day, current: Lesson, palette: ColorSupport) {
  proved require state.game.phase is :teaching(..)
  proved require current.hand.is_empty() or state.selected < current.hand.size

  week = state.game.weeks.size + 1
  paint.header(edit frame, "Week {week} of {weeks_in_term} · {day.title} · ★ {state.game.stars()}")

  play = next_play(current, state.selected)
  then = play?.then else current.board
  writing = chalkboard(state.game.goal(), current.board, then, play?.is_changed_by_notice == true)
  paint.chalkboard(edit frame, writing, palette)
  paint.card_row(edit frame, 8, current.hand, state.selected)

  if play is some(it) {
    forecast(edit frame, it.title, it.steps)
  } else {
    reason = if current.board.periods == 0 { "The bell rings!" } else { "Your hand is empty." }
    frame.put(2, forecast_row + 1, reason, paint.accent)
  }

  onward = next_stage(day, week, current.board.notice)
  keys: List<(Str, Str)> = if play is none {
    [("Enter", onward)]
  } else {
    [("←→", "card"), ("Enter", "play"), ("n", "end lesson")]
  }

  paint.key_help(edit frame, keys + [("i", "notices"), ("?", "help"), ("q", "quit")])
}

// What playing a card would do. `then` is the board that it would leave.
data Play { title: Text, steps: List<Step>, then: Board, is_changed_by_notice: Bool }

// Returns none once the lesson is over.
fn next_play(current: Lesson, selected: Size) -> Play? {
  proved require current.hand.is_empty() or selected < current.hand.size

  if current.is_over() { return none }
  sheet = current.hand[selected]
  opening = current.opening_board()
  then = opening.after_card(sheet.lines)
  usual = Board { ..opening, notice: none }.after_card(sheet.lines)
  Play {
    title: sheet.title,
    steps: board.resolve(sheet.lines, opening),
    then,
    is_changed_by_notice: Board { ..then, notice: none } != usual,
  }
}

fn next_stage(day: Day, week: Int, notice: Notice?) -> Text {
  match day {
    :monday => "on to {day_after_monday(notice).title}"
    :wednesday => "on to Friday"
    :friday => if week == weeks_in_term { "open your report card" } else { "to the copy room" }
  }
}

// Returns what's written on the chalkboard. `then` is the board as the selected card would leave
// it, and `changes_card` is whether the week's notice makes a difference to that.
fn chalkboard(goal: BySubject, now: Board, then: Board, changes_card: Bool) -> List<Writing> {
  var writing = List<Writing>()
  write(edit writing, 2, 2, "To teach by Friday", Style { ..chalk, underline: true })
  if now.notice is some(taken) { chalk_notice(edit writing, taken, changes_card) }
  for at, subject in Subject.all {
    row = 3 + at
    write(edit writing, 2, row, subject.title)
    bar(edit writing, row, goal[at], now.taught[at], then.taught[at])
    write(edit writing, 35, row, "{"{now.taught[at]}".pad_start(2)}/{goal[at]}")
    if earns_star(now.taught[at], goal[at]) { write(edit writing, 42, row, "★", yellow_chalk) }
    change(edit writing, 44, row, then.taught[at] - now.taught[at], is_more_better: true)
  }

  write(edit writing, 56, 3, "Periods left {now.periods}")
  change(edit writing, 73, 3, then.periods - now.periods, is_more_better: true)
  noise_style = if now.noise > 0 { setback } else { chalk }
  write(edit writing, 56, 4, "Noise        {now.noise}", noise_style)
  change(edit writing, 73, 4, then.noise - now.noise, is_more_better: false)
  write(edit writing, 56, 5, "Prep         {now.prep}")
  change(edit writing, 73, 5, then.prep - now.prep, is_more_better: true)
  writing
}

fn write(edit writing: List<Writing>, column: Int, row: Int, text: Str, style: Style = chalk) {
  writing.push(Writing { column, row, text, style })
}

fn chalk_notice(edit writing: List<Writing>, taken: Notice, changes_card: Bool) {
  heading = "Notice: {taken.title}"
  end = 28 + heading.char_count()
  write(edit writing, 28, 2, heading, Style { ..chalk, bold: true })
  if changes_card { write(edit writing, end, 2, ", which changes this card") }
}

// A bar has a cell for each point of its goal. What the card would add or wipe out is shaded.
fn bar(edit writing: List<Writing>, row: Int, goal: Size, now: Size, then: Size) {
  for point in 0..goal {
    (mark, style) = match (point < now, point < then) {
      (true, true) => ("█", chalk)
      (false, true) => ("▒", yellow_chalk)
      (true, false) => ("▒", setback)
      (false, false) => ("·", chalk)
    }

    write(edit writing, 10 + point, row, mark, style)
  }
}

fn change(edit writing: List<Writing>, column: Int, row: Int, by: Int, is_more_better: Bool) {
  if by == 0 { return }
  style = if (by > 0) == is_more_better { yellow_chalk } else { setback }
  write(edit writing, column, row, signed(by), style)
}

fn signed(by: Int) -> Text {
  if by > 0 { "+{by}" } else { "{by}" }
}

fn forecast(edit frame: Frame, title: Str, steps: [Step]) {
  frame.put(2, forecast_row, "{title} takes a period. Then, from the top:", paint.accent)
  if steps.is_empty() {
    frame.put(4, forecast_row + 1, "The class stares at a blank sheet.", paint.quiet)
  }

  for at, step in steps {
    style = if step.reach is :skipped {
      paint.quiet
    } else if step.effect.is_drawback() {
      paint.warning
    } else {
      paint.plain
    }

    times = if step.reach is :twice { "twice: " } else { "" }
    is_last = at == steps.size - 1
    frame.put(
      4,
      forecast_row + 1 + at,
      "{step.effect.label().pad_end(13)}{times}{outcome(step, at, is_last)}",
      style,
    )
  }
}

// What makes a teaching line teach more or less than it says.
fn influences(was: Board, subject: Subject) -> Text {
  var text = ""
  extra = extra_teaching(was.notice, subject)
  if extra != 0 and was.notice is some(taken) { text.add(", {taken.title} {signed(extra)}") }
  if was.noise > 0 { text.add(", over a noise of {was.noise}") }
  text
}

// `at` is the line's position on the card.
fn outcome(step: Step, at: Size, is_last: Bool) -> Text {
  was = step.before
  now = step.after
  if cuts_off(was.notice, at) { return "never reached, as Mock Exams allow just two lines" }
  if step.reach is :skipped { return "never reached" }
  match step.effect {
    :teach(subject, _) | :muddle(subject, _) => {
      reason = if step.effect is :teach(..) { influences(was, subject) } else { "" }
      "{subject.title} {was.taught[Int(subject)]} → {now.taught[Int(subject)]}{reason}"
    }
    :hush(_) => "noise {was.noise} → {now.noise}"
    :noise if ignores_noise_lines(was.notice) => "does nothing, thanks to Parents' Evening"
    :noise => "noise {was.noise} → {now.noise}, which weakens all later teaching"
    :extra_period | :overrun => "periods left {was.periods} → {now.periods}"
    :extra_prep | :marking => "prep for the copy room {was.prep} → {now.prep}"
    :draw => "draw a card, if the pile has any left"
    :next_twice if is_last => "there's no line below it, so nothing happens"
    :next_twice if cuts_off(was.notice, at + 1) =>
      "Mock Exams skip the next line, so nothing happens"
    :next_twice => "the next line happens twice"
    :stop => "the card stops here"
    :stop_if_noisy => if was.noise > 0 {
      "too noisy, so the card stops here"
    } else {
      "it's quiet, so carry on"
    }
  }
}
