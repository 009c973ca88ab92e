// The screen on which hands are played: the chalkboard, the hand, and what a card would do.
must only panic explicitly

import colors { ColorSupport }
import extra/tui { Frame, Style }
import ./app { App }
import ./board { Board, BySubject, Step }
import ./card { Card }
import ./effect { Subject }
import ./goals { Week, weeks_in_term }
import ./lesson { Day, Lesson }
import ./notice { Notice }
import ./paint

const setback = Style { color: :numbered(255), background: :numbered(124), bold: true }
const forecast_row = 16

// The only green among 16 colors is too light for chalk, so there the board is black.
fn white_chalk(palette: ColorSupport) -> Style {
  Style {
    color: :numbered(255),
    background: if palette is :ansi16 { :black } else { :numbered(22) },
  }
}

fn yellow(chalk: Style) -> Style { Style { ..chalk, color: :numbered(227), bold: true } }

pub fn draw(edit frame: Frame, state: App, day: Day, current: Lesson, palette: ColorSupport) {
  proved require state.game.phase is :teaching(..)
  proved require current.hand.is_empty() or state.selected < current.hand.size

  chalk = white_chalk(palette)
  week = state.game.weeks.size + 1
  paint.header(edit frame, "Week {week} of {weeks_in_term} · {day.title} · ★ {state.game.stars()}")
  if current.is_over() {
    chalkboard(edit frame, chalk, state.game.goal(), current.board, current.board)
    chalk_notice(edit frame, chalk, current.board.notice, changes_card: false)
    paint.card_row(edit frame, 8, current.hand, state.selected)
    reason = if current.board.periods == 0 { "The bell rings!" } else { "Your hand is empty." }
    frame.put(2, forecast_row + 1, reason, paint.accent)
    onward = next_stage(day, week, current.board.notice)
    paint.key_help(edit frame, [("Enter", onward), ("i", "notices"), ("?", "help"), ("q", "quit")])
    return
  }

  chosen = current.hand[state.selected]
  opening = current.opening_board()
  chalkboard(edit frame, chalk, state.game.goal(), current.board, opening.after_card(chosen.lines))
  chalk_notice(edit frame, chalk, opening.notice, is_changed_by_notice(chosen, opening))
  paint.card_row(edit frame, 8, current.hand, state.selected)
  forecast(edit frame, chosen.title, board.resolve(chosen.lines, opening))
  paint.key_help(edit frame, [
    ("←→", "card"),
    ("Enter", "play"),
    ("n", "end lesson"),
    ("i", "notices"),
    ("?", "help"),
    ("q", "quit"),
  ])
}

fn next_stage(day: Day, week: Int, notice: Notice?) -> Text {
  match day {
    :monday => "on to {lesson.day_after_monday(notice).title}"
    :wednesday => "on to Friday"
    :friday => if week == weeks_in_term { "open your report card" } else { "to the copy room" }
  }
}

// `then` is the board as the selected card would leave it.
fn chalkboard(edit frame: Frame, chalk: Style, goal: BySubject, now: Board, then: Board) {
  paint.fill(edit frame, 0, 2, paint.page_columns, 5, chalk)
  frame.put(2, 2, "To teach by Friday", Style { ..chalk, underline: true })
  week = Week { goal, taught: now.taught }
  for at, subject in Subject.all {
    row = 3 + at
    frame.put(2, row, subject.title, chalk)
    bar(edit frame, chalk, row, goal[at], now.taught[at], then.taught[at])
    frame.put(35, row, "{"{now.taught[at]}".pad_start(2)}/{goal[at]}", chalk)
    if week.has_star(subject) { frame.put(42, row, "★", yellow(chalk)) }
    change(edit frame, chalk, 44, row, then.taught[at] - now.taught[at], is_more_better: true)
  }

  frame.put(56, 3, "Periods left {now.periods}", chalk)
  change(edit frame, chalk, 73, 3, then.periods - now.periods, is_more_better: true)
  frame.put(56, 4, "Noise        {now.noise}", if now.noise > 0 { setback } else { chalk })
  change(edit frame, chalk, 73, 4, then.noise - now.noise, is_more_better: false)
  frame.put(56, 5, "Prep         {now.prep}", chalk)
  change(edit frame, chalk, 73, 5, then.prep - now.prep, is_more_better: true)
  frame.put(0, 6, "▄".repeat(paint.page_columns), Style { ..chalk, color: :numbered(137) })
}

fn chalk_notice(edit frame: Frame, chalk: Style, notice: Notice?, changes_card: Bool) {
  taken = notice else return
  frame.put(28, 2, "Notice: {taken.title}", Style { ..chalk, bold: true })
  if changes_card { frame.append(", which changes this card", chalk) }
}

fn is_changed_by_notice(sheet: Card, opening: Board) -> Bool {
  usual = Board { ..opening, notice: none }.after_card(sheet.lines)
  Board { ..opening.after_card(sheet.lines), notice: none } != usual
}

// A bar has a cell for each point of its goal. What the card would add or wipe out is shaded.
fn bar(edit frame: Frame, chalk: Style, row: Int, goal: Size, now: Size, then: Size) {
  for point in 0..goal {
    (mark, style) = match (point < now, point < then) {
      (true, true) => ("█", chalk)
      (false, true) => ("▒", yellow(chalk))
      (true, false) => ("▒", setback)
      (false, false) => ("·", chalk)
    }

    frame.put(10 + point, row, mark, style)
  }
}

fn change(edit frame: Frame, chalk: Style, column: Int, row: Int, by: Int, is_more_better: Bool) {
  if by == 0 { return }
  style = if (by > 0) == is_more_better { yellow(chalk) } else { setback }
  frame.put(column, row, signed(by), style)
}

fn signed(by: Int) -> Text {
  if by > 0 { "+{by}" } else { "{by}" }
}

fn forecast(edit frame: Frame, title: Str, steps: [Step]) {
  frame.put(2, forecast_row, "{title} takes a period. Then, from the top:", paint.accent)
  if steps.is_empty() {
    frame.put(4, forecast_row + 1, "The class stares at a blank sheet.", paint.quiet)
  }

  for at, step in steps {
    style = if step.reach is :skipped {
      paint.quiet
    } else if step.effect.is_drawback() {
      paint.warning
    } else {
      paint.plain
    }

    times = if step.reach is :twice { "twice: " } else { "" }
    is_last = at == steps.size - 1
    frame.put(
      4,
      forecast_row + 1 + at,
      "{step.effect.label().pad_end(13)}{times}{outcome(step, at, is_last)}",
      style,
    )
  }
}

// What makes a teaching line teach more or less than it says.
fn influences(was: Board, subject: Subject) -> Text {
  var text = ""
  extra = board.extra_teaching(was.notice, subject)
  if extra != 0 and was.notice is some(taken) { text.add(", {taken.title} {signed(extra)}") }
  if was.noise > 0 { text.add(", over a noise of {was.noise}") }
  text
}

// `at` is the line's position on the card.
fn outcome(step: Step, at: Size, is_last: Bool) -> Text {
  was = step.before
  now = step.after
  if was.cuts_off(at) { return "never reached, as Mock Exams allow just two lines" }
  if step.reach is :skipped { return "never reached" }
  match step.effect {
    :teach(subject, _) | :muddle(subject, _) => {
      reason = if step.effect is :teach(..) { influences(was, subject) } else { "" }
      "{subject.title} {was.taught[Int(subject)]} → {now.taught[Int(subject)]}{reason}"
    }
    :hush(_) => "noise {was.noise} → {now.noise}"
    :noise if was.ignores_noise_lines() => "does nothing, thanks to Parents' Evening"
    :noise => "noise {was.noise} → {now.noise}, which weakens all later teaching"
    :extra_period | :overrun => "periods left {was.periods} → {now.periods}"
    :extra_prep | :marking => "prep for the copy room {was.prep} → {now.prep}"
    :draw => "draw a card, if the pile has any left"
    :next_twice if is_last => "there's no line below it, so nothing happens"
    :next_twice if was.cuts_off(at + 1) => "Mock Exams skip the next line, so nothing happens"
    :next_twice => "the next line happens twice"
    :stop => "the card stops here"
    :stop_if_noisy => if was.noise > 0 {
      "too noisy, so the card stops here"
    } else {
      "it's quiet, so carry on"
    }
  }
}
