// What each notice does, which is shown whenever the player asks.
must only panic explicitly

import extra/tui { Frame }
import ./notice { Notice }
import ./paint
import ./term { Term }

fn wording(pinned: Notice) -> [Str; 2] {
  match pinned {
    :school_trip => [
      "There's no Wednesday lesson. Monday and Friday have",
      "5 periods. Science lines teach 2 more.",
    ]
    :wet_play => [
      "Lessons have 5 periods. Each, Monday's too, starts by",
      "adding 1 noise, after the usual drop.",
    ]
    :book_week => ["Reading lines teach 2 more, and Sums lines 1 less.", ""]
    :mock_exams => ["Only the top two lines that a card still has happen.", ""]
    :parents_evening => ["Noise +1 does nothing. Friday has 2 periods.", ""]
    :chickenpox => ["Every goal is 3 lower. Lessons deal 3 cards.", ""]
    :student_teacher => ["Lessons deal 7 cards. The week starts with 6 prep.", ""]
    :inspection => ["Every goal is 2 higher. The week starts with 12 prep.", ""]
  }
}

pub fn draw(edit frame: Frame, game: Term) {
  paint.header(edit frame, "Staffroom notices")
  for at, pinned in Notice.all {
    row = 2 + 2 * at
    note = status(game, pinned)
    frame.put(2, row, pinned.title, if note is none { paint.plain } else { paint.accent })
    if note is some(text) { frame.put(2, row + 1, "({text})", paint.gold) }
    for down, part in wording(pinned) { frame.put(22, row + down, part, paint.plain) }
  }

  frame.put(2, 19, "More and less apply to teaching lines alone, and not to losses.", paint.quiet)
  frame.put(2, 20, "A notice's prep goes to the copy room after its week.", paint.quiet)
  paint.key_help(edit frame, [("Any key", "to the game")])
}

fn status(game: Term, pinned: Notice) -> Str? {
  match game.phase {
    :teaching(..) if game.notice == pinned => "this week"
    :copying(_) if game.notice == pinned => "taken"
    :copying(_) if game.offer().has(pinned) => "on offer"
    else => none
  }
}
