// Why a move can't be made.

pub table Refusal | message: Str {
  wrong_time      | "You can't do that now."
  no_such_card    | "There's no card there."
  no_periods      | "The bell has rung."
  no_such_line    | "There's no line there."
  already_darkest | "That line is as dark as it gets."
  blank_card      | "A blank sheet has no line to lose, so it can't be copied."
  deck_too_small  | "You need ten cards for the week. Run off a copy before you bin one."
  not_enough_prep | "You haven't enough prep left for that."
  not_on_offer    | "That notice isn't on offer this week."
}
