// Why a move can't be made.

pub table Refusal | message: Str {
  wrong_time      | "You can't do that now."
  no_such_card    | "There's no card there."
  no_periods      | "The bell has rung."
}
