fn Term.lesson(self) -> Lesson {
  :teaching(_, current) = @phase else panic("there's no lesson")
  current
}

fn Term.play_out_lesson(edit self) {
  while not @lesson().is_over() { @make(:play(0)) }
}

test "a term is eight weeks of three lessons, with the copy room between weeks" {
  var game = Term.new(1), diary = ""
  while game.phase is not :over {
    diary.add(if game.phase is :teaching(day, _) { day.title[..1] } else { " " })
    game.make(:next)
  }

  expect diary == "MWF MWF MWF MWF MWF MWF MWF MWF"
  expect game.stars() == 0
  expect game.make(each(Move.next, :play(0))) fails :wrong_time
}

test "a week's work carries over between lessons, and the noise drops by one" (seed: u64) {
  var game = Term.new(seed)
  game.play_out_lesson()
  left = game.lesson().board
  game.make(:next)
  expect game.lesson().board == Board { ..left, noise: max(left.noise - 1, 0), periods: 3 }
}

test "Friday's prep goes to the copy room, and Monday starts clean" (seed: u64) {
  var game = Term.new(seed), prep = 0
  for _ in Day.all {
    game.play_out_lesson()
    prep = game.lesson().board.prep
    game.make(:next)
  }

  expect game.phase is :copying(given) and given == prep
  expect game.make(:play(0)) fails :wrong_time
  game.make(:next)
  expect game.lesson().board == Board { periods: 3, prep: 6 }
}

test "a goal that's met exactly earns its star, and a surplus doesn't make up for a miss" {
  expect Week { goal: [4, 6, 8], taught: [4, 5, 30] }.stars() == 2
}

test "a seed repeats its term, and another seed deals another" {
  expect Term.new(7).lesson().hand == Term.new(7).lesson().hand
  expect Term.new(7).lesson().hand != Term.new(8).lesson().hand
}
