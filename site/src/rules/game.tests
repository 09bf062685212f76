test "a question costs one and a showing three, and a repeat is free" {
  var game = Game(:cub, 1)
  for day in [40, 70, 40] { game.make(:asked(day)) }
  game.make(:showed(game.sheet.calendar()))
  game.make(:showed(game.sheet.calendar()))
  expect game.questions() == 5

  game.change_sheet(:month(0, 35))
  game.make(:showed(game.sheet.calendar()))
  expect game.questions() == 8
}

test "an answer only counts after the invitation, and only once" {
  var game = Game(:cub, 1)
  right = game.puzzle().days_left
  game.answer(right)
  expect game.stage == :asking

  game.break_seal()
  var lucky = copy game
  lucky.answer(right)
  expect lucky.is_won()

  game.answer(right + 1)
  game.break_seal()
  game.answer(right)
  expect game.is_over() and not game.is_won()
}

test "bells are lost just past the par, and just past twice that" {
  expect [10, 11, 20, 21].map(questions => bells(Game(:cub, 1).par(), questions)) == [3, 2, 2, 1]
}
