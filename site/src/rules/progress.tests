fn play_through(edit progress: Progress, questions: Int, error: Int) {
  progress.start(7)
  for day in 0..questions { progress.current.make(:asked(day)) }
  progress.current.break_seal()
  progress.answer(progress.current.puzzle().days_left + error)
}

test "only a win earns bells, and the best one stands" {
  var progress = Progress {}
  play_through(edit progress, 1, 1)
  expect progress.bells(:cub) == 0
  play_through(edit progress, 25, 0)
  expect progress.bells(:cub) == 1
  play_through(edit progress, 15, 0)
  play_through(edit progress, 30, 0)
  expect progress.bells(:cub) == 2 and progress.bells(:grizzle) == 0
}

test "each wolf's game waits as it was left" (visits: List<Wolf>) {
  var progress = Progress {}
  for turn, wolf in visits {
    progress.visit(wolf)
    expect progress.current.questions() == visits[..turn].count(earlier => earlier == wolf)
    progress.current.make(:asked(turn))
  }

  expect json.try_decode<Progress>(json.encode(progress)) == progress
}

test "a second game with one wolf doesn't take the place of the one on the table" {
  var progress = Progress { current: Game(:cub, 2), waiting: [Game(:cub, 1)] }
  progress.visit(:grizzle)
  progress.visit(:cub)
  expect progress.current.number == 2
}
