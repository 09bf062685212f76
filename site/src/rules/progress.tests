fn play_through(edit progress: Progress, questions: Int, error: Int) {
  progress.start(progress.current.number + 1)
  for day in 0..questions { progress.ask(day) }
  progress.break_seal()
  progress.answer(progress.current.puzzle().days_left + error)
}

test "only a win earns bells, and the best one stands" {
  var progress = Progress {}
  play_through(edit progress, 1, 1)
  expect progress.bells(:cub) == 0
  play_through(edit progress, 25, 0)
  expect progress.bells(:cub) == 1
  play_through(edit progress, 15, 0)
  play_through(edit progress, 30, 0)
  expect progress.bells(:cub) == 2 and progress.bells(:grizzle) == 0
}

test "each wolf's game waits as it was left" (visits: List<Wolf>) {
  var progress = Progress {}
  for turn, wolf in visits {
    progress.visit(wolf)
    expect progress.current.questions() == visits[..turn].count(earlier => earlier == wolf)
    progress.ask(turn)
  }

  expect json.try_decode<Progress>(json.encode(progress)) == progress
}

test "a second game with one wolf doesn't take the place of the one on the table" {
  var progress = Progress { current: Game(:cub, 2), waiting: [Game(:cub, 1)] }
  progress.visit(:grizzle)
  progress.visit(:cub)
  expect progress.current.number == 2
}

// With so few calendars, a game is often at one that's been played before.
type Few = Int where 1 <= it <= 3

type Step =
  | ask(times: u8)
  | show
  | change_sheet
  | break_seal
  | finish(is_right: Bool)
  | start(Few)
  | visit(is_cub: Bool)
  | reload

fn take_step(edit progress: Progress, step: Step) {
  match step {
    :ask(times) => for day in 0..=Int(times) % 25 { progress.ask(day) }
    :show => progress.show_sheet()
    :change_sheet => progress.change_sheet(:month(0, 35))
    :break_seal => progress.break_seal()
    :finish(is_right) => {
      progress.break_seal()
      progress.answer(if is_right { progress.current.puzzle().days_left } else { 5 })
    }
    :start(number) => progress.start(number)
    :visit(is_cub) => progress.visit(if is_cub { :cub } else { :grizzle })
    :reload => progress = json.try_decode<Progress>(json.encode(progress)) else panic("it reads")
  }
}

test "the bells are those of the best first try, whatever else is played" (steps: List<Step>) {
  var progress = Progress(), earned = Map<Wolf, Int>()

  // A game is known by the turn at which it was started.
  var started = Map<Wolf, Int>(), first_tries = Map<(Wolf, Int), Int>()
  for turn, step in steps {
    take_step(edit progress, step)
    played = progress.current
    if step is :start(_) { started[played.wolf] = turn }
    this_try = started.get(played.wolf) else -1
    if step is :ask(_) | :show | :break_seal | :finish(_) {
      first_try = first_tries.get_or_insert((played.wolf, played.number), this_try)
      if first_try == this_try and played.is_won() {
        best = earned.get(played.wolf) else 0
        earned[played.wolf] = max(best, game.bells(played.par(), played.questions()))
      }
    }

    first = first_tries.get((played.wolf, played.number)) else this_try
    expect progress.is_practice() == (first != this_try)
    for wolf in Wolf.all { expect progress.bells(wolf) == (earned.get(wolf) else 0) }
  }
}

// Gives the progress of a player who has met all of the Cub's calendars but a few, and is at No. 1.
pub fn having_met_all_but(unmet: [Int]) -> Progress {
  var progress = Progress()
  for number in reverse 1..=9999 {
    progress.start(number)
    if not unmet.has(number) { progress.ask(40) }
  }

  progress
}

test "another number is one of the last that haven't been met, and never the current one" {
  progress = having_met_all_but([1, 2, 9999])
  expect Set.of(List.filled_by(40, _ => Int(progress.another_number()))).keys().sorted()
    == [2, 9999]
}

test "there's still another number once they've all been met" {
  progress = having_met_all_but(each(List<Int>(), [1]))
  expect progress.another_number() != 1
}
