import ./calendar { Calendar }
import ./invention { fen, fen_in_disguise, tick_tock }
import ./wolf { regulars }

fn play_through(edit progress: Progress, questions: Int, error: Int) {
  progress.start(progress.another_number())
  for day in 0..questions { progress.ask(day) }
  progress.break_seal()
  progress.answer(progress.current.puzzle().days_left + error)
}

test "only a win earns bells, and the best one stands" {
  var progress = Progress {}
  play_through(edit progress, 1, 1)
  expect progress.bells(:cub) == 0
  play_through(edit progress, 25, 0)
  expect progress.bells(:cub) == 1
  play_through(edit progress, 15, 0)
  play_through(edit progress, 30, 0)
  expect progress.bells(:cub) == 2 and progress.bells(:grizzle) == 0
}

test "each wolf's game waits as it was left" (visits: List<Regular>) {
  var progress = Progress {}
  for turn, wolf in visits {
    progress.visit(wolf)
    expect progress.current.questions() == visits[..turn].count(earlier => earlier == wolf)
    progress.ask(turn)
  }

  expect json.try_decode<Progress>(json.encode(progress)) == progress
}

test "a second game with one wolf doesn't take the place of the one on the table" {
  var progress = Progress { current: Game(:cub, 2), waiting: [Game(:cub, 1)] }
  progress.visit(:grizzle)
  progress.visit(:cub)
  expect progress.current.number == 2
}

// With so few calendars, a game is often at one that's been played before.
type Few = Int where 1 <= it <= 3

type Step =
  | ask(times: u8)
  | show
  | change_sheet
  | break_seal
  | finish(is_right: Bool)
  | start(Few)
  | visit(is_cub: Bool)
  | reload

fn take_step(edit progress: Progress, step: Step) {
  match step {
    :ask(times) => for day in 0..=Int(times) % 25 { progress.ask(day) }
    :show => progress.show_sheet()
    :change_sheet => progress.change_sheet(:month(0, 35))
    :break_seal => progress.break_seal()
    :finish(is_right) => {
      progress.break_seal()
      progress.answer(if is_right { progress.current.puzzle().days_left } else { 5 })
    }
    :start(number) => progress.start(number)
    :visit(is_cub) => progress.visit(if is_cub { :cub } else { :grizzle })
    :reload => progress = json.try_decode<Progress>(json.encode(progress)) else panic("it reads")
  }
}

test "the bells are those of the best first try, whatever else is played" (steps: List<Step>) {
  var progress = Progress(), earned = Map<Wolf, Int>()

  // A game is known by the turn at which it was started.
  var started = Map<Wolf, Int>(), first_tries = Map<(Wolf, PuzzleNumber?), Int>()
  for turn, step in steps {
    take_step(edit progress, step)
    played = progress.current
    if step is :start(_) { started[played.wolf] = turn }
    this_try = started.get(played.wolf) else -1
    if step is :ask(_) | :show | :break_seal | :finish(_) {
      first_try = first_tries.get_or_insert((played.wolf, played.number), this_try)
      if first_try == this_try and played.is_won() {
        best = earned.get(played.wolf) else 0
        earned[played.wolf] = max(best, game.bells(played.par(), played.questions()))
      }
    }

    first = first_tries.get((played.wolf, played.number)) else this_try
    expect progress.is_practice() == (first != this_try)
    for wolf in regulars { expect progress.bells(wolf) == (earned.get(wolf) else 0) }
  }
}

// Gives the progress of a player who has met all of the Cub's calendars but a few, and is at No. 1.
pub fn having_met_all_but(unmet: [Int]) -> Progress {
  var progress = Progress()
  for number in reverse 1..=9999 {
    progress.start(number)
    if not unmet.has(number) { progress.ask(40) }
  }

  progress
}

test "another number is one of the last that haven't been met, and never the current one" {
  progress = having_met_all_but([1, 2, 9999])
  expect Set.of(List.filled_by(40, _ => Int(progress.another_number()))).keys().sorted()
    == [2, 9999]
}

test "there's still another number once they've all been met" {
  progress = having_met_all_but(each(List<Int>(), [1]))
  expect progress.another_number() != 1
}

// The first two have one calendar.
fn few_inventions() -> List<Invention> { [fen(), fen_in_disguise(), tick_tock()] }

type Errand = play(Step) | open(Few, is_sure: Bool) | link(Few) | visit_stranger

test "the Stranger's game is kept, and is practice, just as a plain model says" (
  errands: List<Errand>,
) {
  var progress = Progress(), met = Set<Calendar>(), is_practice = false
  var kept: Game? = none
  for errand in errands {
    before = copy progress
    match errand {
      :play(step) => {
        take_step(edit progress, step)
        if before.current.wolf == :stranger and step is not :visit(_) {
          kept = progress.current
          if step is :ask(_) | :show | :break_seal | :finish(_) {
            met.add(progress.current.puzzle().calendar)
          }

          expect progress.fewest_questions == before.fewest_questions
        }
      }
      :open(which, is_sure) => {
        made = few_inventions()[which - 1]
        is_new = kept?.invention != made
        is_asked = is_new and kept is some(last) and last.is_begun() and not last.is_over()
        is_seated = progress.seat(made, if is_sure { kept } else { none })
        expect is_seated == (is_sure or not is_asked)
        expect if is_seated { progress.current.invention == made } else { progress == before }
        if is_seated and is_new {
          kept = game.with_stranger(made)
          is_practice = met.has(made.puzzle().calendar)
        }
      }
      :link(which) => {
        progress.make_link(few_inventions()[which - 1])
        met.add(few_inventions()[which - 1].puzzle().calendar)
      }
      :visit_stranger => {
        progress.visit(:stranger)
        expect (progress.current.wolf == :stranger) == (kept is not none)
      }
    }

    expect progress.stranger_game() == kept
      and progress.wolves().has(:stranger) == (kept is not none)
    if progress.current.wolf == :stranger { expect progress.is_practice() == is_practice }
  }
}

test "a first try stays one when a link is made to its calendar" {
  var progress = Progress()
  expect progress.seat(fen(), none)
  progress.ask(100)
  progress.make_link(fen())
  expect progress.seat(fen(), none) and not progress.is_practice()
}

test "numbered calendars and invented ones are met apart" {
  cub = Game(:cub, 1)
  copied = invention.invented(cub.names(), 10, cub.puzzle().calendar, cub.puzzle().feast)
  var progress = Progress()
  progress.make_link(copied)
  progress.start(1)
  expect not progress.is_practice()

  progress = Progress()
  progress.ask(40)
  progress.start(2)
  expect progress.seat(copied, none) and not progress.is_practice()
}

test "giving up one game doesn't give up what it has since become" {
  var progress = Progress()
  expect progress.seat(fen(), none)
  progress.ask(100)
  staked = progress.at_stake(tick_tock())
  progress.ask(200)
  expect staked is not none and not progress.seat(tick_tock(), staked)
}
