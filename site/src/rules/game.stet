// One game: the questions, then the invitation, and then a single answer.
import json { Json }
import ./calendar { Calendar, Day }
import ./puzzle { Puzzle, PuzzleNumber }
import ./sheet { Change, Sheet }
import ./wolf { Wolf }

// Showing a calendar tells the player far more than a question does.
pub const showing_cost = 3

pub type Move = asked(Day) | showed(Calendar)
pub Move is Json

// The feast's date is sealed while the wolf takes questions. Otherwise a player could home in on it
// in a few guesses, and would never need a calendar.
pub type Stage = asking | invited | answered(Day)
pub Stage is Json

pub type Game {
  pub readonly wolf: Wolf,
  pub readonly number: PuzzleNumber,
  pub readonly sheet: Sheet,
  pub readonly moves: List<Move> = [],
  pub readonly latest: Move? = none,
  pub readonly stage: Stage = :asking,
}
  claim @sheet.months.size == @wolf.month_count()

pub Game is Json

pub fn Game.new(wolf: Wolf, number: PuzzleNumber) -> Game {
  Game { wolf, number, sheet: Sheet(wolf.month_count()) }
}

fn Move.cost(self) -> Int {
  if self is :asked(_) { 1 } else { showing_cost }
}

pub fn Game.questions(self) -> Int { @moves.sum(move => move.cost()) }

pub fn Game.make(edit self, move: Move) {
  spec is_new = old @stage == :asking and not (old @moves).has(move)

  // The wolf says nothing once the seal is broken, and doesn't charge for repeating himself.
  claim if old @stage != :asking { identical(self, old self) }
  claim @moves == if is_new { old @moves + [move] } else { old @moves }
  claim identical(self, Game { ..old self, moves: @moves, latest: @latest })

  if @stage != :asking { return }
  if not @moves.has(move) { @moves.push(move) }
  @latest = move
}

// The calendar is frozen by the answer, since the verdict is about the one that was in use.
pub fn Game.change_sheet(edit self, change: Change) {
  claim if old @is_over() { identical(self, old self) }
  claim identical(self, Game { ..old self, sheet: @sheet })

  if not @is_over() { @sheet.apply(change) }
}

pub fn Game.break_seal(edit self) {
  claim @stage == if old @stage == :asking { Stage.invited } else { old @stage }

  if @stage == :asking { @stage = :invited }
}

pub fn Game.answer(edit self, days_left: Day) {
  // There's one answer, which can't be taken back.
  claim @stage == if old @stage == :invited { Stage.answered(days_left) } else { old @stage }

  if @stage == :invited { @stage = :answered(days_left) }
}

pub fn Game.is_over(self) -> Bool { @stage is :answered(_) }

pub fn Game.puzzle(self) -> Puzzle { Puzzle(@wolf, @number) }

pub fn Game.is_won(self) -> Bool { @stage is :answered(day) and @puzzle().is_feast(day) }

// A win earns one bell, a second within twice the par, and a third within the par.
pub fn bells(wolf: Wolf, questions: Int) -> Int {
  if questions <= wolf.par { 3 } else if questions <= 2 * wolf.par { 2 } else { 1 }
}
