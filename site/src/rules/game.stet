// One game: the questions, then the invitation, and then a single answer.
import json { Json }
import ./calendar { Calendar, Date, Day }
import ./invention { Invention }
import ./names { Names }
import ./puzzle { Puzzle, PuzzleNumber }
import ./sheet { Change, Sheet, is_changed_by }
import ./wolf { Regular, Wolf }

// Showing a calendar tells the player far more than a question does.
pub const showing_cost = 3

pub type Move = asked(Day) | showed(Calendar)
pub Move is Json

// The feast's date is sealed while the wolf takes questions. Otherwise a player could home in on it
// in a few guesses, and would never need a calendar.
pub type Stage = asking | invited | answered(Day)
pub Stage is Json

pub type Game {
  pub readonly wolf: Wolf,
  pub readonly number: PuzzleNumber?,
  pub readonly invention: Invention? = none,
  pub readonly sheet: Sheet,
  pub readonly moves: List<Move> = [],
  pub readonly latest: Move? = none,
  pub readonly stage: Stage = :asking,
}
  // A regular's puzzle is known by its number, and the Stranger's is an invention.
  claim if @invention is some(made) {
    @wolf == :stranger and @number is none and @sheet.months.size == made.names.months.size
  } else {
    @wolf != :stranger
      and @number is not none
      and @sheet.months.size == Regular(@wolf).month_count()
  }

  // These bind every change to a game, including any that's added later.
  claim every method {
    @wolf == old @wolf and @number == old @number and @invention == old @invention
  }
  claim every method {
    if old @stage != :asking {
      @stage != :asking and @moves == old @moves and @latest == old @latest
    }
  }
  claim every method {
    if old @stage is :answered(_) { identical(self, old self) }
  }

  // There's one way into each stage, so nothing skips the seal or goes around the records.
  claim every method except [break_seal, answer] { @stage == old @stage }

  // No question is ever struck off or counted twice, and the wolf only speaks to one that's been
  // counted.
  claim every method {
    @moves == old @moves
      or (@latest is some(move) and not (old @moves).has(move) and @moves == old @moves + [move])
  }
  claim every method {
    @latest == old @latest or (@latest is some(move) and @moves.has(move))
  }

pub Game is Json

pub fn Game.new(wolf: Regular, number: PuzzleNumber) -> Game {
  claim result.wolf == wolf and result.number == number
  claim result.stage == :asking and result.moves.is_empty() and result.latest is none

  Game { wolf, number, sheet: Sheet(wolf.month_count()) }
}

pub fn with_stranger(made: Invention) -> Game {
  claim result.wolf == :stranger and result.invention == made
  claim result.stage == :asking and result.moves.is_empty() and result.latest is none

  Game { wolf: :stranger, number: none, invention: made, sheet: Sheet(made.names.months.size) }
}

pub fn Game.names(self) -> Names {
  if @invention is some(made) { made.names } else { Regular(@wolf).names() }
}

pub fn Game.par(self) -> Size {
  if @invention is some(made) { made.par } else { Regular(@wolf).par() }
}

fn Move.cost(self) -> Int {
  if self is :asked(_) { 1 } else { showing_cost }
}

pub fn Game.questions(self) -> Int {
  claim result
    == @moves.count(move => move is :asked(_)) + 3 * @moves.count(move => move is :showed(_))

  @moves.sum(move => move.cost())
}

pub fn Game.make(edit self, move: Move) {
  spec is_new = old @stage == :asking and not (old @moves).has(move)

  // The wolf says nothing once the seal is broken, and doesn't charge for repeating himself.
  claim if old @stage != :asking { identical(self, old self) }
  claim @moves == if is_new { old @moves + [move] } else { old @moves }
  claim if old @stage == :asking { @latest == move }
  claim identical(self, Game { ..old self, moves: @moves, latest: @latest })

  if @stage != :asking { return }
  if not @moves.has(move) { @moves.push(move) }
  @latest = move
}

pub fn Game.show_sheet(edit self) {
  claim if old @stage == :asking { @latest == :showed(@sheet.calendar()) }
  claim identical(self, Game { ..old self, moves: @moves, latest: @latest })

  @make(:showed(@sheet.calendar()))
}

// The calendar is frozen by the answer, since the verdict is about the one that was in use.
pub fn Game.change_sheet(edit self, change: Change) {
  claim if old @is_over() { identical(self, old self) }
  claim if not old @is_over() { is_changed_by(old @sheet, change, @sheet) }
  claim identical(self, Game { ..old self, sheet: @sheet })

  if not @is_over() { @sheet.apply(change) }
}

pub fn Game.break_seal(edit self) {
  claim @stage == if old @stage == :asking { Stage.invited } else { old @stage }
  claim identical(self, Game { ..old self, stage: @stage })

  if @stage == :asking { @stage = :invited }
}

pub fn Game.answer(edit self, days_left: Day) {
  // There's one answer, which can't be taken back.
  claim @stage == if old @stage == :invited { Stage.answered(days_left) } else { old @stage }
  claim identical(self, Game { ..old self, stage: @stage })

  if @stage == :invited { @stage = :answered(days_left) }
}

pub fn Game.is_over(self) -> Bool {
  claim result == (@stage != :asking and @stage != :invited)

  @stage is :answered(_)
}

// Whether the player has asked a question, made a showing or broken the seal.
pub fn Game.is_begun(self) -> Bool {
  claim result == (@questions() > 0 or @stage != :asking)

  not @moves.is_empty() or @stage != :asking
}

pub fn Game.puzzle(self) -> Puzzle {
  claim never panics
  claim if @invention is some(made) { result == made.puzzle() }
  claim if @number is some(number) { result == Puzzle(@wolf, number) }

  if @invention is some(made) { return made.puzzle() }
  Puzzle(@wolf, @number else panic("a regular's game has a number"))
}

// The date on the invitation, which is sealed while the wolf takes questions.
pub fn Game.feast(self) -> Date? {
  claim (result is none) == (@stage == :asking)
  claim if result is some(date) { date == @puzzle().feast }

  if @stage == :asking { none } else { @puzzle().feast }
}

// The wolf's calendar and the right answer, which are told once the player has given theirs.
pub fn Game.solution(self) -> Puzzle? {
  claim (result is not none) == (@stage is :answered(_))
  claim if result is some(solved) { solved == @puzzle() }
  claim if @stage is :answered(day) { @is_won() == (result?.days_left == day) }

  if @is_over() { @puzzle() } else { none }
}

pub fn Game.is_won(self) -> Bool {
  // One answer wins: the day for which this game's wolf would name this game's feast.
  claim if @stage is :answered(day) {
    if @puzzle() returns secret {
      result == (secret.calendar.day_of(secret.feast) == day)
        and if secret.calendar.date_of(day) returns date { result == (date == secret.feast) }
    }
  } else {
    not result
  }

  @stage is :answered(day) and @puzzle().is_feast(day)
}

// A win earns one bell, a second within twice the par, and a third within the par.
pub fn bells(par: Size, questions: Int) -> Int {
  claim 1 <= result <= 3
  claim (result >= 2) == (questions <= 2 * par) and (result == 3) == (questions <= par)

  if questions <= par { 3 } else if questions <= 2 * par { 2 } else { 1 }
}
