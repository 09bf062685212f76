// All that's saved: a game with each wolf, and the player's best against each.
import json { Json }
import ./calendar { Day }
import ./game { Game, Stage }
import ./puzzle { PuzzleNumber }
import ./wolf { Wolf }

pub type Progress {
  pub current: Game = Game(:cub, 1),
  waiting: List<Game> = [],
  fewest_questions: Map<Wolf, Int> = Map(),
}
  // Nothing but an answer touches the records, including any change that's added later.
  claim every method except [answer] { identical(@fewest_questions, old @fewest_questions) }

pub Progress is Json

pub fn Progress.new() -> Progress {
  claim every wolf: Wolf { result.bells(wolf) == 0 }

  Progress {}
}

// The game that the player has with a wolf, whether it's on the table or waiting.
spec fn game_with(progress: Progress, wolf: Wolf) -> Game? {
  if progress.current.wolf == wolf { return progress.current }
  progress.waiting.first_where(other => other.wolf == wolf)
}

// The game that's left behind waits for the player to come back.
pub fn Progress.visit(edit self, wolf: Wolf) {
  claim @current.wolf == wolf
  claim @current == (game_with(old self, wolf) else Game(wolf, 1))
  claim every other: Wolf {
    other == wolf or game_with(self, other) == game_with(old self, other)
  }

  if @current.wolf == wolf { return }
  next = @waiting.first_where(other => other.wolf == wolf) else Game(wolf, 1)

  // A save that was edited by hand may have an older game with the wolf who's being left.
  left = @current.wolf
  @waiting.retain(other => other.wolf != wolf and other.wolf != left)
  @waiting.push(replace(edit @current, next))
}

pub fn Progress.start(edit self, number: PuzzleNumber) {
  claim @current == Game(old @current.wolf, number)
  claim identical(@waiting, old @waiting)

  @current = Game(@current.wolf, number)
}

pub fn Progress.answer(edit self, days_left: Day) {
  // A record is never lost, or replaced by a worse one.
  claim every wolf, fewest in old @fewest_questions {
    @fewest_questions.get(wolf) is some(now) and now <= fewest
  }

  // Only a win sets a record, which is against that game's wolf and is that game's count.
  claim every wolf: Wolf {
    @fewest_questions.get(wolf) == (old @fewest_questions).get(wolf)
      or (@current.is_won()
        and wolf == @current.wolf
        and @fewest_questions.get(wolf) == @current.questions())
  }

  claim if @current.is_won() {
    @fewest_questions.get(@current.wolf) is some(fewest) and fewest <= @current.questions()
  }

  // The answer goes to the game on the table, and changes nothing else in it or in any other.
  claim @current.stage
    == if old @current.stage == :invited { Stage.answered(days_left) } else { old @current.stage }
  claim is_same_but_for_stage(@current, old @current)
  claim identical(@waiting, old @waiting)

  @current.answer(days_left)
  if not @current.is_won() { return }
  questions = @current.questions()
  @fewest_questions[@current.wolf] =
    min(questions, @fewest_questions.get(@current.wolf) else questions)
}

spec fn is_same_but_for_stage(one: Game, other: Game) -> Bool {
  one.wolf == other.wolf
    and one.number == other.number
    and one.sheet == other.sheet
    and one.moves == other.moves
    and one.latest == other.latest
}

pub fn Progress.bells(self, wolf: Wolf) -> Int {
  claim (result == 0) == not @fewest_questions.has(wolf)
  claim if @fewest_questions.get(wolf) is some(fewest) { result == game.bells(wolf, fewest) }

  if @fewest_questions.get(wolf) is some(questions) { game.bells(wolf, questions) } else { 0 }
}
