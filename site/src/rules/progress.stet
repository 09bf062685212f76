// All that's saved: a game with each wolf, and the player's best against each.
import json { Json }
import ./calendar { Day }
import ./game { Game }
import ./puzzle { PuzzleNumber }
import ./wolf { Wolf }

pub data Progress is Json {
  current: Game = Game(:cub, 1),
  waiting: List<Game> = [],
  fewest_questions: Map<Wolf, Int> = Map(),
}

// The game that's left behind waits for the player to come back.
pub fn Progress.visit(edit self, wolf: Wolf) {
  claim @current.wolf == wolf

  if @current.wolf == wolf { return }
  next = @waiting.first_where(other => other.wolf == wolf) else Game(wolf, 1)
  @waiting.retain(other => other.wolf != wolf)
  @waiting.push(replace(edit @current, next))
}

pub fn Progress.start(edit self, number: PuzzleNumber) { @current = Game(@current.wolf, number) }

pub fn Progress.answer(edit self, days_left: Day) {
  // A record is never lost, or replaced by a worse one.
  claim every wolf, fewest in old @fewest_questions {
    @fewest_questions.get(wolf) is some(now) and now <= fewest
  }

  @current.answer(days_left)
  if not @current.is_won() { return }
  questions = @current.questions()
  @fewest_questions[@current.wolf] =
    min(questions, @fewest_questions.get(@current.wolf) else questions)
}

pub fn Progress.bells(self, wolf: Wolf) -> Int {
  if @fewest_questions.get(wolf) is some(questions) { game.bells(wolf, questions) } else { 0 }
}
