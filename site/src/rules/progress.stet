// All that's saved: a game with each wolf, the player's best against each, and the calendars that
// they've met.
import json { Json }
import ./calendar { Day }
import ./game { Game, Stage }
import ./invention { Calendars, Invention, have_one_calendar }
import ./puzzle { PuzzleNumber }
import ./sheet { Change, is_changed_by }
import ./wolf { Regular, Wolf }

pub type Progress {
  pub readonly current: Game = Game(:cub, 1),
  waiting: List<Game> = [],
  fewest_questions: Map<Wolf, Int> = Map(),

  // The numbers of the games that were begun, and have since been put away.
  put_away: Map<Wolf, Set<PuzzleNumber>> = Map(),

  // The invented calendars of such games, and those that the player has made links to.
  known_inventions: Calendars = Calendars(),

  // This is settled as he's seated, since a link may be made to his calendar while he's playing.
  is_stranger_practice: Bool = false,
}
  // Nothing but an answer touches the records, including any change that's added later.
  claim every method except [answer] { identical(@fewest_questions, old @fewest_questions) }

  // A calendar that's been met is remembered for good.
  claim every method {
    every wolf: Wolf {
      every number: PuzzleNumber {
        has_met(self, wolf, number) or not has_met(old self, wolf, number)
      }
    }
  }
  claim every method {
    every made: Invention {
      has_met_invented(self, made) or not has_met_invented(old self, made)
    }
  }

  // A game stays a first try, or stays practice, until another is started in its place.
  claim every method except [start] { identical(@put_away, old @put_away) }
  claim every method except [seat] { @is_stranger_practice == old @is_stranger_practice }

  // All other play is on the game on the table, which is never wound back.
  claim every method except [visit, start, seat] {
    identical(@waiting, old @waiting)
      and @current.wolf == old @current.wolf
      and @current.number == old @current.number
      and @current.invention == old @current.invention
      and (every move in old @current.moves { @current.moves.has(move) })
      and (old @current.stage == :asking or @current.stage != :asking)
      and (not old @current.is_over() or @current == old @current)
  }

pub Progress is Json

pub fn Progress.new() -> Progress {
  claim every wolf: Regular { result.bells(wolf) == 0 }

  Progress {}
}

// The game that the player has with a wolf, whether it's on the table or waiting.
spec fn game_with(progress: Progress, wolf: Wolf) -> Game? {
  if progress.current.wolf == wolf { return progress.current }
  progress.waiting.first_where(other => other.wolf == wolf)
}

fn Progress.has_put_away(self, wolf: Wolf, number: PuzzleNumber) -> Bool {
  @put_away.get(wolf) is some(numbers) and numbers.has(number)
}

// A calendar is met by the first game that's begun at it.
spec fn has_met(progress: Progress, wolf: Wolf, number: PuzzleNumber) -> Bool {
  progress.has_put_away(wolf, number)
    or (game_with(progress, wolf) is some(kept) and kept.number == number and kept.is_begun())
}

// An invented one is also met by making a link to it.
spec fn has_met_invented(progress: Progress, made: Invention) -> Bool {
  progress.known_inventions.has(made)
    or (game_with(progress, :stranger) is some(kept)
      and kept.is_begun()
      and kept.invention is some(played)
      and have_one_calendar(played, made))
}

pub fn Progress.is_practice(self) -> Bool {
  number = @current.number else return @is_stranger_practice
  @has_put_away(@current.wolf, number)
}

// All that a player sees of the game on the table. While this stays the same, it's still the game
// that they saw. A first try and a practice game can otherwise be alike in every way.
pub data OnTable { game: Game, is_practice: Bool }

pub fn Progress.on_table(self) -> OnTable {
  OnTable { game: @current, is_practice: @is_practice() }
}

fn Progress.stranger_game(self) -> Game? {
  claim result == game_with(self, :stranger)

  if @current.wolf == :stranger { return @current }
  @waiting.first_where(other => other.wolf == :stranger)
}

// The wolves that can be visited. The Stranger is one of them once he has a game.
pub fn Progress.wolves(self) -> List<Wolf> {
  Wolf.all.filter(wolf => wolf != :stranger or @stranger_game() is not none)
}

// Whether it would be practice to start this number, with the wolf who's at the table.
pub fn Progress.would_be_practice(self, number: PuzzleNumber) -> Bool {
  claim result == has_met(self, @current.wolf, number)

  @has_put_away(@current.wolf, number) or (number == @current.number and @current.is_begun())
}

// Picks any number but the current one, from those that haven't been met if there are any.
pub fn Progress.another_number(self) -> PuzzleNumber {
  claim result != @current.number
  claim every other: PuzzleNumber {
    other == @current.number
      or has_met(self, @current.wolf, other)
      or not has_met(self, @current.wolf, result)
  }

  numbers = List.filled_by(9999, i => PuzzleNumber(i + 1))
  prove every other: PuzzleNumber { numbers[other - 1] == other }  // No number is left out.
  unmet = numbers.filter(number => number != @current.number and not @would_be_practice(number))
  if unmet.is_empty() {
    return ((@current.number else 1) + Random.below(9998)) % 9999 + 1
  }

  unmet[Random.below(unmet.size)]
}

// The game that's left behind waits for the player to come back.
pub fn Progress.visit(edit self, wolf: Wolf) {
  claim @current.wolf == wolf or (wolf == :stranger and game_with(self, wolf) is none)
  claim @current
    == (game_with(old self, wolf) else if wolf == :stranger { old @current } else { Game(wolf, 1) })
  claim every other: Wolf {
    other == wolf or game_with(self, other) == game_with(old self, other)
  }

  if @current.wolf == wolf { return }
  if @waiting.first_where(other => other.wolf == wolf) is some(next) {
    bring_to_table(edit @current, edit @waiting, copy next)
  } else if wolf != :stranger {
    bring_to_table(edit @current, edit @waiting, Game(wolf, 1))
  }
}

// The new game takes the place of any other with its wolf.
fn bring_to_table(edit current: Game, edit waiting: List<Game>, take next: Game) {
  // A save that was edited by hand may have an older game with the wolf who's being left.
  (left, wolf) = (current.wolf, next.wolf)
  waiting.retain(other => other.wolf != wolf and other.wolf != left)
  was = replace(edit current, next)
  if left != wolf { waiting.push(was) }
}

// The Stranger's game, if opening this puzzle would throw it away begun and unanswered.
pub fn Progress.at_stake(self, made: Invention) -> Game? {
  claim if game_with(self, :stranger) is some(kept) {
    (result is none) == (kept.invention == made or not kept.is_begun() or kept.is_over())
  }

  claim result is none or result == game_with(self, :stranger)

  kept = try @stranger_game()
  if kept.invention != made and kept.is_begun() and not kept.is_over() { kept } else { none }
}

// Puts the Stranger at the table with a link's puzzle. Returns false, and changes nothing, if a
// game is at stake that isn't the one that the player has given up.
pub fn Progress.seat(edit self, made: Invention, given_up: Game?) -> Bool {
  spec before = game_with(old self, :stranger)

  claim result == ((old self).at_stake(made) is none or (old self).at_stake(made) == given_up)
  claim if not result { identical(self, old self) }

  // His own link resumes his game. Any other starts one, which is practice just if its calendar has
  // been met.
  claim if result {
    if before is some(kept) and kept.invention == made {
      @current == kept and @is_practice() == old @is_stranger_practice
    } else {
      @current == game.with_stranger(made) and @is_practice() == has_met_invented(old self, made)
    }
  }

  // The other games wait, and opening a link meets nothing.
  claim every wolf: Regular { game_with(self, wolf) == game_with(old self, wolf) }
  claim every other: Invention {
    has_met_invented(self, other) == has_met_invented(old self, other)
  }

  if @at_stake(made) is some(staked) and given_up != staked { return false }
  if @stranger_game() is some(kept) and kept.invention is some(played) {
    if played == made {
      @visit(:stranger)
      return true
    }

    if kept.is_begun() { @known_inventions.add(played) }
  }

  @is_stranger_practice = @known_inventions.has(made)
  bring_to_table(edit @current, edit @waiting, game.with_stranger(made))
  true
}

pub fn Progress.make_link(edit self, made: Invention) {
  claim every other: Invention {
    has_met_invented(self, other)
      == (has_met_invented(old self, other) or have_one_calendar(other, made))
  }

  claim identical(self, Progress { ..old self, known_inventions: @known_inventions })

  @known_inventions.add(made)
}

// The Stranger has no numbered calendars, so at his table this does nothing.
pub fn Progress.start(edit self, number: PuzzleNumber) {
  claim if old @current.wolf == :stranger {
    identical(self, old self)
  } else {
    @current == Game(old @current.wolf, number)
  }

  claim identical(@waiting, old @waiting)

  // It's practice just if its calendar has been met. No other wolf's game becomes practice, and
  // starting meets nothing.
  claim @current.wolf == :stranger or @is_practice() == has_met(old self, @current.wolf, number)
  claim every wolf: Wolf {
    wolf == @current.wolf or @put_away.get(wolf) == (old @put_away).get(wolf)
  }

  claim every other: PuzzleNumber {
    has_met(self, @current.wolf, other) == has_met(old self, @current.wolf, other)
  }

  last = @current.number else return
  if @current.is_begun() { @put_away.get_or_insert(@current.wolf, Set()).add(last) }
  @current = Game(@current.wolf, number)
}

// Other files play through these, so that none can swap a game for a fresh one and go unremembered.
pub fn Progress.ask(edit self, day: Day) {
  claim if old @current.stage == :asking { @current.latest == :asked(day) }

  @current.make(:asked(day))
}

pub fn Progress.change_sheet(edit self, change: Change) {
  claim @current.moves == old @current.moves
  claim if not old @current.is_over() { is_changed_by(old @current.sheet, change, @current.sheet) }

  @current.change_sheet(change)
}

pub fn Progress.show_sheet(edit self) {
  claim if old @current.stage == :asking {
    @current.latest == :showed((old @current).sheet.calendar())
  }

  @current.show_sheet()
}

pub fn Progress.break_seal(edit self) {
  claim @current.stage != :asking and @current.moves == old @current.moves

  @current.break_seal()
}

pub fn Progress.answer(edit self, days_left: Day) {
  // A record is never lost, or replaced by a worse one.
  claim every wolf, fewest in old @fewest_questions {
    @fewest_questions.get(wolf) is some(now) and now <= fewest
  }

  // Only a first try's win sets a record, which is against that game's wolf and is that game's
  // count. The Stranger keeps none.
  claim every wolf: Wolf {
    @fewest_questions.get(wolf) == (old @fewest_questions).get(wolf)
      or (@current.is_won()
        and not @is_practice()
        and wolf == @current.wolf
        and wolf != :stranger
        and @fewest_questions.get(wolf) == @current.questions())
  }

  claim if @current.is_won() and not @is_practice() and @current.wolf != :stranger {
    @fewest_questions.get(@current.wolf) is some(fewest) and fewest <= @current.questions()
  }

  // The answer goes to the game on the table, and changes nothing else in it or in any other.
  claim @current.stage
    == if old @current.stage == :invited { Stage.answered(days_left) } else { old @current.stage }
  claim is_same_but_for_stage(@current, old @current)
  claim identical(@waiting, old @waiting)

  @current.answer(days_left)
  if not @current.is_won() or @is_practice() or @current.wolf == :stranger { return }
  questions = @current.questions()
  @fewest_questions[@current.wolf] =
    min(questions, @fewest_questions.get(@current.wolf) else questions)
}

spec fn is_same_but_for_stage(one: Game, other: Game) -> Bool {
  one.wolf == other.wolf
    and one.number == other.number
    and one.invention == other.invention
    and one.sheet == other.sheet
    and one.moves == other.moves
    and one.latest == other.latest
}

pub fn Progress.bells(self, wolf: Regular) -> Int {
  claim (result == 0) == not @fewest_questions.has(wolf)
  claim if @fewest_questions.get(wolf) is some(fewest) { result == game.bells(wolf.par(), fewest) }

  if @fewest_questions.get(wolf) is some(questions) { game.bells(wolf.par(), questions) } else { 0 }
}

// Starts a game's calendar, plays as far as that game has got, and answers.
fn after_playing(take progress: Progress, played: Game, days_left: Day) -> Progress {
  progress.visit(played.wolf)
  if played.number is some(number) { progress.start(number) }
  progress.current = played
  progress.answer(days_left)
  progress
}

// However a calendar was met, no later game at it changes the bells.
pub proof fn a_replay_earns_nothing(before: Progress, replay: Game, days_left: Day) {
  require replay.number is some(number) and has_met(before, replay.wolf, number)
  claim if after_playing(before, replay, days_left) returns later {
    every wolf: Regular { later.bells(wolf) == before.bells(wolf) }
  }
}
