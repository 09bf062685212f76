// The game that's on the table, which is saved in the browser at every move.
import storage
import widgets/toasts
import ./calendar_field { CalendarField }
import ./rules/calendar { Day }
import ./rules/game { Game }
import ./rules/invention { Invention }
import ./rules/notebook
import ./rules/progress { Progress }
import ./rules/puzzle { PuzzleNumber }
import ./rules/sheet { Rule, RuleKind }
import ./rules/wolf { Wolf }
import ./typing { Typing, change_for }

live saved = storage.slot("wolf", Progress())

// This only runs as the page opens. A tab that's already open keeps the games that it has.
task report_unreadable_save {
  if not @saved.is_unreadable { return }
  toasts.show(
    "Your saved games and bells couldn't be read, so you're starting afresh.",
    kind: :warning,
    duration: 0s,
  )
}

pub live progress = @saved.value
pub live current = @progress.current
pub live wolf = @current.wolf
pub live number = @current.number
pub live names = @current.names()
pub live par = @current.par()
pub live is_practice = @progress.is_practice()
pub live feast = @current.feast()
pub live solution = @current.solution()
pub live guess = @current.sheet.calendar()

// This changes when another game is put on the table, unless it's a new try at the same puzzle.
// Whatever was half typed for the last game goes then.
pub live game_key = (@wolf, @number, @current.invention)

// A typo is no part of the game, so it isn't saved.
pub var typing = Typing {}
pub live flaw = @typing.flaw(@current.sheet)
pub live count = if @feast is some(date) { @typing.count_to(@current.sheet, date) } else { none }

task drop_typos {
  restart on @game_key, @current.is_over()

  @typing = Typing {}
}

// This is private, so until the game is over, a view can only know what the wolf has said.
live secret = @current.puzzle().calendar

// With these apart from the game, the wolf's replies aren't worked out again as the sheet is
// edited.
live moves = @current.moves
pub live latest_move = @current.latest

pub live heard = notebook.replies(@secret, @moves)
pub live notes = @heard.map(reply => notebook.compare(reply, @guess))

pub live latest_reply = if @latest_move is some(move) {
  notebook.reply(@secret, move)
} else {
  none
}

// Whether the wolf's last reply is about the calendar that's on the sheet now. An exception
// that's left out doesn't make it another calendar, but with a typo it isn't what the player reads.
pub live is_sheet_judged = @latest_move == :showed(@guess) and @flaw != :typo

// A tab that's been asleep may still show a game that another has changed or put away. What's done
// there mustn't land on a game that the player hasn't seen, so it's dropped and the tab catches up.
// Returns false in that case.
fn change_shown(change: pure fn(edit Progress)) -> ignorable Bool {
  shown = @progress.on_table()
  @saved.change(it => {
    is_shown = it.on_table() == shown
    if is_shown { change(edit it) }
    is_shown
  })
}

pub fn ask(day: Day) -> ignorable Bool { change_shown(it => it.ask(day)) }

pub fn type_in(field: CalendarField, text: Str) {
  @typing.typed[field] = text
  change = change_for(@current.sheet, field, text) else return
  change_shown(it => it.change_sheet(change))
}

pub fn place_rule(kind: RuleKind, after: Size) {
  rule = Rule { ..@current.sheet.rule(kind), after }
  change_shown(it => it.change_sheet(:rule(kind, rule)))
}

pub fn show_calendar() {
  if @flaw is none { change_shown(it => it.show_sheet()) }
}

pub fn break_seal() { change_shown(it => it.break_seal()) }

pub fn answer(days_left: Day) { change_shown(it => it.answer(days_left)) }

pub fn start(chosen: PuzzleNumber) {
  if change_shown(it => it.start(chosen)) { @typing = Typing {} }
}

pub fn visit(other: Wolf) { @saved.change(it => it.visit(other)) }

pub fn seat(made: Invention, given_up: Game?) -> Bool {
  @saved.change(it => it.seat(made, given_up))
}

pub fn make_link(made: Invention) { @saved.change(it => it.make_link(made)) }

pub fn fresh_number() -> PuzzleNumber { @progress.another_number() }
