// The game that's on the table, which is saved in the browser at every move.
import storage
import ./rules/calendar { Day }
import ./rules/game { Game }
import ./rules/notebook
import ./rules/puzzle { Puzzle }
import ./rules/sheet { Change }

live saved = storage.slot("wolf", Game(:cub, 1))

pub live current = @saved.value
pub live wolf = @current.wolf
pub live number = @current.number
pub live secret = Puzzle(@wolf, @number)
pub live guess = @current.sheet.calendar()

pub live latest_move = @current.latest

pub live latest_reply = if @latest_move is some(move) {
  notebook.reply(@secret.calendar, move)
} else {
  none
}

pub fn ask(day: Day) { @saved.change(it => it.make(:asked(day))) }

pub fn change_sheet(change: Change) { @saved.change(it => it.change_sheet(change)) }
