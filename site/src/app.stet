import widgets/dialog
import widgets/tabs
import widgets/toasts
import ./draft { Draft }
import ./inventing
import ./play
import ./rules/game { Game }
import ./rules/invention { Invention }
import ./rules/link
import ./rules/progress { Progress }
import ./rules/puzzle { Puzzle }
import ./views/den { Den }
import ./views/editor { Editor }
import ./views/ewe { Ewe }
import ./views/jumps { Jumps }
import ./views/masthead { Masthead }
import ./views/notes { Notebook }
import ./views/verdict { Reveal }
import ./views/workshop { Workshop }

// The page can only learn of a puzzle through the wolf's replies, and the functions that keep the
// rest sealed until its time.
claim never uses Puzzle.new except [play.secret, Game.feast, Game.solution, Game.is_won]

claim never uses Invention.puzzle except [
  play.secret,
  Game.feast,
  Game.solution,
  Game.is_won,
  link.code_of,
]

// The seal is only broken once the player has said yes to that.
claim before Game.break_seal(_) { dialog.confirm returned true }

// So too for giving up a game with the Stranger.
claim before Progress.seat(_, _, given_up) { given_up is none or dialog.confirm returned true }

// And for giving up a draft that's been worked on.
claim before inventing.replace_draft(given_up, _) {
  given_up == Draft() or dialog.confirm returned true
}

// An answer can't go around the records.
claim never uses Game.answer except [Progress.answer]

// Nor can it be tried on a copy of the game, which would give up the solution.
claim never uses Progress.answer except [play.answer]

// A showing can't go around the check that the sheet is fit to use.
claim never uses Game.make except [Progress.ask, play.show_calendar]

live has_notebook = play.current.stage == :asking or not play.notes.is_empty()

view Page() {
  <div class="page light">
    <Masthead/>
    <main>
      // The key keeps half-typed text from carrying over to another game.
      <tabs.Panel id="wolves"><Board key={play.game_key}/></tabs.Panel>
    </main>
    <Jumps has_notebook={@has_notebook}/>
    if inventing.is_open { <Workshop/> }
    <dialog.ConfirmDialog/>
    <toasts.ToastList/>
  </div>
}

view Board() {
  <div class="board">
    <div class="column asking"><Den/></div>
    <div class="column studying">
      if play.solution is some(solved) { <Reveal secret={solved.calendar}/> }
      if play.current.stage == :asking { <Ewe/> }
      if @has_notebook { <Notebook/> }
    </div>
    <div class="column building"><Editor/></div>
  </div>
}
