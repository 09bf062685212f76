import widgets/dialog
import widgets/tabs
import ./play
import ./views/den { Den }
import ./views/editor { Editor }
import ./views/ewe { Ewe }
import ./views/masthead { Masthead }
import ./views/notes { Notebook }
import ./views/verdict { Reveal }

view Page() {
  <div class="page light">
    <Masthead/>
    <main>
      // The key keeps half-typed text from carrying over to another game.
      <tabs.Panel id="wolves"><Board key="{play.wolf.name} {play.number}"/></tabs.Panel>
    </main>
    <dialog.ConfirmDialog/>
  </div>
}

view Board() {
  <div class="board">
    <div class="column asking"><Den/></div>
    <div class="column studying">
      if play.current.is_over() { <Reveal/> }
      if play.current.stage == :asking { <Ewe/> }
      if play.current.stage == :asking or not play.notes.is_empty() { <Notebook/> }
    </div>
    <div class="column building"><Editor/></div>
  </div>
}
