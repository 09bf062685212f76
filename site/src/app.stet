import widgets/dialog
import ./play
import ./views/den { Den }
import ./views/editor { Editor }
import ./views/notes { Notebook }
import ./views/verdict { Reveal }

view Page() {
  <div class="page light">
    <header>
      <h1>"What Day Is It, Wolf"</h1>
    </header>
    <main>
      <Den/>
      <div class="column">
        if play.current.is_over() { <Reveal/> }
        <Notebook/>
      </div>
      <Editor/>
    </main>
    <dialog.ConfirmDialog/>
  </div>
}
