import ./views/den { Den }
import ./views/editor { Editor }
import ./views/notes { Notebook }

view Page() {
  <div class="page light">
    <header>
      <h1>"What Day Is It, Wolf"</h1>
    </header>
    <main>
      <Den/>
      <Notebook/>
      <Editor/>
    </main>
  </div>
}
