import ./views/den { Den }
import ./views/editor { Editor }

view Page() {
  <div class="page light">
    <header>
      <h1>"What Day Is It, Wolf"</h1>
    </header>
    <main>
      <Den/>
      <Editor/>
    </main>
  </div>
}
