import ./views/den { Den }

view Page() {
  <div class="page light">
    <header>
      <h1>"What Day Is It, Wolf"</h1>
    </header>
    <main>
      <Den/>
    </main>
  </div>
}
