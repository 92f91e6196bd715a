import ./drill_screen { DrillScreen }

view Page() {
  <main class="flow">
    <h1>"Reading Names in Devanagari"</h1>
    <DrillScreen/>
  </main>
}
