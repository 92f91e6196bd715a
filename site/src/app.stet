import ./form_card { FormCard }

view Page() {
  <main class="flow">
    <h1>"Reading Names in Devanagari"</h1>
    <FormCard/>
  </main>
}
