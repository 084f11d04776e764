import ./views/matrix_screen { MatrixScreen }

view Page() {
  <div class="app">
    <header class="masthead">
      <img src="/amber.svg" alt="" width="44" height="44"/>
      <h1>"Amber Specimen Trait Matrix"</h1>
    </header>
    <main><MatrixScreen/></main>
  </div>
}
