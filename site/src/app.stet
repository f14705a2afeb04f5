import ./ui/editor { Editor }

view Page() {
  <div class="app">
    <header class="bar">
      <h1><span class="mark" aria-hidden="true">"⊢"</span>"Scoped Symbols"</h1>
    </header>
    <main class="column"><Editor/></main>
  </div>
}
