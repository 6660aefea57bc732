// Re-sorts an archive under a new alphabet, and plans the moves and the labels.
import ./views/cabinets { Cabinets }

view Page() {
  <div class="app">
    <header class="masthead">
      <h1><span class="mark" aria-hidden="true">"Ә→Ä"</span>"Refiling in a New Alphabet"</h1>
    </header>
    <main><Cabinets/></main>
  </div>
}
