// Bobbin Among the Pins: a game of making lace, one swinging bobbin at a time.
import ./board { Board }

view Page() {
  <main class="table light">
    <header>
      <h1>"Bobbin " <em>"among the"</em> " Pins"</h1>
    </header>
    <div class="stage"><Board/></div>
  </main>
}
