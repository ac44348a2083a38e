import ./views/margins { Margins }
import ./views/masthead { Masthead }

view Page() {
  <div class="app">
    <Masthead/>
    <main class="board">
      <Margins/>
    </main>
  </div>
}
