import ./views/legend { Legend }
import ./views/masthead { Masthead }
import ./views/stage { Stage }

view Page() {
  <main class="app dark">
    <Masthead/>
    <Stage/>
    <div class="dock">
      <Legend/>
    </div>
  </main>
}
