import ./views/legend { Legend }
import ./views/masthead { Masthead }
import ./views/stage { Stage }
import ./views/transport { Transport }

view Page() {
  <main class="app dark">
    <Masthead/>
    <Stage/>
    <Transport/>
    <div class="dock">
      <Legend/>
    </div>
  </main>
}
