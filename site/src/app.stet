import ./views/legend { Legend }
import ./views/masthead { Masthead }
import ./views/stage { Stage }
import ./views/sun_panel { SunPanel }
import ./views/transport { Transport }

view Page() {
  <main class="app dark">
    <Masthead/>
    <Stage/>
    <Transport/>
    <div class="dock">
      <Legend/>
      <SunPanel/>
    </div>
  </main>
}
