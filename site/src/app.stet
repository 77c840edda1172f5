import icons { Icon }
import ./state/atlas
import ./state/viewport
import ./views/stage { Stage }
import ./words { road_text }

view Page() {
  <main class="app dark">
    <header>
      <hgroup>
        <h1>"The Street Compass"</h1>
        <p id="summary">
          <strong>{atlas.town.name}</strong>
          " · {atlas.total.count.with_noun("segment")} · {road_text(atlas.total.road)} of road"
        </p>
      </hgroup>
      <button
        class="primary"
        on.click={
          atlas.generate()
          viewport.show_whole_town()
        }
      >
        <Icon name={icons.dices}/>"New town"
      </button>
    </header>
    <Stage/>
  </main>
}
