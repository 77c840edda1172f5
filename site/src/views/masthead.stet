// The page's title, and the ways to get a town.
import icons { Icon }
import ../state/atlas
import ../state/commands
import ../state/tools
import ../words { repeated_text, road_text }
import ./paste { PasteDialog }

pub view Masthead() {
  var is_pasting = false

  <header>
    <hgroup>
      <h1>"The Street Compass"</h1>
      <p id="summary">
        <strong>{atlas.town.name}</strong>
        " · {atlas.town_total.count.with_noun("segment")} · {road_text(atlas.town_total.road)} of road"
        if atlas.town_repeated > 0 { " · " <span>"{repeated_text(atlas.town_repeated)}"</span> }
      </p>
    </hgroup>
    <div class="row">
      <button
        class="ghost"
        aria-label="Download coordinates"
        disabled={atlas.town_total.count == 0}
        on.click={commands.download()}
      >
        <Icon name={icons.download}/><span class="wide-only">"Download"</span>
      </button>
      <button class="ghost" aria-label="Paste coordinates" on.click={@is_pasting = true}>
        <Icon name={icons.clipboard_paste}/>
        <span>"Paste"<span class="wide-only">" coordinates"</span></span>
      </button>
      <button class="ghost" aria-label="Blank map" on.click={tools.start_blank_map()}>
        <Icon name={icons.pencil_ruler}/>
        <span>"Blank" <span class="wide-only">" map"</span></span>
      </button>
      <button class="primary" on.click={commands.generate()}>
        <Icon name={icons.dices}/>"New town"
      </button>
    </div>
  </header>
  if @is_pasting { <PasteDialog on.close={@is_pasting = false}/> }
}
