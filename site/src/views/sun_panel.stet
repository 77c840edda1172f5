// What the sun lights, and when the real one would.
import locale
import ../rules/almanac { Latitude, days_at }
import ../rules/sunlight { Azimuth, beam_degrees }
import ../state/atlas
import ../state/commands
import ../state/sky
import ../words { road_text }

fn almanac_text(sun: Azimuth, latitude: Latitude) -> Text {
  (first, second) =
    days_at(sun, latitude) else return "the real sun only rises and sets on the gold arcs."
  days = [first, second].map(day => locale.date(day, style: :month_and_day)).join(" and ")
  "the real sun {if sun < 180 { "rises" } else { "sets" }} here around {days}."
}

pub view SunPanel() {
  <section aria-labelledby="sun-title">
    <header>
      <h2 id="sun-title">"Drag the sun"</h2>
      <button
        class="small"
        disabled={atlas.rose.axes.is_empty()}
        on.click={sky.move_to_next_grid()}
      >
        "Next grid"
      </button>
    </header>
    <label class="slider">
      <b id="azimuth">"{sky.sun}°"</b>
      <input
        type="range"
        aria-label="Sun"
        min="0"
        max="359"
        value={sky.sun}
        on.input={sky.move_sun(value)}
      />
    </label>
    <p id="lit">
      if sky.lit.count == 0 {
        "No street points within {beam_degrees}° of it."
      } else {
        "It shines along " <strong class="sunny">{road_text(sky.lit.road)}</strong> " of road."
      }
    </p>
    <p class="muted">
      "At latitude "
      <input
        class="latitude"
        type="number"
        aria-label="Latitude"
        min="-90"
        max="90"
        value={atlas.town.latitude}
        on.change={commands.set_latitude(value)}
      />
      " "
      <span id="almanac">{almanac_text(sky.sun, atlas.town.latitude)}</span>
    </p>
  </section>
}
