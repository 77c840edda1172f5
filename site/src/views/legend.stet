// The key to the map's colors, and the tolerance that decides them.
import ../picture/inks { color_of }
import ../rules/family { Family, quarter_turn }
import ../rules/survey { Total }
import ../state/atlas
import ../words { degrees_text, road_text, share_text }

pub view Legend() {
  live grid_count = atlas.rose.axes.size
  live largest_first = List
    .filled_by(@grid_count, grid => grid)
    .sorted_by(grid => -atlas.studied_by_family.grids[grid].road)

  <section class="legend" aria-labelledby="grids-title">
    <header>
      <h2 id="grids-title">
        if @grid_count == 0 { "No grids found" } else { "{@grid_count.with_noun("grid")} found" }
      </h2>
      <label class="slider">
        <span>"Tolerance " <b id="tolerance">"±{atlas.tolerance}°"</b></span>
        <input
          type="range"
          aria-label="Tolerance"
          min="1"
          max="15"
          value={atlas.tolerance}
          on.input={atlas.set_tolerance(value)}
        />
      </label>
    </header>
    <div class="families">
      for grid in @largest_first {
        axis = atlas.rose.axes[grid]
        <Entry
          family={:grid(grid)}
          name={atlas.inks[grid].label}
          total={atlas.studied_by_family.grids[grid]}
          directions="{degrees_text(axis)} and {degrees_text(axis + quarter_turn)}"
        >
          <path d="M-9 0H9M0-9V9" transform="rotate({F64(axis) / 100.0})"/>
        </Entry>
      }
      if atlas.studied_total.count > 0 {
        <Entry
          family={:leftover}
          name="Leftovers"
          directions="In no grid"
          total={atlas.studied_by_family.leftovers}
        >
          <path d="M-8 6L-3-5L2 4L8-6"/>
        </Entry>
      }
    </div>
    if @grid_count == 0 {
      <p class="muted">"A grid needs streets that run at right angles to each other."</p>
    }
  </section>
}

// The children are the entry's emblem.
view Entry(family: Family, name: Str, directions: Str, total: Total, children: view()) {
  <button
    class="plain family"
    aria-pressed={atlas.singled_out == family}
    title="Single these streets out"
    on.click={atlas.toggle(family)}
  >
    <svg viewBox="-11 -11 22 22" aria-hidden="true" stroke={color_of(family, atlas.inks)}>
      children()
    </svg>
    <strong class="name">{name}</strong>
    <b class="share">{share_text(total.road, atlas.studied_total.road)}</b>
    <small class="directions">{directions}</small>
    <small class="amount">"{road_text(total.road)} · {total.count.with_noun("segment")}"</small>
  </button>
}
