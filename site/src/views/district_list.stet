// The whole town, each district and the rest, to compare and to study.
import icons { Icon }
import ../picture/layout { screen_toward }
import ../rules/rose { petal_degrees }
import ../state/atlas { Summary }
import ../state/commands
import ../towns/district { District, without }
import ../towns/study { Row }
import ../words { road_text, share_text }
import ./rename_dialog { RenameDialog }

fn name_of(row: Row) -> Text {
  match row {
    :whole_town => "Whole town"
    :owner(:district(at)) => atlas.town.districts[at].name
    :owner(:rest) => "The rest"
  }
}

// A small rose is as large as its box, so that a small district's shape can be seen too.
fn leaves(petals: [Int]) -> Text {
  longest = petals.max() else 0
  var path = ""
  for i, road in petals {
    if road == 0 { continue }
    (degrees, length) = (petal_degrees(i), 20.0 * F64(road) / F64(longest))
    for way in [degrees, degrees + 180.0] {
      corners = [(-7.0, 0.7), (0.0, 1.0), (7.0, 0.7)].map(((turn, share)) => {
        corner = screen_toward(way + turn) * length * share
        "{corner.x.round_to(1)} {corner.y.round_to(1)}"
      })

      path.add("M0 0L{corners.join(" ")}Z")
    }
  }

  path
}

pub view DistrictList() {
  var renaming: District? = none

  // Another tab may rename or remove the district first, and Undo may later bring it back.
  task drop_stale_renaming {
    restart on atlas.town.districts

    if @renaming is some(district) and not atlas.town.districts.has(district) { @renaming = none }
  }

  <section class="districts" aria-labelledby="districts-title">
    <header>
      <h2 id="districts-title">"Districts"</h2>
      <p class="muted">"Press one to study it."</p>
    </header>
    <ul tabindex="-1">
      for i, summary in atlas.summaries key i {
        <li>
          <Entry summary={summary}/>
          if summary.row is :owner(:district(at)) {
            <button
              class="ghost icon small"
              aria-label="Rename {name_of(summary.row)}"
              title="Rename"
              on.click={@renaming = atlas.town.districts[at]}
            >
              <Icon name={icons.pencil}/>
            </button>
            <button
              class="ghost icon small"
              aria-label="Remove {name_of(summary.row)}"
              title="Remove"
              on.click={commands.set_districts(without(atlas.town.districts, at))}
            >
              <Icon name={icons.trash_2}/>
            </button>
          }
        </li>
      }
    </ul>
  </section>
  if @renaming is some(district) {
    <RenameDialog district={district} on.close={@renaming = none}/>
  }
}

view Entry(summary: Summary) {
  live total = summary.total

  <button
    class="plain study"
    aria-pressed={atlas.studied == summary.row}
    on.click={commands.study(summary.row)}
  >
    <svg viewBox="-22 -22 44 44" aria-hidden="true">
      <circle r="21.5"/>
      <path d={leaves(summary.petals)}/>
    </svg>
    <strong>{name_of(summary.row)}</strong>
    <small>
      "{road_text(@total.road)} · {share_text(@total.road, atlas.town_total.road)} · "
      "{@total.count.with_noun("segment")}"
    </small>
  </button>
}

// This goes over the map, since on a phone the list is out of sight.
pub view StudyNotice() {
  <p id="studying" role="status">
    "Studying "
    <strong>
      match atlas.studied {
        :whole_town => "the whole town"
        :owner(:district(_)) => "“{name_of(atlas.studied)}”"
        :owner(:rest) => "the rest"
      }
    </strong>
    if atlas.studied_total.count == 0 { ", which has no road" }
  </p>
}
