// The dialog in which a district is given another name.
import browser
import widgets/dialog
import ../state/atlas
import ../state/commands
import ../towns/district { District, Refusal, with_name }

pub view RenameDialog(district: District, on.close) {
  var name: Text = district.name
  var refusal: Refusal? = none

  fn rename() {
    at = atlas.town.districts.find(district) else return
    districts = with_name(atlas.town.districts, at, @name) catch reason {
      @refusal = reason
      return
    }

    commands.set_districts(districts)
    on.close()
  }

  <dialog.Dialog aria-labelledby="rename-title" on.close={on.close()}>
    <form on.submit={rename()} on.input={@refusal = none}>
      <h2 id="rename-title">"Rename the district"</h2>
      <label>
        "Name"
        <input
          autofocus
          autocomplete="off"
          on.mount={
            await next_draw()
            element.select()
          }
          value={edit @name}
        />
      </label>
      if @refusal is some(refusal) { <p class="danger" role="alert">{refusal.sentence()}</p> }
      <footer>
        <button type="button" on.click={on.close()}>"Cancel"</button>
        <button class="primary">"Rename"</button>
      </footer>
    </form>
  </dialog.Dialog>
}
