// The dialog that asks whether a handmade town may be replaced.
import widgets/dialog
import ../state/atlas
import ../state/commands
import ../state/question

pub view ReplaceDialog() {
  <dialog.AlertDialog
    class="replace"
    aria-labelledby="replace-title"
    aria-describedby="replace-detail"
    on.close={question.answer(:keep)}
  >
    <h2 id="replace-title">"Replace “{atlas.town.name}”?"</h2>
    <p id="replace-detail" class="muted">
      "It's handmade, and has {atlas.town_total.count.with_noun("segment")}. "
      "Undo can bring it back, but not after a reload."
    </p>
    <footer>
      <button class="primary" autofocus on.click={question.answer(:keep)}>"Keep it"</button>
      <button on.click={commands.download()}>"Download"</button>
      <button class="danger" on.click={question.answer(:replace)}>"Replace it"</button>
    </footer>
  </dialog.AlertDialog>
}
