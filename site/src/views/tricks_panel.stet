// Lets someone put the first rule to the test.
import ../picture/scene { Flourish }
import ../rules/segment { Segment }
import ../rules/tricks { all_halved, all_reversed }
import ../state/atlas
import ../state/commands
import ../state/flourish

// A verdict is only shown while the map is still the one that it's about.
data Verdict { text: Text, segments: List<Segment> }

var verdict: Verdict? = none

// The roses really are compared, though the proofs say that they can't differ.
fn try_trick(segments: List<Segment>, report: Str, kind: Flourish) {
  before = copy atlas.rose
  if not commands.set_segments(segments) { return }
  outcome = if atlas.rose == before { "The rose is exactly the same." } else { "The rose changed!" }
  @verdict = Verdict { text: "{report} {outcome}", segments }
  flourish.play(kind)
}

fn reverse_streets() {
  try_trick(all_reversed(atlas.town.segments), "Every street now runs the other way.", :spin)
}

fn halve_streets() {
  pieces = all_halved(atlas.town.segments)
  if pieces.size == atlas.town_total.count {
    @verdict = Verdict { text: "These have no exact point left to cut at.", segments: pieces }
    return
  }

  report = "{atlas.town_total.count.with_noun("segment")} became {pieces.size.with_commas()}."
  try_trick(pieces, report, :crack)
}

pub view TricksPanel() {
  live is_blank = atlas.town_total.count == 0

  <section aria-labelledby="tricks-title">
    <header><h2 id="tricks-title">"Try to fool it"</h2></header>
    <div class="row">
      <button class="small" disabled={@is_blank} on.click={reverse_streets()}>"Reverse all"</button>
      <button class="small" disabled={@is_blank} on.click={halve_streets()}>
        "Cut all in two"
      </button>
    </div>
    <p id="verdict" role="status">
      if @verdict is some(verdict) and verdict.segments == atlas.town.segments {
        "{verdict.text}"
      } else {
        <span class="muted">
          "Drawing a street backward, or in pieces, never changes the rose."
        </span>
      }
    </p>
  </section>
}
