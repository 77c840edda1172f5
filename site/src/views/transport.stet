// The controls of the flight.
import icons { Icon }
import ../picture/flight { caption }
import ../state/atlas
import ../state/playback

const steps = 1000

pub view Transport() {
  live position = (playback.progress * F64(steps)).to_int_clamped(0, steps)
  live is_blank = atlas.studied_total.count == 0

  <div class="transport">
    <button class="small" disabled={@is_blank} on.click={playback.play_or_pause()}>
      if playback.is_over {
        <Icon name={icons.rotate_ccw}/>"Replay"
      } else if playback.is_playing {
        <Icon name={icons.pause}/>"Pause"
      } else {
        <Icon name={icons.play}/>"Play"
      }
    </button>
    <input
      type="range"
      aria-label="Flight"
      min="0"
      max={steps}
      step="5"
      disabled={@is_blank}
      value={@position}
      on.input={playback.seek(F64(value) / F64(steps))}
    />
    <p id="caption">{caption(playback.progress)}</p>
  </div>
}
