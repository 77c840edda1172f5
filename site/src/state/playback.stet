// How far the flight has got.
import ../picture/flight { flight_seconds, plan_flight }
import ./atlas

pub var progress = starting_progress()
pub var is_playing = true

pub live is_over = @progress >= 1.0
pub live flyers = Frozen.of(if @is_over { [] } else { plan_flight(atlas.sticks) })

// Someone who has asked for less motion sees the flight only if they play it.
fn starting_progress() -> F64 {
  if prefers_stillness() or atlas.town.segments.is_empty() { 1.0 } else { 0.0 }
}

pub fn prefers_stillness() -> Bool { Window.matches_media("(prefers-reduced-motion: reduce)") }

task advance {
  run while @is_playing and not @is_over

  var last_frame = await Window.next_frame()
  loop {
    now = await Window.next_frame()

    // A hidden tab gets no frames, so a long gap counts as a short one.
    @progress = min(@progress + min(now - last_frame, 100.0) / 1000.0 / flight_seconds, 1.0)
    last_frame = now
  }
}

pub fn introduce_town() {
  @progress = starting_progress()
  @is_playing = true
}

pub fn play_or_pause() {
  @is_playing = @is_over or not @is_playing
  if @is_over { @progress = 0.0 }
}

pub fn seek(progress: F64) {
  @progress = progress
  @is_playing = false
}

pub fn finish() { @progress = 1.0 }
