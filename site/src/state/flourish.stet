// The short animation that shows what an edit did. It's only for show: the town has changed
// already.
import ../picture/scene { Flourish }
import ./playback

const seconds = 0.9

pub var kind = Flourish.still
pub var progress = 0.0

pub action play(kind: Flourish) {
  restart if running

  if playback.prefers_stillness() { return }
  (@kind, @progress) = (kind, 0.0)
  start = await Window.next_frame()
  while @progress < 1.0 {
    now = await Window.next_frame()
    @progress = min((now - start) / 1000.0 / seconds, 1.0)
  }

  @kind = :still
}

pub fn stop() {
  play.stop()
  @kind = :still
}
