// Plays beats. The game never waits for them, so they can be skipped at any moment.
import ./beats { Beat }
import ./sounds

var queue: List<Beat> = []
pub var progress = 0.0

pub live beat: Beat? = @queue.first()
pub live is_playing = not @queue.is_empty()

pub fn start(beats: [Beat]) {
  @queue = if Window.matches_media("(prefers-reduced-motion: reduce)") { [] } else { beats }
  @progress = 0.0
}

pub fn skip() { start([]) }

task advance {
  run while @is_playing

  var last_frame = await Window.next_frame()
  loop {
    now = await Window.next_frame()
    playing = @beat else return

    // A hidden tab gets no frames, so the gap is limited.
    @progress += min(now - last_frame, 100.0) / 1000.0 / playing.seconds
    last_frame = now
    if @progress >= 1.0 {
      _ = @queue.remove(0)
      @progress = 0.0
      if @beat is some(next) { sounds.accompany(next) }
    }
  }
}
