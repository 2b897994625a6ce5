// Which moment of the update is on show.
import ./plan

const frame_time = 800ms

// Until someone picks a moment, the page shows the one that matters most.
var picked: Int? = none

pub var is_playing = false
pub live last = plan.played.frames.size - 1
pub live position = min(@picked else plan.played.key_moment(), @last)
pub live frame = plan.played.frames[@position]

pub fn seek(to: Int) {
  @is_playing = false
  @picked = to.clamp(0, @last)
}

pub fn reset() {
  @is_playing = false
  @picked = none
}

pub fn toggle() {
  if not @is_playing and (@picked is none or @position == @last) { @picked = 0 }
  @is_playing = not @is_playing and @last > 0
}

task play {
  run while @is_playing

  while @position < @last {
    await sleep(frame_time)
    @picked = @position + 1
  }

  @is_playing = false
}
