// The player's buttons, and a chart of the whole update that doubles as its slider.
import icons { Icon }

import ./plan
import ./player
import ./rollout { Frame }
import ./words

pub view Transport() {
  <div class="transport">
    <button
      class="primary play"
      data-tip="Play or pause"
      data-tip-keys="K"
      disabled={player.last == 0}
      on.click={player.toggle()}
    >
      if player.is_playing {
        <Icon name={icons.pause}/>"Pause"
      } else {
        <Icon name={icons.play}/>"Play"
      }
    </button>
    <button
      class="icon"
      aria-label="Step back"
      data-tip="Step back"
      data-tip-keys="J"
      disabled={player.position == 0}
      on.click={player.seek(player.position - 1)}
    >
      <Icon name={icons.chevron_left}/>
    </button>
    <button
      class="icon"
      aria-label="Step forward"
      data-tip="Step forward"
      data-tip-keys="L"
      disabled={player.position == player.last}
      on.click={player.seek(player.position + 1)}
    >
      <Icon name={icons.chevron_right}/>
    </button>
    <p class="caption" aria-live="polite">
      <b>{words.moment_title(player.frame)}</b>
      " · {words.caption(player.frame, plan.played.outcome)}"
    </p>
  </div>
}

pub view Timeline() {
  <div class="timeline">
    <Chart current={player.position}/>
    <input
      type="range"
      aria-label="Moment of the update"
      aria-valuetext="{words.moment_title(player.frame)}, {player.frame.fleet.serving()} serving"
      min="0"
      max={player.last}
      style.--frames={player.last + 1}
      value={player.position}
      on.input={player.seek(value)}
    />
  </div>
}

const most_wave_labels = 12

// Each frame is a column of copies, between the lines of the two limits.
pub view Chart(current: Int? = none) {
  live ceiling = plan.chosen.ceiling()
  live floor = plan.chosen.floor()
  live frames = plan.played.frames
  live label_every = max(plan.played.last().wave.ceil_div(most_wave_labels), 1)

  <div class="chart" role="img" aria-label="Copies at each moment of the update">
    for at, frame in @frames key at {
      starts_wave = at > 0 and @frames[at - 1].wave != frame.wave
      <div
        class="moment"
        class.current={at == current}
        class.starts-wave={starts_wave}
        class.stalled={at == @frames.size - 1 and plan.played.outcome != :finishes}
      >
        <Column frame={frame} ceiling={@ceiling}/>
        if starts_wave and frame.wave % @label_every == 0 {
          <span class="tick">"{frame.wave}"</span>
        }
      </div>
    }
    <div class="limit ceiling"><span>"At most {@ceiling}"</span></div>
    <div class="limit floor" style.bottom="{share(@floor, @ceiling)}%">
      <span>"At least {@floor}"</span>
    </div>
    <span class="axis">"Wave"</span>
  </div>
}

fn share(count: Int, ceiling: Int) -> F64 { F64(count * 100) / F64(ceiling) }

view Column(frame: Frame, ceiling: Int) {
  state = frame.fleet

  <div class="bar is-new_serving" style.height="{share(state.new_serving(), ceiling)}%"></div>
  <div class="bar is-old_serving" style.height="{share(state.old_serving(), ceiling)}%"></div>
  <div class="bar is-stopping" style.height="{share(state.stopping(), ceiling)}%"></div>
  <div class="bar is-starting" style.height="{share(state.starting(), ceiling)}%"></div>
  if frame.waiting > 0 {
    <div class="bar is-unplaced" style.height="{share(frame.waiting, ceiling)}%"></div>
  }
}
