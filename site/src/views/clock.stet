// The time, and the buttons that move it.
import icons { Icon }

import ../rules/world { minute }
import ../session { Speed, run_up_end }
import ../simulation/audience { launch_time }
import ../words

pub view Clock() {
  <p class="clock" role="timer">
    <span class="day">"Day {words.day_number(session.now)}"</span>
    <span class="time">{words.clock(session.now)}</span>
    <span class="seconds">":{(session.now % minute).zero_pad(2)}"</span>
  </p>
}

pub view Transport() {
  live is_busy = session.skip_to.running or session.is_running_up

  <div class="transport">
    <button class="primary play" on.click={session.play_or_pause()}>
      if session.is_moving {
        <Icon name={icons.pause}/>"Pause"
      } else {
        <Icon name={icons.play}/>"Play"
      }
    </button>
    <div class="segmented" role="group" aria-label="Speed">
      for speed in Speed.all {
        <button aria-pressed={session.speed == speed} on.click={session.play_at(speed)}>
          {speed.label}
        </button>
      }
    </div>
    <button class="ghost" disabled={session.is_running_up} on.click={session.step()}>
      <Icon name={icons.step_forward}/>"5 seconds"
    </button>
    <button class="ghost" disabled={@is_busy} on.click={session.skip_an_hour()}>
      <Icon name={icons.fast_forward}/>"1 hour"
    </button>
    <button class="ghost" disabled={@is_busy} on.click={session.skip_to_midnight()}>
      <Icon name={icons.moon}/>"Next midnight"
    </button>
  </div>
}

// This stands in for the panels while a heavy game runs up, since drawing them would slow it down.
pub view RunUp() {
  <main class="panel run-up">
    <h2 role="status">"Running launch night, up to {words.clock(run_up_end)}…"</h2>
    <progress
      aria-label="Launch night"
      max={run_up_end - launch_time}
      value={session.now - launch_time}
    ></progress>
    <p class="muted">"Long queues take a while. You can start another simulation at any time."</p>
  </main>
}
