// The page's state: the simulation, and the clock that drives it.
import router

import ./link
import ./rules/design { Design }
import ./rules/diagnosis { Diagnosis, Survey }
import ./rules/lobby { Lobby }
import ./rules/matcher { round_length }
import ./rules/party { Party }
import ./rules/policy { Change }
import ./rules/world { Seconds, day, hour }
import ./simulation/setup { Setup, sample_setup }
import ./simulation/simulation { Simulation }
import ./stopwatch { frame_deadline, has_passed }

// Each simulation first runs up from launch to this time, so that there's already a queue and some
// history to look at.
pub const run_up_end = 23 * hour

// A skip is spread over frames, so that the page stays awake and the hours can be seen to pass.
const skip_per_frame = hour / 4

pub table Speed | label: Str | factor: F64 {
  slow          | "10×"      | 10.0
  brisk         | "60×"      | 60.0
  fast          | "1000×"    | 1000.0
}

// What follows the "#" in the address that the simulation was started from.
var started_from = router.fragment()

// How many times another simulation has taken the place of the one that was running.
pub var restarts = 0

pub var current = started(setup_in(router.fragment()))
pub var is_playing = true
pub var speed = Speed.slow

pub live lobby: Lobby = @current.real_run.lobby
pub live design: Design = @lobby.policy.design
pub live survey = Survey(@lobby)
pub live now: Seconds = @current.now()
pub live is_running_up = @now < run_up_end
pub live is_moving = @is_playing or skip_to.running
pub live is_racing = (@is_playing and @speed == :fast) or skip_to.running

pub live is_link_refused = not @started_from.is_empty() and link.read(@started_from) is none

pub live followed_while_waiting: Party? = if @current.followed is some(followed)
    and followed.fate is :waiting {
  followed.party
} else {
  none
}

pub live diagnosis_of_followed: Diagnosis? =
  @followed_while_waiting.map(party => @survey.diagnose(party))

fn setup_in(fragment: Str) -> Setup { link.read(fragment) else sample_setup() }

// Goes as far toward `time` as one frame's work takes it, which is at least a round.
fn advance_for_a_frame(edit simulation: Simulation, time: Seconds) {
  deadline = frame_deadline()
  while simulation.now() < time {
    simulation.advance()
    if has_passed(deadline) { return }
  }
}

// The sample is known to be light, so it runs up at once. Any other is left to `run_up` if it's
// slow.
fn started(setup: Setup) -> Simulation {
  var fresh = Simulation(setup.audience, design: setup.design)
  if setup == sample_setup() {
    fresh.advance_to(run_up_end)
  } else {
    advance_for_a_frame(edit fresh, run_up_end)
  }

  fresh
}

// Nothing can be changed or sent in until this is over, so a link always gives the same evening.
task run_up {
  run while @is_running_up

  while @is_running_up {
    _ = await Window.next_frame()
    advance_for_a_frame(edit @current, run_up_end)
  }
}

task play {
  run while @is_playing and not @is_running_up

  var last_frame = await Window.next_frame(), owed = 0.0
  loop {
    frame = await Window.next_frame()

    // A hidden tab gets no frames, so a long gap counts as a short one.
    owed += min(frame - last_frame, 250.0) / 1000.0 * @speed.factor
    last_frame = frame

    // Rounds that a frame has no time for aren't made up later, so the clock just runs slower.
    var due = @now
    while owed >= F64(round_length) {
      due += round_length
      owed -= F64(round_length)
    }

    if due > @now { advance_for_a_frame(edit @current, due) }
  }
}

pub fn pause() {
  @is_playing = false
  skip_to.stop()
}

pub fn play_or_pause() {
  if @is_moving { pause() } else { @is_playing = true }
}

pub fn play_at(chosen: Speed) {
  skip_to.stop()
  @speed = chosen
  @is_playing = true
}

pub fn step() {
  pause()
  @current.advance()
}

pub fn skip_an_hour() { skip_to(@now + hour) }

pub fn skip_to_midnight() { skip_to((@now / day + 1) * day) }

// The clock is left paused, so that there's time to see where it has landed.
pub action skip_to(time: Seconds) {
  skip if running

  @is_playing = false
  while @now < time {
    advance_for_a_frame(edit @current, min(time, @now + skip_per_frame))
    _ = await Window.next_frame()
  }
}

pub fn start_over(setup: Setup) {
  fragment = link.write(setup)
  router.replace("#{fragment}")
  start_from(fragment)
}

// Even the form's values go by way of their link, so it can't give anyone a different game.
fn start_from(fragment: Str) {
  pause()
  @started_from = fragment
  @current = started(setup_in(fragment))
  @restarts += 1
}

// A link that's pasted over this page's address doesn't reload the page, and nor does Back from it.
task follow_the_address {
  restart on router.fragment()

  if router.fragment() != @started_from { start_from(router.fragment()) }
}

// Asking about a party stops the clock, or it would be gone before the answer could be read.
pub fn ask_about(id: Int) {
  pause()
  @current.follow(id)
  Window.focus("why")
}

pub fn stop_asking() { @current.stop_following() }

pub fn send_in(party: Party) {
  if @is_running_up { return }
  ask_about(@current.send_in(party))
}

pub fn queue_again() {
  if @is_running_up { return }
  @current.queue_again()
  if @current.followed is some(followed) { ask_about(followed.party.id) }
}

pub fn change(made: Change) {
  if @is_running_up { return }
  @current.change(made)
}
