// The main figures, each beside what it would have been with the launch settings.
import ../measure { Measure }
import ../session

pub view Figures() {
  live now = session.now
  live real = session.current.real_run.ledger.past_hour(@now)
  live launch = session.current.launch_run.map(run => run.ledger.past_hour(@now))
  live remaining = session.current.audience.remaining(@now)

  <dl class="figures">
    <div>
      <dt>"Waiting now"</dt>
      <dd class="value">"{session.lobby.players_waiting()}"</dd>
      <dd class="note">"{session.lobby.players_in_matches()} in matches"</dd>
    </div>
    <div>
      <dt>"Still playing"</dt>
      <dd class="value">"{(100.0 * @remaining).to_fixed(0)}%"</dd>
      <dd class="note">"{@real.joined.with_commas()} joins an hour"</dd>
    </div>
    for measure in Measure.all {
      <div>
        <dt>{measure.label}</dt>
        <dd class="value">{measure.written(measure.of(@real))}</dd>
        if @launch is some(other) {
          <dd class="note">
            <Versus measure={measure} real={measure.of(@real)} launch={measure.of(other)}/>
          </dd>
        } else {
          <dd class="note">"past hour"</dd>
        }
      </div>
    }
  </dl>
  if @launch is not none {
    <p class="caption">"The past hour, vs the same players with the launch settings left alone."</p>
  }
}

// What a figure would have been with the launch settings, marked if the real one is better or
// worse.
pub view Versus(measure: Measure, real: Int?, launch: Int?) {
  live lead = if (real, launch) is (some(ours), some(theirs)) { theirs - ours } else { 0 }

  <span class="versus" class.better={@lead > 0} class.worse={@lead < 0}>
    if @lead > 0 { "▼ " } else if @lead < 0 { "▲ " }
    "vs {measure.written(launch)}"
  </span>
}
