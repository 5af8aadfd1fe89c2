// The main figures, each beside what it would have been with the launch settings.
import ../session
import ../simulation/ledger { Tally }
import ../words

// What the ledger can say about the players' experience. Less is better in each.
pub table Measure | label: Str {
  gave_up         | "Gave up"
  wait            | "Average wait"
  ping            | "Average ping"
  spread          | "Skill spread"
}

pub table Measure.of(self, tally: Tally) -> Int? {
  :gave_up | _ => tally.percent_gave_up()
  :wait    | _ => tally.average_wait()
  :ping    | _ => tally.average_ping()
  :spread  | _ => tally.average_spread()
}

pub fn Measure.written(self, value: Int?) -> Text {
  number = value else return "–"
  match self {
    :gave_up => "{number}%"
    :wait => words.duration(number)
    :ping => "{number} ms"
    :spread => "{number}"
  }
}

pub view Figures() {
  live now = session.now
  live actual = session.current.actual.ledger.past_hour(@now)
  live untouched = session.current.untouched.map(run => run.ledger.past_hour(@now))
  live remaining = session.current.audience.remaining(@now)

  <dl class="figures">
    <div>
      <dt>"Waiting now"</dt>
      <dd class="value">"{session.lobby.players_waiting()}"</dd>
      <dd class="note">"{session.lobby.players_in_matches()} in matches"</dd>
    </div>
    <div>
      <dt>"Audience left"</dt>
      <dd class="value">"{(100.0 * @remaining).to_fixed(0)}%"</dd>
      <dd class="note">"{@actual.joined.with_commas()} joins an hour"</dd>
    </div>
    for measure in Measure.all {
      <div>
        <dt>{measure.label}</dt>
        <dd class="value">{measure.written(measure.of(@actual))}</dd>
        if @untouched is some(other) {
          <Comparison measure={measure} actual={measure.of(@actual)} untouched={measure.of(other)}/>
        } else {
          <dd class="note">"this past hour"</dd>
        }
      </div>
    }
  </dl>
}

view Comparison(measure: Measure, actual: Int?, untouched: Int?) {
  live lead = if (actual, untouched) is (some(ours), some(theirs)) { theirs - ours } else { 0 }

  <dd class="note" class.better={@lead > 0} class.worse={@lead < 0}>
    if @lead > 0 { "▼ " } else if @lead < 0 { "▲ " }
    "{measure.written(untouched)} if left alone"
  </dd>
}
