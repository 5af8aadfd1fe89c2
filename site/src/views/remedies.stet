// The end of the answer: what happens if nobody else joins, and the changes that would help.
import worker

import ../explanations
import ../rules/forecast { Forecast, foresee }
import ../rules/party { Party }
import ../session
import ../words
import ./caution { Caution }

// With more parties waiting than this, a forecast can take long enough to hold the page up.
const short_queue = 80

// A forecast plays the matcher forward a dozen times or more, so it waits for the clock to stop.
pub view Remedies(party: Party) {
  if session.is_moving {
    <p class="muted">"Pause to see what would help."</p>
  } else if session.lobby.waiting.size > short_queue {
    <SlowOffers party={party}/>
  } else {
    <Offers foreseen={foresee(session.lobby, party)}/>
  }
}

// It's worked out on another core, or here if the worker's script can't be loaded.
view SlowOffers(party: Party) {
  var foreseen: Forecast? = none

  task work_it_out {
    restart on session.lobby, party

    @foreseen = none
    (lobby, asked) = (session.lobby, party)
    @foreseen = await worker.run(() => foresee(lobby, asked)) else foresee(lobby, asked)
  }

  if @foreseen is some(foreseen) {
    <Offers foreseen={foreseen}/>
  } else {
    <p class="muted">"Working out what would help…"</p>
  }
}

view Offers(foreseen: Forecast) {
  <div class="forecast">
    <h3>"If nobody else joins"</h3>
    <p class="outlook">
      {explanations.outlook_sentence(foreseen.outlook)}
      if foreseen.remedies.is_empty() and foreseen.outlook is :gives_up(_) {
        " No merge, opened server or doubled limit would be enough by itself."
      }
    </p>
    for i, remedy in foreseen.remedies key i {
      // Another remedy takes this one's place at once, and a double click mustn't apply that too.
      <button class="remedy" on.click={if event.click_count <= 1 { session.change(remedy.change) }}>
        <span>{explanations.change_title(remedy.change, session.design)}</span>
        <small>"match in {words.duration(remedy.matched_after)}"</small>
        for warning in explanations.warnings(remedy.change, session.lobby) {
          <Caution text={warning}/>
        }
      </button>
    }
  </div>
}
