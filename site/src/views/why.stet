// The answer to "Why is this player still waiting?"
import icons { Icon }

import ../explanations
import ../rules/diagnosis { Diagnosis, Prospect }
import ../rules/lobby { match_length }
import ../rules/party { Party }
import ../session
import ../simulation/simulation { Fate, Followed }
import ../words
import ./match_card { MatchCard }
import ./remedies { Remedies }

const most_listed = 8

pub view Why() {
  <section class="panel fill why" id="why" tabindex="-1" aria-label="Why they're waiting">
    if session.current.followed is some(followed) {
      <Answer followed={followed}/>
    } else {
      <LongestWaits/>
    }
  </section>
}

view LongestWaits() {
  live parties = session.lobby.waiting.values()

  <header>
    <h2>"Why are they still waiting?"</h2>
    <p>
      if @parties.is_empty() {
        "Nobody is. Press Play, or send in a test party."
      } else {
        "These have waited longest. Pick one, or any star."
      }
    </p>
  </header>
  <ul class="longest">
    for party in @parties[..min(most_listed, @parties.size)] {
      <li>
        <button class="plain" on.click={session.ask_about(party.id)}>
          <span class="dot home-{party.home.name}"></span>
          <strong>{words.party_name(party)}</strong>
          <span class="waited">{words.duration(party.waited(session.now))}</span>
          <small>{explanations.summary(session.survey.diagnose(party), session.design)}</small>
        </button>
      </li>
    }
  </ul>
}

view Answer(followed: Followed) {
  live party = followed.party

  <header class="who">
    <h2><span class="dot home-{@party.home.name}"></span>{words.party_name(@party)}</h2>
    <button class="ghost icon small" aria-label="Close" on.click={session.stop_asking()}>
      <Icon name={icons.x}/>
    </button>
  </header>
  if followed.fate is not :waiting and @party.last_time is not none {
    <dl class="facts"><LastTime party={@party}/></dl>
  }
  match followed.fate {
    :waiting => if session.diagnosis_of_followed is some(diagnosis) {
      <StillWaiting party={@party} diagnosis={diagnosis}/>
    }
    :matched(matchup) => {
      <div class="verdict good">
        <h3>{words.ending(:matched(@party.waited(matchup.formed_at)))}</h3>
        <p>
          "{words.mode_title(matchup.mode, session.design)} on the {matchup.server.label} server, at {words.clock(matchup.formed_at)}."
        </p>
      </div>
      <MatchCard matchup={matchup}/>
    }
    :gave_up(at) => <div class="verdict bad">
      <h3>{words.ending(:gave_up(@party.waited(at)))}</h3>
      <p>"They left at {words.clock(at)}, with no match."</p>
    </div>
  }
  if followed.fate is not :waiting {
    <QueueAgain fate={followed.fate}/>
    <button on.click={session.stop_asking()}>"See who's still waiting"</button>
  }
}

view LastTime(party: Party) {
  if party.last_time is some(ending) { <dt>"Last time"</dt><dd>{words.ending(ending)}</dd> }
}

// Nobody may wait while they play, so after a match this works only once the match is over.
view QueueAgain(fate: Fate) {
  live is_playing = not session.current.can_queue_again()

  if @is_playing and fate is :matched(matchup) {
    left = matchup.formed_at + match_length - session.now
    <p class="muted" id="still-playing">
      "They can queue again when their match ends, in {words.duration(left)}."
    </p>
  }
  <button
    disabled={@is_playing}
    aria-describedby={if @is_playing { "still-playing" } else { none }}
    on.click={session.queue_again()}
  >
    "Queue again"
  </button>
}

view StillWaiting(party: Party, diagnosis: Diagnosis) {
  live policy = session.lobby.policy
  live waited = party.waited(session.now)
  live queues = @policy.queues_of(party).map(mode => words.mode_name(mode, session.design))

  <dl class="facts">
    <dt>"From"</dt><dd>"{party.home.label}, for {words.either(@queues)}"</dd>
    <dt>"Skill"</dt><dd>{party.members.map(member => "{member.skill}").join(", ")}</dd>
    <dt>"Waited"</dt>
    <dd>"{words.duration(@waited)}, with patience for {words.duration(party.patience)}"</dd>
    <dt>"Accepts"</dt>
    <dd>"±{@policy.skill.after(@waited)} skill and {@policy.ping.after(@waited)} ms"</dd>
    <LastTime party={party}/>
  </dl>
  <div class="verdict" class.good={diagnosis is :ready}>
    <h3>{explanations.headline(diagnosis, session.design)}</h3>
    <p>{explanations.detail(diagnosis, party, @policy, @waited)}</p>
  </div>
  if diagnosis is :short(best) { <Funnel best={best}/> }
  <Remedies party={party}/>
}

view Funnel(best: Prospect) {
  <div class="funnel">
    <h3>"Their best chance needs {best.needed()} players"</h3>
    <Seats
      label="Could play {words.mode_name(best.mode, session.design)}"
      count={best.in_queue}
      needed={best.needed()}
    />
    <Seats label="…can reach {best.server.label}" count={best.on_server} needed={best.needed()}/>
    <Seats label="…close in skill" count={best.in_range} needed={best.needed()}/>
  </div>
}

view Seats(label: Str, count: Int, needed: Int) {
  <p class="seats" class.lacking={count < needed}>
    <span>{label}</span>
    <span class="pips" aria-hidden="true">
      for seat in 0..needed { <i class.taken={seat < count}></i> }
    </span>
    <span class="count">"{count}"</span>
  </p>
}
