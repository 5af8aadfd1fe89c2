// The answer about one party: why it's still waiting, or how its wait ended.
import icons { Icon }

import ../explanations
import ../rules/diagnosis { Diagnosis }
import ../rules/party { Ending, Party }
import ../session
import ../simulation/simulation { Fate, Followed }
import ../words
import ./funnel { Funnel }
import ./match_card { MatchCard }
import ./queue_again { QueueAgain }
import ./remedies { Remedies }

pub view Answer(followed: Followed) {
  live party = followed.party

  <header class="who">
    <h2><span class="dot home-{@party.home.name}"></span>{words.party_name(@party)}</h2>
    <button class="ghost icon small" aria-label="Close" on.click={session.stop_asking()}>
      <Icon name={icons.x}/>
    </button>
  </header>
  if followed.ending() is some(ending) {
    <WaitEnded party={@party} fate={followed.fate} ending={ending}/>
  } else if session.diagnosis_of_followed is some(diagnosis) {
    <StillWaiting party={@party} diagnosis={diagnosis}/>
  }
}

view StillWaiting(party: Party, diagnosis: Diagnosis) {
  live policy = session.lobby.policy
  live waited = party.waited(session.now)
  live queues = @policy.queues_of(party).map(mode => words.mode_name(mode, session.design))

  <dl class="facts">
    <dt>"From"</dt><dd>"{party.home.label}, for {words.either(@queues)}"</dd>
    <dt>"Skill"</dt><dd>{party.members.map(member => "{member.skill}").join(", ")}</dd>
    <dt>"Waited"</dt>
    <dd>"{words.duration(@waited)}, with patience for {words.duration(party.patience)}"</dd>
    <dt>"Accepts"</dt>
    <dd>"±{@policy.skill.after(@waited)} skill and {@policy.ping.after(@waited)} ms"</dd>
    <LastTime party={party}/>
  </dl>
  <div class="verdict" class.good={diagnosis is :ready}>
    <h3>{explanations.headline(diagnosis, session.design)}</h3>
    <p>{explanations.detail(diagnosis, party, @policy, @waited)}</p>
  </div>
  if diagnosis is :short(best) { <Funnel best={best}/> }
  <Remedies party={party}/>
}

view WaitEnded(party: Party, fate: Fate, ending: Ending) {
  if party.last_time is not none { <dl class="facts"><LastTime party={party}/></dl> }
  if fate is :matched(matchup) {
    <div class="verdict good">
      <h3>{words.ending(ending)}</h3>
      <p>
        "{words.mode_title(matchup.mode, session.design)} on the {matchup.server.label} server, at {words.clock(matchup.formed_at)}."
      </p>
    </div>
    <MatchCard matchup={matchup}/>
  } else if fate is :gave_up(at) {
    <div class="verdict bad">
      <h3>{words.ending(ending)}</h3>
      <p>"They left at {words.clock(at)}, with no match."</p>
    </div>
  }
  <QueueAgain fate={fate}/>
  <button on.click={session.stop_asking()}>"See who's still waiting"</button>
}

view LastTime(party: Party) {
  if party.last_time is some(ending) { <dt>"Last time"</dt><dd>{words.ending(ending)}</dd> }
}
