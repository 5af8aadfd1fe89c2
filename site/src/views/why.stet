// The panel that lists the longest waits, or else has the answer about one of them.
import ../explanations
import ../session
import ../words
import ./answer { Answer }

const most_listed = 8

pub view Why() {
  <section class="panel fill why" id="why" tabindex="-1" aria-label="Why they're waiting">
    if session.current.followed is some(followed) {
      <Answer followed={followed}/>
    } else {
      <LongestWaits/>
    }
  </section>
}

view LongestWaits() {
  live parties = session.lobby.waiting.values()

  <header>
    <h2>"Why are they still waiting?"</h2>
    <p>
      if @parties.is_empty() {
        "Nobody is. Press Play, or send in a test party."
      } else {
        "These have waited longest. Pick one, or any star."
      }
    </p>
  </header>
  <ul class="longest">
    for party in @parties[..min(most_listed, @parties.size)] {
      <li>
        <button class="plain" on.click={session.ask_about(party.id)}>
          <span class="dot home-{party.home.name}"></span>
          <strong>{words.party_name(party)}</strong>
          <span class="waited">{words.duration(party.waited(session.now))}</span>
          <small>{explanations.summary(session.survey.diagnose(party), session.design)}</small>
        </button>
      </li>
    }
  </ul>
}
