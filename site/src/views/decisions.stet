// The changes that the developer has made, with the latest first.
import ../explanations
import ../session
import ../words

pub view Decisions() {
  live decisions = session.current.decisions.reversed()

  <section class="panel fill" aria-label="Your changes">
    <h2>"Your changes"</h2>
    if @decisions.is_empty() {
      <p>
        "None yet. Make one and let a night pass. The same people also go on queuing under the launch settings, so you'll see just what it did."
      </p>
    } else {
      <ol tabindex="0" aria-label="Changes">
        for i, decision in @decisions key i {
          <li>
            <small>{words.day_and_clock(decision.at)}</small>
            <span>{explanations.change_title(decision.change, session.design)}</span>
          </li>
        }
      </ol>
    }
  </section>
}
