// The dialog for sending in a party of one's own.
import widgets/dialog

import ../bounds { bounds_of }
import ../rules/party { top_skill }
import ../rules/world { Region }
import ../session
import ../simulation/test_party { LocalPing, has_thousands_comma, parse_skills }
import ../words
import ./form_fields { HintedField }

pub view PartyForm(on.close) {
  var skills = "1500, 1620"
  var home = Region.australia
  var mode = session.design.most_popular()
  var local_ping: LocalPing? = 25

  live parsed_skills = parse_skills(@skills)
  live skills_hint = if has_thousands_comma(@skills) {
    "Write 1500, not 1,500."
  } else {
    "A number from 0 to {top_skill} for each member, up to six."
  }

  fn send() {
    party = test_party.build(
      @parsed_skills else return,
      @home,
      [@mode],
      @local_ping else return,
      session.design.most_patience,
    )
    session.send_in(party)
    on.close()
  }

  <dialog.Dialog aria-label="A test party" on.close={on.close()}>
    <form on.submit={send()}>
      <h2>"A test party"</h2>
      <p class="muted">
        "They join the queue now, and will wait for up to {words.duration(session.design.most_patience)}."
      </p>
      <HintedField label="Skills" hint={@skills_hint} is_wrong={@parsed_skills is none}>
        <input value={edit @skills}/>
      </HintedField>
      <label>
        "Home"
        <select value={edit @home}>
          for region in Region.all { <option value={region.name}>{region.label}</option> }
        </select>
      </label>
      <label>
        "Mode"
        <select value={edit @mode}>
          for choice in session.design.modes() {
            <option value={choice.name}>{words.mode_title(choice, session.design)}</option>
          }
        </select>
      </label>
      <HintedField
        label="Ping to their own server, ms"
        hint="From {bounds_of<LocalPing>.span()}."
        is_wrong={@local_ping is none}
      >
        <input inputmode="numeric" value={edit @local_ping}/>
      </HintedField>
      <footer>
        <button type="button" on.click={on.close()}>"Cancel"</button>
        <button class="primary" disabled={@parsed_skills is none or @local_ping is none}>
          "Join the queue"
        </button>
      </footer>
    </form>
  </dialog.Dialog>
}
