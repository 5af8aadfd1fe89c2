// The dialogs for starting a new simulation, and for sending in a party of one's own.
import widgets/dialog

import ../rules/world { Region }
import ../session
import ../simulation/audience { Audience, DailyPlayers, Percent, Seed }
import ../simulation/test_party { LocalPing, has_thousands_comma, parse_skills }
import ../words

pub view AudienceForm(on.close) {
  var daily_players: DailyPlayers? = session.current.audience.daily_players
  var daily_loss: Percent? = session.current.audience.daily_loss
  var with_friends: Percent? = session.current.audience.with_friends
  var seed: Seed? = session.current.audience.seed

  fn entered() -> Audience? {
    Audience {
      daily_players: try @daily_players,
      daily_loss: try @daily_loss,
      with_friends: try @with_friends,
      seed: try @seed,
    }
  }

  fn start() {
    session.start_over(entered() else return)
    on.close()
  }

  <dialog.Dialog aria-label="New simulation" on.close={on.close()}>
    <form on.submit={start()}>
      <h2>"New simulation"</h2>
      <p class="muted">
        "This goes back to launch night and the launch settings, and clears the history."
      </p>
      <Field
        label="Players a day at launch"
        hint="From 0 to 100000. With 0, only your test parties join."
        is_wrong={@daily_players is none}
      >
        <input inputmode="numeric" value={edit @daily_players}/>
      </Field>
      <Field label="Audience lost each day, %" hint="From 0 to 100." is_wrong={@daily_loss is none}>
        <input inputmode="numeric" value={edit @daily_loss}/>
      </Field>
      <Field
        label="Parties with friends, %"
        hint="From 0 to 100. The rest join alone."
        is_wrong={@with_friends is none}
      >
        <input inputmode="numeric" value={edit @with_friends}/>
      </Field>
      <Field
        label="Seed"
        hint="From 0 to 999999. The same seed brings the same people."
        is_wrong={@seed is none}
      >
        <input inputmode="numeric" value={edit @seed}/>
      </Field>
      <footer>
        <button type="button" on.click={on.close()}>"Cancel"</button>
        <button class="primary" disabled={entered() is none}>"Start over"</button>
      </footer>
    </form>
  </dialog.Dialog>
}

pub view PartyForm(on.close) {
  var skills = "1500, 1620"
  var home = Region.australia
  var mode = session.design.most_popular()
  var local_ping: LocalPing? = 25

  live parsed_skills = parse_skills(@skills)
  live skills_hint = if has_thousands_comma(@skills) {
    "Write 1500, not 1,500."
  } else {
    "A number from 0 to 3000 for each member, up to six."
  }

  fn send() {
    party = test_party.build(@parsed_skills else return, @home, [@mode], @local_ping else return, session.design.most_patience)
    session.send_in(party)
    on.close()
  }

  <dialog.Dialog aria-label="A test party" on.close={on.close()}>
    <form on.submit={send()}>
      <h2>"A test party"</h2>
      <p class="muted">"They join the queue now, and will wait for up to {words.duration(session.design.most_patience)}."</p>
      <Field label="Skills" hint={@skills_hint} is_wrong={@parsed_skills is none}>
        <input value={edit @skills}/>
      </Field>
      <label>
        "Home"
        <select value={edit @home}>
          for region in Region.all { <option value={region.name}>{region.label}</option> }
        </select>
      </label>
      <label>
        "Mode"
        <select value={edit @mode}>
          for choice in session.design.modes() {
            <option value={choice.name}>{words.mode_title(choice, session.design)}</option>
          }
        </select>
      </label>
      <Field
        label="Ping to their own server, ms"
        hint="From 1 to 500."
        is_wrong={@local_ping is none}
      >
        <input inputmode="numeric" value={edit @local_ping}/>
      </Field>
      <footer>
        <button type="button" on.click={on.close()}>"Cancel"</button>
        <button class="primary" disabled={@parsed_skills is none or @local_ping is none}>
          "Join the queue"
        </button>
      </footer>
    </form>
  </dialog.Dialog>
}

view Field(label: Str, hint: Str, is_wrong: Bool, children: view()) {
  <div>
    <label>{label} children()</label>
    <small class={if is_wrong { "danger" } else { "muted" }}>
      {hint}
    </small>
  </div>
}
