// The dialog for starting a new simulation, which describes the audience and the game.
import icons { Icon }
import widgets/dialog

import ../bounds { bounds_of }
import ../draft {
  AudienceDraft, Draft, WideningDraft, limit_problem, popularity_problem, share_problem,
  team_size_problem,
}
import ../rules/design { Patience, Popularity, Share }
import ../rules/party { Headcount }
import ../rules/policy { Widening, loosest_ping, loosest_skill, slider_step }
import ../rules/world { Region, most_modes }
import ../session
import ../simulation/audience { DailyPlayers, Percent, Seed }
import ../simulation/setup { sample_setup }
import ./form_fields { HintedField, LowStopWarning, NumberInLine, Problem }

pub view SimulationForm(on.close) {
  var typed = Draft(session.current.setup())

  live entered = @typed.setup()

  fn start() {
    session.start_over(@entered else return)
    on.close()
  }

  // A plain Dialog would close on a click outside. The role says that this is a form, not an alert.
  <dialog.AlertDialog role="dialog" aria-label="New simulation" class="long" on.close={on.close()}>
    <form on.submit={start()}>
      <header>
        <h2>"New simulation"</h2>
        <button type="button" class="small" on.click={@typed = Draft(sample_setup())}>
          "Use the sample game"
        </button>
      </header>
      <p class="muted">
        "This goes back to launch night and the launch settings, and clears the history."
      </p>
      <AudienceFields typed={edit @typed.audience}/>
      <ModeFields typed={edit @typed}/>
      <RegionFields typed={edit @typed}/>
      <PatienceFields typed={edit @typed}/>
      <LimitFields title="skill" unit="points" typed={edit @typed.skill} loosest={loosest_skill}/>
      <LimitFields title="ping" unit="ms" typed={edit @typed.ping} loosest={loosest_ping}/>
      <footer>
        <small class="status-line" role="status">
          if @entered is none { "Check what's in red." }
        </small>
        <button type="button" on.click={on.close()}>"Cancel"</button>
        <button class="primary" disabled={@entered is none}>"Start over"</button>
      </footer>
    </form>
  </dialog.AlertDialog>
}

view AudienceFields(edit typed: AudienceDraft) {
  <fieldset>
    <legend>"The audience"</legend>
    <div class="pairs">
      <HintedField
        label="Players a day at launch"
        hint="From {bounds_of<DailyPlayers>.span()}. With 0, only your test parties join."
        is_wrong={@typed.daily_players is none}
      >
        <input inputmode="numeric" autofocus value={edit @typed.daily_players}/>
      </HintedField>
      <HintedField
        label="Audience lost each day, %"
        hint="From {bounds_of<Percent>.span()}."
        is_wrong={@typed.daily_loss is none}
      >
        <input inputmode="numeric" value={edit @typed.daily_loss}/>
      </HintedField>
      <HintedField
        label="Parties with friends, %"
        hint="From {bounds_of<Percent>.span()}. The rest join alone."
        is_wrong={@typed.with_friends is none}
      >
        <input inputmode="numeric" value={edit @typed.with_friends}/>
      </HintedField>
      <HintedField
        label="Seed"
        hint="From {bounds_of<Seed>.span()}. The same seed brings the same people."
        is_wrong={@typed.seed is none}
      >
        <input inputmode="numeric" value={edit @typed.seed}/>
      </HintedField>
    </div>
  </fieldset>
}

view ModeFields(edit typed: Draft) {
  live percents = @typed.mode_percents()

  fn add() {
    @typed.add_mode()
    Window.focus("mode-name-{@typed.modes[@typed.modes.size - 1].id}")
  }

  fn remove(id: Int) {
    @typed.modes.retain(mode => mode.id != id)
    Window.focus("add-mode")
  }

  <fieldset>
    <legend>"Modes"</legend>
    <small class="muted">
      "Up to six, with teams of {bounds_of<Headcount>.span()}. Popularity is from {bounds_of<Popularity>.span()}, and is relative. Each party picks by popularity, among the modes whose teams it fits. Under each mode is the share who will choose it first."
    </small>
    <div class="line mode-line headings" aria-hidden="true">
      <span>"Name"</span><span>"Team size"</span><span>"Popularity"</span>
    </div>
    for at, mode in @typed.modes {
      name_problem = @typed.name_problem(mode)
      <div class="line mode-line">
        <input
          id="mode-name-{mode.id}"
          aria-label="Mode {at + 1} name"
          autocomplete="off"
          dir="auto"
          aria-invalid={name_problem is not none}
          aria-describedby="name-{mode.id}"
          value={edit @typed.modes[at].name}
        />
        <Problem id="name-{mode.id}" text={name_problem}/>
        <NumberInLine
          label="Mode {at + 1} team size"
          value={edit @typed.modes[at].team_size}
          problem={team_size_problem(mode.team_size)}
          problem_id="team-size-{mode.id}"
        />
        <NumberInLine
          label="Mode {at + 1} popularity"
          value={edit @typed.modes[at].popularity}
          problem={popularity_problem(mode.popularity)}
          problem_id="popularity-{mode.id}"
        />
        <button
          type="button"
          class="ghost icon"
          aria-label="Remove mode {at + 1}"
          disabled={@typed.modes.size == 1}
          on.click={remove(mode.id)}
        >
          <Icon name={icons.trash}/>
        </button>
        if @percents is some(percents) {
          <span class="percent">"About {percents[at]}% of players"</span>
        }
      </div>
    }
    <button
      type="button"
      id="add-mode"
      class="add"
      disabled={@typed.modes.size == most_modes}
      on.click={add()}
    >
      <Icon name={icons.plus}/>"Add a mode"
    </button>
  </fieldset>
}

view RegionFields(edit typed: Draft) {
  <fieldset aria-describedby="shares">
    <legend>"Regions"</legend>
    <small class="muted">
      "Each share of the players is from {bounds_of<Share>.span()}, and is relative too."
    </small>
    <div class="line region-line headings" aria-hidden="true">
      <span>"Region"</span><span>"Share"</span><span>"Server at launch"</span>
    </div>
    for region in Region.all {
      <div class="line region-line">
        <span class="named"><span class="dot home-{region.name}"></span>{region.label}</span>
        // allow(old-index): the regions never move.
        <NumberInLine
          label="{region.label} share"
          value={edit @typed.region_shares[Int(region)]}
          problem={share_problem(@typed.region_shares[Int(region)])}
          problem_id="share-{region.name}"
        />
        <label class="named">
          <input
            type="checkbox"
            role="switch"
            aria-label="{region.label} open at launch"
            checked={edit @typed.open[Int(region)]}
          />
          if @typed.open[Int(region)] { "Open" } else { "Closed" }
        </label>
      </div>
    }
    <Problem id="shares" text={@typed.region_shares_problem()}/>
  </fieldset>
}

view PatienceFields(edit typed: Draft) {
  <fieldset>
    <legend>"Patience" <span class="muted">", in seconds"</span></legend>
    <small class="muted">
      "How long people wait before they give up, from {bounds_of<Patience>.span()}."
    </small>
    <div class="line thirds headings" aria-hidden="true">
      <span>"Least"</span><span>"Most"</span>
    </div>
    <div class="line thirds">
      <NumberInLine
        label="Least patience"
        value={edit @typed.least_patience}
        problem={@typed.least_patience_problem()}
        problem_id="least-patience"
      />
      <NumberInLine
        label="Most patience"
        value={edit @typed.most_patience}
        problem={@typed.most_patience_problem()}
        problem_id="most-patience"
      />
    </div>
  </fieldset>
}

view LimitFields(title: Literal, unit: Str, edit typed: WideningDraft, loosest: Widening) {
  <fieldset>
    <legend>"Launch {title} limit" <span class="muted">", in {unit}"</span></legend>
    <small class="muted">
      "Up to {loosest.start}, {loosest.per_minute} and {loosest.most}, in steps of {slider_step}."
    </small>
    <div class="line thirds headings" aria-hidden="true">
      <span>"Starts at"</span><span>"Each minute"</span><span>"Stops at"</span>
    </div>
    <div class="line thirds">
      <NumberInLine
        label="Launch {title} limit starts at"
        value={edit @typed.start}
        problem={limit_problem("Starts at", @typed.start, loosest.start)}
        problem_id="{title}-start"
      />
      <NumberInLine
        label="Launch {title} limit each minute"
        value={edit @typed.per_minute}
        problem={limit_problem("Each minute", @typed.per_minute, loosest.per_minute)}
        problem_id="{title}-per-minute"
      />
      <NumberInLine
        label="Launch {title} limit stops at"
        value={edit @typed.most}
        problem={limit_problem("Stops at", @typed.most, loosest.most)}
        problem_id="{title}-most"
      />
    </div>
    if (@typed.start, @typed.most) is (some(start), some(most)) {
      <LowStopWarning start={start} most={most}/>
    }
  </fieldset>
}
