// The developer's controls: the widening, the modes and the servers.
import ../explanations
import ../rules/policy { Amount, Policy, Widening, loosest_ping, loosest_skill, slider_step }
import ../rules/world { Mode, Region }
import ../session
import ../words
import ./caution { Caution }
import ./form_fields { LowStopWarning }

live in_force: Policy = session.lobby.policy

pub view Settings() {
  <section class="panel settings" aria-label="Settings">
    <header>
      <h2>"Settings"</h2>
      <button
        class="link restore"
        disabled={@in_force == Policy(session.design)}
        on.click={session.change(:restore)}
      >
        "Back to launch settings"
      </button>
    </header>
    <WideningSliders
      title="Skill limit"
      unit="points"
      widening={@in_force.skill}
      range={loosest_skill}
      on.widen={session.change(:widen_skill(value))}
    />
    <WideningSliders
      title="Ping limit"
      unit="ms"
      widening={@in_force.ping}
      range={loosest_ping}
      on.widen={session.change(:widen_ping(value))}
    />
    <fieldset>
      <legend>"Modes"</legend>
      for mode in session.design.modes() { <ModeRow mode={mode}/> }
    </fieldset>
    <fieldset>
      <legend>"Servers"</legend>
      for server in Region.all { <ServerRow server={server}/> }
    </fieldset>
  </section>
}

view WideningSliders(
  title: Str,
  unit: Str,
  widening: Widening,
  range: Widening,
  on.widen: Widening,
) {
  <fieldset>
    <legend>"{title}" <span class="muted">", in {unit}"</span></legend>
    <Slider
      group={title}
      label="starts at"
      amount={widening.start}
      most={range.start}
      on.slide={on.widen(Widening { ..widening, start: value })}
    />
    <Slider
      group={title}
      label="each minute"
      amount={widening.per_minute}
      most={range.per_minute}
      on.slide={on.widen(Widening { ..widening, per_minute: value })}
    />
    <Slider
      group={title}
      label="stops at"
      amount={widening.most}
      most={range.most}
      on.slide={on.widen(Widening { ..widening, most: value })}
    />
    <LowStopWarning start={widening.start} most={widening.most}/>
  </fieldset>
}

view Slider(group: Str, label: Str, amount: Amount, most: Amount, on.slide: Amount) {
  <label class="slider">
    <span>{label}</span>
    <input
      type="range"
      aria-label="{group} {label}"
      min="0"
      max={most}
      step={slider_step}
      value={amount}
      on.input={on.slide(value)}
    />
    <span class="amount">"{amount}"</span>
  </label>
}

view ModeRow(mode: Mode) {
  live warning_id: HtmlName? = if @in_force.shrinks(mode) { "warning-{mode.name}" } else { none }

  fn send_to(queue: Mode) {
    session.change(if queue == mode { :split(mode) } else { :merge(mode, queue) })
  }

  <label class="mode" class.is-off={not @in_force.has_queue(mode)}>
    <span>{words.mode_title(mode, session.design)}</span>
    <select
      aria-label="{session.design.name_of(mode)} queue"
      aria-describedby={@warning_id}
      value={@in_force.queue_for(mode)}
      on.change={send_to(value)}
    >
      <option value={mode.name}>"Its own queue"</option>
      for other in session.design.modes() if other != mode and @in_force.has_queue(other) {
        <option value={other.name}>"Merged into {words.mode_name(other, session.design)}"</option>
      }
    </select>
  </label>
  if @warning_id is some(id) {
    <Caution id={id} text={explanations.size_warning(@in_force.queue_for(mode), session.design)}/>
  }
}

view ServerRow(server: Region) {
  <label class="server" class.is-off={not @in_force.is_open(server)}>
    <span class="dot home-{server.name}"></span>
    <span class="name">{server.label}</span>
    <small>{words.clock(server.time_of_day(session.now))}</small>
    <input
      type="checkbox"
      role="switch"
      aria-label="{server.label} server"
      checked={@in_force.is_open(server)}
      on.change={session.change(if checked { :open(server) } else { :close(server) })}
    />
  </label>
}
