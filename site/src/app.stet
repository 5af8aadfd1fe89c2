// A console over an online game's waiting players.
import icons { Icon }
import widgets/shortcuts
import widgets/toasts
import widgets/tooltips

import ./rules/world { hour }
import ./session
import ./simulation/simulation { Simulation }
import ./stopwatch { RealStopwatch, Stopwatch }
import ./views/clock { Clock, RunUp, Transport }
import ./views/decisions { Decisions }
import ./views/details { Details }
import ./views/figures { Figures }
import ./views/party_form { PartyForm }
import ./views/help { Help, Shortcut, commands }
import ./views/settings { Settings }
import ./views/sharing { CopyLink, RefusedLink }
import ./views/simulation_form { SimulationForm }
import ./views/sky { Sky }
import ./views/timeline { Timeline }
import ./views/why { Why }
import ./views/world_map { WorldMap }

with Stopwatch = RealStopwatch {}

// Whatever is open or pressed, nothing is changed or sent in before Day 1, 23:00.
claim before Simulation.change(changed, _) { changed.now() >= 23 * hour }
claim before Simulation.send_in(joined, _) { joined.now() >= 23 * hour }
claim before Simulation.queue_again(joined) { joined.now() >= 23 * hour }

type Popup = simulation | party | help

var popup: Popup? = none
var listener = shortcuts.Listener()

// A form that's open belongs to the simulation that was running.
task close_the_popup {
  restart on session.restarts

  @popup = none
}

fn run(shortcut: Shortcut) {
  if session.is_running_up and shortcut is not :play_or_pause | :help { return }
  match shortcut {
    :play_or_pause => session.play_or_pause()
    :step => session.step()
    :skip_an_hour => session.skip_an_hour()
    :skip_to_midnight => session.skip_to_midnight()
    :ask => session.ask_about(session.lobby.waiting.keys().first() else return)
    :stop_asking => session.stop_asking()
    :help => @popup = :help
  }
}

fn press(key: KeyEvent) {
  // The browser ignores a key that runs a shortcut, and needs this one to close a table's popup or
  // to clear its search.
  if key.key == "Escape" and (key.in_text_field or is_a_popup_open()) { return }
  if @listener.press(key, commands) is some(shortcut) { run(shortcut) }
}

// Tooltips are manual popovers, which the browser doesn't close.
fn is_a_popup_open() -> Bool {
  not Window.find(":popover-open:not([popover=manual])", "id").is_empty()
}

view Page() {
  <div class="console dark" on.keydown={press(event)}>
    <header class="bar">
      <h1><Icon name={icons.moon_star}/>"Matchmaking After Midnight"</h1>
      <Clock/>
      <Transport/>
      <div class="extras">
        <button
          data-tip="Send in a party of your own"
          disabled={session.is_running_up}
          on.click={@popup = :party}
        >
          <Icon name={icons.user_plus}/><span class="words">"Test party"</span>
        </button>
        <button
          data-tip="Start over with your own game and audience"
          on.click={@popup = :simulation}
        >
          <Icon name={icons.rotate_ccw}/><span class="words">"New simulation"</span>
        </button>
        <CopyLink/>
        <button class="ghost icon" aria-label="Help" on.click={@popup = :help}>
          <Icon name={icons.circle_question_mark}/>
        </button>
      </div>
    </header>
    <RefusedLink/>
    if session.is_running_up { <RunUp/> } else { <Deck/> }
    <tooltips.Tooltips/>
    <toasts.ToastList/>
    match @popup {
      some(:simulation) => <SimulationForm on.close={@popup = none}/>
      some(:party) => <PartyForm on.close={@popup = none}/>
      some(:help) => <Help on.close={@popup = none}/>
      none => {}
    }
  </div>
}

view Deck() {
  <main class="deck">
    <section class="panel summary" aria-label="Figures"><Figures/></section>
    <div class="column watch">
      <Sky/>
      <Timeline/>
    </div>
    <div class="column ask"><Why/><WorldMap/></div>
    <div class="column control"><Settings/><Decisions/></div>
    <Details/>
  </main>
}
