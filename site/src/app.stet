// A console over an online game's waiting players.
import icons { Icon }
import widgets/tooltips

import ./views/clock { Clock, Transport }
import ./views/decisions { Decisions }
import ./views/details { Details }
import ./views/figures { Figures }
import ./views/forms { AudienceForm, PartyForm }
import ./views/settings { Settings }
import ./views/sky { Sky }
import ./views/timeline { Timeline }
import ./views/why { Why }
import ./views/world_map { WorldMap }

type Popup = audience | party

var popup: Popup? = none

view Page() {
  <div class="console dark">
    <header class="bar">
      <h1><Icon name={icons.moon_star}/>"Matchmaking After Midnight"</h1>
      <Clock/>
      <Transport/>
      <div class="extras">
        <button on.click={@popup = :party}><Icon name={icons.user_plus}/>"Test party"</button>
        <button on.click={@popup = :audience}>
          <Icon name={icons.rotate_ccw}/>"New simulation"
        </button>
      </div>
    </header>
    <main class="deck">
      <div class="column watch">
        <section class="panel" aria-label="Figures"><Figures/></section>
        <Sky/>
        <Timeline/>
      </div>
      <div class="column ask"><Why/><WorldMap/></div>
      <div class="column control"><Settings/><Decisions/></div>
      <Details/>
    </main>
    <tooltips.Tooltips/>
    match @popup {
      some(:audience) => <AudienceForm on.close={@popup = none}/>
      some(:party) => <PartyForm on.close={@popup = none}/>
      none => {}
    }
  </div>
}
