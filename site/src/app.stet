// A console over an online game's waiting players.
import icons { Icon }

import ./views/clock { Clock, Transport }
import ./views/figures { Figures }

view Page() {
  <div class="console dark">
    <header class="bar">
      <h1><Icon name={icons.moon_star}/>"Matchmaking After Midnight"</h1>
      <Clock/>
      <Transport/>
    </header>
    <main class="deck">
      <section class="panel" aria-label="Figures"><Figures/></section>
    </main>
  </div>
}
