// How the matcher works, and the keys.
import widgets/dialog
import widgets/shortcuts { Command }

import ../session
import ../words

pub type Shortcut =
  | play_or_pause
  | step
  | skip_an_hour
  | skip_to_midnight
  | ask
  | stop_asking
  | help

pub const commands: List<Command<Shortcut>> = [
  Command { id: :play_or_pause, label: "Play or pause", keys: "p" },
  Command { id: :step, label: "Go on five seconds", keys: "s" },
  Command { id: :skip_an_hour, label: "Skip an hour", keys: "h" },
  Command { id: :skip_to_midnight, label: "Skip to the next midnight", keys: "m" },
  Command { id: :ask, label: "Ask about the longest wait", keys: "w" },
  Command { id: :stop_asking, label: "Close the answer", keys: "escape" },
  Command { id: :help, label: "Show this help", keys: "?" },
]

pub view Help(on.close) {
  live design = session.design
  live company = if @design.largest_team() > 1 { "alone or with friends" } else { "each alone" }
  live patience = if @design.least_patience == @design.most_patience {
    words.duration(@design.most_patience)
  } else {
    "{words.duration(@design.least_patience)} to {words.duration(@design.most_patience)}"
  }

  live advice = if @design.listed.size > 1 {
    "merge a mode or widen a limit"
  } else {
    "widen a limit"
  }

  <dialog.Dialog aria-label="How it works" class="stack" on.close={on.close()}>
    // The focus would otherwise start at Done, and a short screen would open scrolled to the end.
    <h2 tabindex="-1" autofocus>"How it works"</h2>
    <p>
      "Simulated people queue for an online game, {@company}. Fewer come at night, and fewer each day. "
      "Anyone who's kept waiting gives up, after a wait of {@patience}."
    </p>
    <p>
      "Every five seconds the matcher starts with the longest wait, and looks for two full teams. Friends stay together. "
      "Everyone in the match has to be within each player's skill limit, and the server within their ping limit. "
      "Both limits widen as that player waits."
    </p>
    <p>
      "Try skipping a few midnights, and watch the nights get worse. Then {@advice}, skip another, "
      "and see in the Regions and Modes tables who gained and who paid."
    </p>
    <p>
      "When a party has given up or finished its match, “Queue again” in its answer sends the same people back in, "
      "so you can change a setting and see how they fare now."
    </p>
    <p>
      "To try your own game, describe it in “New simulation”. “Copy link” lets anyone start the same one."
    </p>
    <shortcuts.Sheet commands={commands}/>
    <button on.click={on.close()}>"Done"</button>
  </dialog.Dialog>
}
