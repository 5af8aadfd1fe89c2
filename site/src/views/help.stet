// How the matcher works, and the keys.
import widgets/dialog
import widgets/shortcuts { Command }

pub type Shortcut =
  | play_or_pause
  | step
  | skip_an_hour
  | skip_to_midnight
  | ask
  | stop_asking
  | help

pub const commands: List<Command<Shortcut>> = [
  Command { id: :play_or_pause, label: "Play or pause", keys: "p" },
  Command { id: :step, label: "Go on five seconds", keys: "s" },
  Command { id: :skip_an_hour, label: "Skip an hour", keys: "h" },
  Command { id: :skip_to_midnight, label: "Skip to the next midnight", keys: "m" },
  Command { id: :ask, label: "Ask about the longest wait", keys: "w" },
  Command { id: :stop_asking, label: "Close the answer", keys: "escape" },
  Command { id: :help, label: "Show this help", keys: "?" },
]

pub view Help(on.close) {
  <dialog.Dialog aria-label="How it works" class="stack" on.close={on.close()}>
    <h2>"How it works"</h2>
    <p>
      "Simulated people queue for an online game, alone or with friends. Fewer come at night, and fewer each day. "
      "Anyone who's kept waiting gives up, after two and a half to five minutes."
    </p>
    <p>
      "Every five seconds the matcher starts with the longest wait, and looks for two full teams. Friends stay together. "
      "Everyone in the match has to be within each player's skill limit, and the server within their ping limit. "
      "Both limits widen as that player waits."
    </p>
    <p>
      "Try skipping a few midnights, and watch the nights get worse. Then merge a mode or widen a limit, skip another, "
      "and see in the Regions table who gained and who paid."
    </p>
    <shortcuts.Sheet commands={commands}/>
    <button on.click={on.close()}>"Done"</button>
  </dialog.Dialog>
}
