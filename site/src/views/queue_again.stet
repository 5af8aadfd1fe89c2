// The button that sends the party that was asked about back into the queue.
import ../rules/lobby { match_length }
import ../session
import ../simulation/simulation { Fate }
import ../words

// Nobody may wait while they play, so after a match this works only once the match is over.
pub view QueueAgain(fate: Fate) {
  live is_playing = not session.current.can_queue_again()

  if @is_playing and fate is :matched(matchup) {
    left = matchup.formed_at + match_length - session.now
    <p class="muted" id="still-playing">
      "They can queue again when their match ends, in {words.duration(left)}."
    </p>
  }
  <button
    disabled={@is_playing}
    aria-describedby={if @is_playing { "still-playing" } else { none }}
    on.click={session.queue_again()}
  >
    "Queue again"
  </button>
}
