// Whom a change would hurt, for the warnings beside it. They don't affect which are suggested.
import ./lobby { Lobby }
import ./policy { Change, Policy, is_changed_by }
import ./world { Mode }

// How many waiting players fit one of their queues now, and would fit none after the change.
pub fn players_stranded(lobby: Lobby, change: Change) -> Int {
  // It holds of the settings that the lobby really has afterwards, and `has_room_for` is just what
  // decides whether a party is told that it's too large.
  claim every real: Policy {
    if is_changed_by(change, lobby.policy, real) {
      result
        == lobby.waiting.values()
          .sum(party => if lobby.policy.has_room_for(party) and not real.has_room_for(party) {
            party.members.size
          } else {
            0
          })
    }
  }

  after = lobby.policy.with_change(change)
  lobby.waiting.values()
    .sum(party => if lobby.policy.has_room_for(party) and not after.has_room_for(party) {
      party.size()
    } else {
      0
    })
}

// The queue that a change moves a mode into, if its teams are smaller than that mode's own.
pub fn cramped_host(current: Policy, change: Change) -> Mode? {
  after = current.with_change(change)
  moved = current.design.modes().filter(mode => after.queue_for(mode) != current.queue_for(mode))
  moved.first_where(mode => after.shrinks(mode)).map(mode => after.queue_for(mode))
}
