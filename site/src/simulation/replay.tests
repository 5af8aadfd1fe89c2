// The sample game has to give the matches that it always has. These checksums were taken before a
// studio could enter its own game, so don't take them again to get a change through.
import crc

import ../rules/matcher { round_length }
import ../rules/world { hour }
import ./audience { Audience, launch_time }
import ./simulation { Simulation }

// A checksum of every match in the first two hours, with all that's known of its players.
fn matches_checksum(audience: Audience) -> u32 {
  var simulation = Simulation(audience), checksum: u32 = 0
  for _ in 0..2 * hour / round_length {
    simulation.advance()
    for number, game in simulation.actual.lobby.playing {
      if game.formed_at != simulation.now() { continue }
      mode = game.policy.design.name_of(game.mode)
      var line = "{number} {game.formed_at - launch_time} {mode} {game.server.label}"
      for entry in game.entries {
        party = entry.party
        line.add(" {entry.team.label} {party.id} {party.home.label} {party.patience}")
        for member in party.members { line.add(" {member.skill} {member.ping_to(game.server)}") }
      }

      checksum = crc.crc32(checksum, line)
    }
  }

  checksum
}

test matches_checksum {
  Audience {}                               => 1632395854
  Audience { seed: 0, daily_players: 3000 } => 1529725064
  Audience { seed: 4321, daily_players: 20_000, with_friends: 0 } => 1897102116
  Audience { seed: 999_999, daily_loss: 90, with_friends: 100 } => 3204558990
}
