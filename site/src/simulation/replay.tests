// The sample game, and any link that's been sent, have to give the matches that they always have.
// So don't take these checksums again to get a change through.
import crc

import ../rules/design { Design, sample_design }
import ../rules/matcher { round_length }
import ../rules/samples { design_of }
import ../rules/world { hour }
import ./audience { Audience, Percent, launch_time }
import ./simulation { Simulation }

// A checksum of every match in the first two hours, with all that's known of its players.
fn matches_checksum(audience: Audience, design: Design = sample_design()) -> u32 {
  var simulation = Simulation(audience, design: design), checksum: u32 = 0
  for _ in 0..2 * hour / round_length {
    simulation.advance()
    for number, matchup in simulation.real_run.lobby.playing {
      if matchup.formed_at != simulation.now() { continue }
      mode = matchup.policy.design.name_of(matchup.mode)
      var line = "{number} {matchup.formed_at - launch_time} {mode} {matchup.server.label}"
      for entry in matchup.entries {
        party = entry.party
        line.add(" {entry.team.label} {party.id} {party.home.label} {party.patience}")
        for member in party.members { line.add(" {member.skill} {member.ping_to(matchup.server)}") }
      }

      checksum = crc.crc32(checksum, line)
    }
  }

  checksum
}

test matches_checksum {
  Audience {}                               => 1632395854
  Audience { seed: 0, daily_players: 3000 } => 1529725064
  Audience { seed: 4321, daily_players: 20_000, with_friends: 0 } => 1897102116
  Audience { seed: 999_999, daily_loss: 90, with_friends: 100 } => 3204558990
}

fn own_design_checksum(team_sizes: [Int], with_friends: Percent) -> u32 {
  design = design_of(List.filled_by(team_sizes.size, at => ("Mode {at}", team_sizes[at])))
  matches_checksum(Audience { daily_players: 20_000, with_friends }, design: design)
}

test own_design_checksum {
  [1, 1], 100            => 1308712230
  [2, 1], 50             => 1615211055
  [1, 3], 99             => 2316451268
  [4, 2, 4], 7           => 3645055832
  [6, 5, 4, 3, 2, 1], 30 => 3361730669
}
