// Small queues in the sample game, with a brute force of their own. They catch two things that
// crowds.tests and model.tests don't.
//
// A crowd grows from one seed, and its limits come in a few round steps. A Sketch and the Change
// beside it are a test's own parameters, so a limit can be any Amount, and a queue that fails is
// shrunk to a small one.
//
// The model restates the rules, and could share a misreading with the search. This brute force asks
// `fairness.form`, the proved check that decides whether a match may start. So it finds a match
// that the lobby would take and the search misses. It tries 3^n lineups, so it suits six parties.
import ./design { sample_design }
import ./fairness { Entry }
import ./lobby { Lobby }
import ./party { Party, Skill }
import ./policy { Change }
import ./samples { arena, duos, offered, party_of, payload }
import ./world { Mode, Region }

// A party to generate. There are few choices of each thing, so that parties often go together.
pub data Sketch { size: u8, skill: u8, gap: u8, modes: u8, is_in_europe: Bool, delay: u8 }

pub fn Sketch.party(self) -> Party {
  size = [1, 1, 2, 2, 3][@size % 5]
  skills: List<Skill> =
    List.filled_by(size, seat => 1400 + Int(@skill % 5) * 75 + seat * Int(@gap % 3) * 75)
  modes: List<List<Mode>> = [[duos], [duos, arena], [arena], [arena, payload]]
  party_of(skills, modes: modes[@modes % 4], home: if @is_in_europe { :europe } else { :us_east })
}

// The parties join one after another, and no matches are made.
pub fn sketched_lobby(sketches: [Sketch], changes: [Change]) -> Lobby {
  var lobby = Lobby(0, sample_design())
  for change in changes { lobby.change(offered(change)) }
  for sketch in sketches {
    _ = lobby.join(sketch.party())
    lobby.pass_time(Int(sketch.delay % 4) * 15)
  }

  lobby
}

// Tries every way to put each waiting party on a team or leave it out, and returns the ids of the
// parties that are in some fair match.
pub fn matchable_by_brute_force(lobby: Lobby) -> Set<Int> {
  var lineups: List<List<Entry>> = [[]], found = Set<Int>()
  for _, party in lobby.waiting {
    lineups = lineups.flat_map(entries => [
      entries,
      entries + [Entry { party, team: :gold }],
      entries + [Entry { party, team: :teal }],
    ])
  }

  design = lobby.policy.design
  for entries in lineups {
    mode = design.modes()
        .first_where(mode => 2 * design.team_size(mode) == entries.sum(entry => entry.party.size()))
      else continue
    if Region.all.any(
      server => fairness.form(entries, mode, server, lobby.policy, lobby.now) is not none
    ) {
      for entry in entries { found.add(entry.party.id) }
    }
  }

  found
}
