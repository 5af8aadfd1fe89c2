// Parties and lobbies for tests to use.
import ./design { Design, ModeDesign, sample_game }
import ./fairness { Entry }
import ./lobby { Lobby }
import ./party { Party, Player, Skill }
import ./policy { Change }
import ./world { Mode, Region, Seconds }

// The sample game's modes.
pub const duos = Mode.first
pub const arena = Mode.second
pub const payload = Mode.third
pub const siege = Mode.fourth

// The sample game with other modes, which are equally popular.
pub fn game_of(modes: [(Text, Int)]) -> Design {
  listed = modes.map(((name, team_size)) => ModeDesign { name, team_size, popularity: 10 })
  Design { ..sample_game(), listed }
}

// A generated change can name any of six modes, and the page offers only those that the game has.
pub fn offered(change: Change, design: Design = sample_game()) -> Change {
  count = design.listed.size
  match change {
    :merge(mode, into) => :merge(Mode.all[Int(mode) % count], Mode.all[Int(into) % count])
    :split(mode) => :split(Mode.all[Int(mode) % count])
    else => change
  }
}

// Each member is 20 ms from their own region's server, and `away` from all the others.
pub fn party_of(
  skills: [Skill],
  modes: [Mode] = [duos],
  home: Region = :us_east,
  away: Int = 100,
  patience: Seconds = 300,
) -> Party {
  var pings = [away; 6]
  pings[Int(home)] = 20
  members = skills.map(skill => Player { skill, pings, modes })
  Party { id: 0, home, members, joined_at: 0, patience }
}

// The parties get the ids 1, 2, 3 and so on.
pub fn lobby_of(parties: [Party], design: Design = sample_game()) -> Lobby {
  var lobby = Lobby(0, design)
  for party in parties { _ = lobby.join(party) }
  lobby
}

// A party to generate. There are few choices of each thing, so that parties often go together.
pub data Sketch { size: u8, skill: u8, gap: u8, modes: u8, is_in_europe: Bool, delay: u8 }

pub fn Sketch.party(self) -> Party {
  size = [1, 1, 2, 2, 3][@size % 5]
  skills: List<Skill> =
    List.filled_by(size, seat => 1400 + Int(@skill % 5) * 75 + seat * Int(@gap % 3) * 75)
  modes: List<List<Mode>> = [[duos], [duos, arena], [arena], [arena, payload]]
  party_of(skills, modes: modes[@modes % 4], home: if @is_in_europe { :europe } else { :us_east })
}

// The parties join one after another, and no matches are made.
pub fn sketched_lobby(sketches: [Sketch], changes: [Change]) -> Lobby {
  var lobby = Lobby(0, sample_game())
  for change in changes { lobby.change(offered(change)) }
  for sketch in sketches {
    _ = lobby.join(sketch.party())
    lobby.pass_time(Int(sketch.delay % 4) * 15)
  }

  lobby
}

// Tries every way to put each waiting party on a team or leave it out, and returns the ids of the
// parties that are in some fair match.
pub fn matchable_by_brute_force(lobby: Lobby) -> Set<Int> {
  var lineups: List<List<Entry>> = [[]], found = Set<Int>()
  for _, party in lobby.waiting {
    lineups = lineups.flat_map(entries => [
      entries,
      entries + [Entry { party, team: :gold }],
      entries + [Entry { party, team: :teal }],
    ])
  }

  design = lobby.policy.design
  for entries in lineups {
    mode = design.modes()
        .first_where(mode => 2 * design.team_size(mode) == entries.sum(entry => entry.party.size()))
      else continue
    if Region.all.any(
      server => fairness.form(entries, mode, server, lobby.policy, lobby.now) is not none
    ) {
      for entry in entries { found.add(entry.party.id) }
    }
  }

  found
}
