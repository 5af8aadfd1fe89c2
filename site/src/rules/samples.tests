// Parties and lobbies for tests to use.
import ./design { Design, ModeDesign, sample_design }
import ./lobby { Lobby }
import ./party { Party, Player, Skill }
import ./policy { Change }
import ./world { Mode, Region, Seconds }

// The sample game's modes.
pub const duos = Mode.first
pub const arena = Mode.second
pub const payload = Mode.third
pub const siege = Mode.fourth

// The sample game with other modes, which are equally popular.
pub fn design_of(modes: [(Text, Int)]) -> Design {
  listed = modes.map(((name, team_size)) => ModeDesign { name, team_size, popularity: 10 })
  Design { ..sample_design(), listed }
}

// A generated change can name any of six modes, and the page offers only those that the game has.
pub fn offered(change: Change, design: Design = sample_design()) -> Change {
  count = design.listed.size
  match change {
    :merge(mode, into) => :merge(Mode.all[Int(mode) % count], Mode.all[Int(into) % count])
    :split(mode) => :split(Mode.all[Int(mode) % count])
    else => change
  }
}

// Each member is 20 ms from their own region's server, and `away` from all the others.
pub fn party_of(
  skills: [Skill],
  modes: [Mode] = [duos],
  home: Region = :us_east,
  away: Int = 100,
  patience: Seconds = 300,
) -> Party {
  var pings = [away; 6]
  pings[Int(home)] = 20
  members = skills.map(skill => Player { skill, pings, modes })
  Party { id: 0, home, members, joined_at: 0, patience }
}

// The parties get the ids 1, 2, 3 and so on.
pub fn lobby_of(parties: [Party], design: Design = sample_design()) -> Lobby {
  var lobby = Lobby(0, design)
  for party in parties { _ = lobby.join(party) }
  lobby
}
