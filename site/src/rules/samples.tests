// Parties and lobbies for tests to use.
import ./lobby { Lobby }
import ./party { Party, Player, Skill }
import ./world { Mode, Region, Seconds }

// Each member is 20 ms from their own region's server, and `away` from all the others.
pub fn party_of(
  skills: [Skill],
  modes: [Mode] = [:duos],
  home: Region = :us_east,
  away: Int = 100,
  patience: Seconds = 300,
) -> Party {
  var pings = [away; 6]
  pings[Int(home)] = 20
  members = skills.map(skill => Player { skill, pings, modes })
  Party { id: 0, home, members, joined_at: 0, patience }
}

// The parties get the ids 1, 2, 3 and so on.
pub fn lobby_of(parties: [Party]) -> Lobby {
  var lobby = Lobby(0)
  for party in parties { _ = lobby.join(party) }
  lobby
}
