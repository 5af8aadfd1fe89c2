// Parties for tests to use.
import ./party { Party, Player, Skill }
import ./world { Mode, Region, Seconds }

// Each member is 20 ms from their own region's server, and `away` from all the others.
pub fn party_of(
  skills: [Skill],
  modes: [Mode] = [:duos],
  home: Region = :us_east,
  away: Int = 100,
  patience: Seconds = 300,
) -> Party {
  var pings = [away; 6]
  pings[Int(home)] = 20
  members = skills.map(skill => Player { skill, pings, modes })
  Party { id: 0, home, members, joined_at: 0, patience }
}
