// The rules again, by brute force and a player at a time. This shares no code with the matcher or
// with the lobby's check, and has to stay that way, or one slip would change both.
import ./lobby { Lobby }
import ./party { Party, Player }
import ./policy { Widening }
import ./world { Mode, Region }

fn limit(widening: Widening, party: Party, lobby: Lobby) -> Int {
  widened = widening.start + widening.per_minute * (lobby.now - party.joined_at) / 60
  min(widened, widening.most)
}

pub fn players(parties: [Party]) -> List<Player> { parties.flat_map(party => party.members) }

pub fn modes(lobby: Lobby) -> List<Mode> { Mode.all[..lobby.policy.design.listed.size] }

pub fn team_size(mode: Mode, lobby: Lobby) -> Int {
  lobby.policy.design.listed[Int(mode)].team_size
}

pub fn is_playing(lobby: Lobby, id: Int) -> Bool {
  lobby.playing.any((_, matchup) => matchup.has(id))
}

pub fn can_play(party: Party, mode: Mode, lobby: Lobby) -> Bool {
  party.members.size <= team_size(mode, lobby)
    and party.members.all(
      member => member.modes.any(asked => lobby.policy.queue_for(asked) == mode)
    )
}

pub fn can_reach(party: Party, server: Region, lobby: Lobby) -> Bool {
  lobby.policy.is_open(server)
    and slowest_ping(party, server) <= limit(lobby.policy.ping, party, lobby)
}

pub fn slowest_ping(party: Party, server: Region) -> Int {
  party.members.map(member => member.pings[Int(server)]).max() else panic("a party has members")
}

fn accepts(party: Party, other: Party, lobby: Lobby) -> Bool {
  most = limit(lobby.policy.skill, party, lobby)
  party.members.all(me => other.members.all(them => (me.skill - them.skill).abs() <= most))
}

// Every group of these parties in which each player accepts everyone's skill, as a list of ids.
pub fn groups_close_in_skill(parties: [Party], lobby: Lobby) -> List<List<Int>> {
  var groups: List<List<Int>> = [[]]
  for party in parties {
    if not accepts(party, party, lobby) { continue }
    suited = parties
      .filter(other => accepts(party, other, lobby) and accepts(other, party, lobby))
      .map(other => other.id)
    joined = groups.filter(ids => ids.all(id => suited.has(id))).map(ids => ids + [party.id])
    groups.append(joined)
  }

  groups
}

pub fn headcount(ids: [Int], lobby: Lobby) -> Int { ids.sum(id => lobby.waiting[id].members.size) }

// The least that the totals of two full teams can differ by, if these parties can make them.
fn least_skill_gap(parties: [Party], seats: Int) -> Int? {
  var teams: List<(Int, Int)> = [(0, 0)]
  for party in parties {
    skill = party.members.sum(member => member.skill)
    teams.append(teams.map(((size, total)) => (size + party.members.size, total + skill)))
  }

  everyone = players(parties).sum(player => player.skill)
  teams.filter(((size, _)) => size == seats).map(((_, total)) => (everyone - 2 * total).abs()).min()
}

// Some parties that could play a fair match, on any of these servers.
pub data Lineup { ids: List<Int>, mode: Mode, servers: List<Region>, spread: Int, least_gap: Int }

pub fn fair_lineups(lobby: Lobby) -> List<Lineup> {
  var lineups = List<Lineup>()
  for mode in modes(lobby) {
    queue = lobby.waiting.values().filter(party => can_play(party, mode, lobby))
    for ids in groups_close_in_skill(queue, lobby) {
      if headcount(ids, lobby) != 2 * team_size(mode, lobby) { continue }
      parties = ids.map(id => lobby.waiting[id])
      servers = Region.all.filter(server => parties.all(party => can_reach(party, server, lobby)))
      if servers.is_empty() { continue }
      least_gap = least_skill_gap(parties, team_size(mode, lobby)) else continue
      skills = players(parties).map(player => Int(player.skill)).sorted()
      spread = skills[skills.size - 1] - skills[0]
      lineups.push(Lineup { ids: ids.sorted(), mode, servers, spread, least_gap })
    }
  }

  lineups
}
