// The search for matches. It only proposes them, and the lobby's proved check decides.
import ./fairness { Match }
import ./lobby { Lobby, Plan }
import ./party { Party }
import ./teams
import ./ticket { Ticket, headcount, tickets_in }
import ./world { Mode, Region, Seconds }

// The matcher runs once in this many seconds.
pub const round_length = 5

pub data Round { matches: List<Match>, gave_up: List<Party> }

pub fn play_round(edit lobby: Lobby) -> Round {
  lobby.pass_time(round_length)
  matches = form_matches(edit lobby)
  Round { matches, gave_up: lobby.drop_impatient() }
}

// How long the party will have waited at the last round that it stays for. Parties join just after
// a round, and get a last try in the one where their patience runs out.
pub fn wait_at_last_round(party: Party) -> Seconds {
  party.patience.ceil_div(round_length) * round_length
}

// Serves the longest wait first, and goes on until no fair match is left among those waiting.
pub fn form_matches(edit lobby: Lobby) -> List<Match> {
  var matches = List<Match>(), tickets = tickets_in(lobby)
  while not tickets.is_empty() {
    // If there's no match for this party now, there won't be one once others have been taken.
    first = tickets.remove(0)
    plan = plan_for(first, tickets, lobby) else continue
    number = lobby.start(plan) else panic("the matcher proposed an unfair match")
    matches.push(lobby.playing[number])
    tickets.retain(ticket => lobby.waiting.has(ticket.id))
  }

  matches
}

// Tries the largest mode first, since that's the hardest to fill, and the nearest server first.
pub fn plan_for(first: Ticket, others: [Ticket], lobby: Lobby) -> Plan? {
  near = others.filter(other => first.suits(other))
  var servers = Region.all.filter(server => first.reaches(server))
  servers.sort_by(server => lobby.waiting[first.id].worst_ping(server))
  for mode in reverse Mode.all {
    if not first.wants(mode) { continue }
    for server in servers {
      pool = near.filter(other => other.wants(mode) and other.reaches(server))
      chosen = closest_in_skill(first, pool, mode.team_size) else continue
      parties = chosen.map(ticket => lobby.waiting[ticket.id])
      picks = teams.balance(parties) else panic("the teams were just filled")
      shared = servers.filter(choice => chosen.all(other => other.reaches(choice)))
      return Plan { mode, server: kindest(shared, parties), picks }
    }
  }

  none
}

fn closest_in_skill(first: Ticket, pool: [Ticket], team_size: Int) -> List<Ticket>? {
  seats_left = 2 * team_size - first.size
  if headcount(pool) < seats_left { return none }
  for bracket in first.brackets(pool) {
    inside = pool.filter(other => other.fits(bracket))
    if headcount(inside) < seats_left { continue }
    if teams.fill(first, inside, team_size) is some(chosen) { return chosen }
  }

  none
}

// The server with the lowest ping for the match as a whole.
fn kindest(servers: [Region], parties: [Party]) -> Region {
  players = parties.flat_map(party => party.members)
  best = servers.min_by(server => players.sum(player => player.ping_to(server)))
  best else panic("they share a server")
}
