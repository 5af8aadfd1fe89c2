// What a waiting party will accept at this moment, worked out once so that searching is quick.
import ./lobby { Lobby }
import ./party { Party }
import ./policy { Policy }
import ./world { Mode, Region, Seconds, mode_count, region_count }

// The skills of a match's weakest and strongest players.
pub data Bracket { low: Int, high: Int }

pub data Ticket {
  id: Int,
  size: Int,
  skills: Bracket,
  skill_limit: Int,
  queues: [Bool; mode_count],
  servers: [Bool; region_count],
}

pub fn Ticket.new(party: Party, policy: Policy, now: Seconds) -> Ticket {
  var queues = [false; mode_count], servers = [false; region_count]
  for queue in policy.queues_of(party) { queues[Int(queue)] = party.size() <= queue.team_size }
  ping_limit = policy.ping.after(party.waited(now))
  for server in Region.all {
    servers[Int(server)] = policy.is_open(server) and party.worst_ping(server) <= ping_limit
  }

  Ticket {
    id: party.id,
    size: party.size(),
    skills: Bracket { low: party.lowest_skill(), high: party.highest_skill() },
    skill_limit: policy.skill.after(party.waited(now)),
    queues,
    servers,
  }
}

// Everyone's tickets, with the longest wait first.
pub fn tickets_in(lobby: Lobby) -> List<Ticket> {
  var tickets = lobby.waiting.map((_, party) => Ticket(party, lobby.policy, lobby.now))
  tickets.sort_by(ticket => ticket.id)
  tickets
}

pub fn Ticket.wants(self, queue: Mode) -> Bool { @queues[Int(queue)] }

pub fn Ticket.reaches(self, server: Region) -> Bool { @servers[Int(server)] }

// Whether the party is inside the bracket, and each member accepts both of its ends.
pub fn Ticket.fits(self, bracket: Bracket) -> Bool {
  @skills.high - @skill_limit <= bracket.low <= @skills.low
    and @skills.high <= bracket.high <= @skills.low + @skill_limit
}

// Whether the two parties are each within the other's skill limit, and their own.
pub fn Ticket.suits(self, other: Ticket) -> Bool {
  both = Bracket {
    low: min(@skills.low, other.skills.low),
    high: max(@skills.high, other.skills.high),
  }

  @fits(both) and other.fits(both)
}

pub fn headcount(tickets: [Ticket]) -> Int { tickets.sum(ticket => ticket.size) }

// Every bracket that a match between this party and some of the others could have, narrowest first.
pub fn Ticket.brackets(self, others: [Ticket]) -> List<Bracket> {
  lows = [@skills.low] + others.map(other => other.skills.low).filter(low => low < @skills.low)
  highs =
    [@skills.high] + others.map(other => other.skills.high).filter(high => high > @skills.high)
  var brackets = lows.flat_map(low => highs.map(high => Bracket { low, high }))
  brackets.retain(bracket => @fits(bracket))
  brackets.sort_by(bracket => bracket.high - bracket.low)
  brackets
}
