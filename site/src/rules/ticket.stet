// What a waiting party will accept at this moment, worked out once so that searching is quick.
import ./lobby { Lobby }
import ./party { Headcount, Party, Skill }
import ./policy { Amount, Policy, all_asked_for, limit_after }
import ./world { Mode, Region, Seconds, most_modes, region_count }

// The skills of a match's weakest and strongest players.
pub data Bracket { low: Skill, high: Skill }

pub data Ticket {
  id: Int,
  size: Headcount,
  skills: Bracket,
  skill_limit: Amount,
  queues: [Bool; most_modes],
  servers: [Bool; region_count],
}

// The ticket tells the truth about the party, so a search that goes by it neither asks too much of
// them nor misses what they'd accept.
pub spec fn is_ticket_of(ticket: Ticket, party: Party, policy: Policy, now: Seconds) -> Bool {
  ticket.id == party.id
    and ticket.size == party.members.size
    and is_span_of(ticket.skills, party)
    and ticket.skill_limit == limit_after(policy.skill, now - party.joined_at)
    and (every mode: Mode { ticket.wants(mode) == can_play(party, mode, policy) })
    and (every server: Region {
      ticket.reaches(server) == can_use(party, server, policy, now)
    })
}

spec fn is_span_of(skills: Bracket, party: Party) -> Bool {
  (every member in party.members { skills.low <= member.skill <= skills.high })
    and (any member in party.members { member.skill == skills.low })
    and (any member in party.members { member.skill == skills.high })
}

spec fn can_play(party: Party, mode: Mode, policy: Policy) -> Bool {
  all_asked_for(party, mode, policy) and party.members.size <= policy.design.team_size(mode)
}

spec fn can_use(party: Party, server: Region, policy: Policy, now: Seconds) -> Bool {
  policy.is_open(server) and every member in party.members {
    member.pings[Int(server)] <= limit_after(policy.ping, now - party.joined_at)
  }
}

// The ticket's party is waiting in this lobby, and the ticket is up to date.
pub spec fn is_current(ticket: Ticket, lobby: Lobby) -> Bool {
  lobby.waiting.get(ticket.id) is some(party)
    and is_ticket_of(ticket, party, lobby.policy, lobby.now)
}

pub spec fn are_distinct(tickets: [Ticket]) -> Bool {
  every later in 0..tickets.size {
    every earlier in 0..later { tickets[earlier].id != tickets[later].id }
  }
}

pub fn Ticket.new(party: Party, policy: Policy, now: Seconds) -> Ticket {
  claim is_ticket_of(result, party, policy, now)

  var queues = [false; most_modes], servers = [false; region_count]
  for queue in policy.queues_of(party) {
    queues[Int(queue)] = party.size() <= policy.design.team_size(queue)
  }

  ping_limit = policy.ping.after(party.waited(now))
  for server in Region.all {
    servers[Int(server)] = policy.is_open(server) and party.worst_ping(server) <= ping_limit
  }

  Ticket {
    id: party.id,
    size: party.size(),
    skills: Bracket { low: party.lowest_skill(), high: party.highest_skill() },
    skill_limit: policy.skill.after(party.waited(now)),
    queues,
    servers,
  }
}

// Everyone's tickets, with the longest wait first.
pub fn tickets_in(lobby: Lobby) -> List<Ticket> {
  claim every ticket in result { is_current(ticket, lobby) }
  claim every id, _ in lobby.waiting {
    any ticket in result { ticket.id == id }
  }

  claim are_distinct(result)
  claim result.map(ticket => ticket.id) == lobby.waiting.keys()

  lobby.waiting.map((_, party) => Ticket(party, lobby.policy, lobby.now))
}

pub fn Ticket.wants(self, queue: Mode) -> Bool { @queues[Int(queue)] }

pub fn Ticket.reaches(self, server: Region) -> Bool { @servers[Int(server)] }

// Whether the party is inside the bracket, and each member accepts both of its ends.
pub fn Ticket.fits(self, bracket: Bracket) -> Bool {
  @skills.high - @skill_limit <= bracket.low <= @skills.low
    and @skills.high <= bracket.high <= @skills.low + @skill_limit
}

// The half of `fits` that's about the bracket's low end.
pub fn Ticket.fits_from(self, low: Skill) -> Bool {
  @skills.high - @skill_limit <= low <= @skills.low
}

// Whether the two parties are each within the other's skill limit, and their own.
pub fn Ticket.suits(self, other: Ticket) -> Bool {
  both = Bracket {
    low: min(@skills.low, other.skills.low),
    high: max(@skills.high, other.skills.high),
  }

  @fits(both) and other.fits(both)
}

pub fn headcount(tickets: [Ticket]) -> Int { tickets.sum(ticket => ticket.size) }
