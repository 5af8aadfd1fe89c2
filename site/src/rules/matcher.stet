// The search for matches. It proposes them to the lobby, and is proved to propose only fair ones.
import ./brackets { is_worth_searching, narrowest }
import ./fairness { Match, Team }
import ./lobby { Lobby, Pick, Plan, is_fair_now, lineup }
import ./party { Headcount, Party }
import ./policy { Widening }
import ./teams { can_seat, is_choice, is_split_of, seats }
import ./ticket { Ticket, are_distinct, is_current, tickets_in }
import ./world { Mode, Region, Seconds }

part proofs/matcher

// The matcher runs once in this many seconds.
pub const round_length = 5

pub data Round { matches: List<Match>, gave_up: List<Party> }

// Everyone who left the queue is reported, either in a match or as out of patience, and the rest
// are still in it.
pub spec fn is_report_of(round: Round, before: Lobby, after: Lobby) -> Bool {
  (every id, party in before.waiting {
    if is_in(round.matches, id) or round.gave_up.has(party) {
      not after.waiting.has(id)
    } else {
      after.waiting.get(id) == party
    }
  })
    and every party in round.gave_up {
      before.waiting.get(party.id) == party
        and not is_in(round.matches, party.id)
        and after.now - party.joined_at >= party.patience
    }
}

pub fn play_round(edit lobby: Lobby) -> Round {
  claim lobby.now == old lobby.now + 5 and lobby.policy == old lobby.policy

  claim lobby.next_id == old lobby.next_id
  claim every id, _ in lobby.waiting { (old lobby.waiting).has(id) }
  claim is_report_of(result, old lobby, lobby)
  claim are_being_played(result.matches, lobby) and are_apart(result.matches)

  // Nobody stays beyond the round in which their patience runs out.
  claim every _, party in lobby.waiting { lobby.now - party.joined_at < party.patience }

  lobby.pass_time(round_length)
  matches = form_matches(edit lobby)
  Round { matches, gave_up: lobby.drop_impatient() }
}

// How long the party will have waited at the last round that it stays for. Parties join just after
// a round, and get a last try in the one where their patience runs out.
pub fn wait_at_last_round(party: Party) -> Seconds {
  party.patience.ceil_div(round_length) * round_length
}

pub spec fn is_in(matches: [Match], id: Int) -> Bool {
  any matchup in matches { matchup.has(id) }
}

spec fn are_being_played(matches: [Match], lobby: Lobby) -> Bool {
  every matchup in matches {
    matchup.formed_at == lobby.now and any _, real in lobby.playing { real == matchup }
  }
}

// Nobody is reported twice, so the totals can't count them twice.
spec fn are_apart(matches: [Match]) -> Bool {
  every later in 0..matches.size {
    every entry in matches[later].entries { not is_in(matches[..later], entry.party.id) }
  }
}

// All that has happened to the queue is that the parties in these matches have left it.
spec fn has_only_matched(before: Lobby, after: Lobby, matches: [Match]) -> Bool {
  after.now == before.now
    and after.policy == before.policy
    and after.next_id == before.next_id
    and (every id, party in after.waiting { before.waiting.get(id) == party })
    and (every id, _ in before.waiting { after.waiting.has(id) != is_in(matches, id) })
}

// Serves the longest wait first, and goes on until no fair match is left among those waiting.
pub fn form_matches(edit lobby: Lobby) -> List<Match> {
  // So the lobby never refuses a plan. These four panic only if a time, a count or a sum overflows.
  // `stet prove` says that the list doesn't need them, but without them it can't prove the claim,
  // and it finds a wait so long that it overflows.
  claim never panics except [Party.waited, Widening.after, lobby.number_after, prelude.Slice.sum]
  claim terminates
  claim has_only_matched(old lobby, lobby, result)
  claim are_being_played(result, lobby) and are_apart(result)

  var matches = List<Match>(), tickets = tickets_in(lobby)
  while not tickets.is_empty() {
    invariant are_distinct(tickets) and every ticket in tickets { is_current(ticket, lobby) }
    invariant has_only_matched(old lobby, lobby, matches)
    invariant are_being_played(matches, lobby) and are_apart(matches)

    // If there's no match for this party now, there won't be one once others have been taken.
    first = tickets.remove(0)
    plan = plan_for(first, tickets, lobby) else continue
    number = lobby.start(plan) else panic("the matcher proposed an unfair match")
    matches.push(lobby.playing[number])
    tickets.retain(ticket => lobby.waiting.has(ticket.id))
  }

  matches
}

// These are up-to-date tickets of different parties.
pub spec fn are_candidates(first: Ticket, others: [Ticket], lobby: Lobby) -> Bool {
  is_current(first, lobby)
    and are_distinct(others)
    and every other in others { is_current(other, lobby) and other.id != first.id }
}

// Tries the largest teams first, since they're the hardest to fill, and the nearest server first.
// Modes of one size stay in the order that they're listed.
pub fn plan_for(first: Ticket, others: [Ticket], lobby: Lobby) -> Plan? {
  proved require are_candidates(first, others, lobby)
  claim if result is some(plan) {
    is_fair_now(plan, lobby) and any pick in plan.picks { pick.id == first.id }
  }

  claim if result is some(plan) { first.wants(plan.mode) }

  var servers = Region.all.filter(server => first.reaches(server))
  if servers.is_empty() { return none }
  servers.sort_by(server => lobby.waiting[first.id].worst_ping(server))
  design = lobby.policy.design
  modes = Mode.all.filter(mode => first.wants(mode)).sorted_by(mode => -design.team_size(mode))
  for mode in modes {
    team_size = design.team_size(mode)
    if not is_worth_searching(
      first,
      others,
      team_size,
      other => other.wants(mode) and first.suits(other),
    ) {
      continue
    }

    for server in servers {
      pool =
        others.filter(other => other.wants(mode) and other.reaches(server) and first.suits(other))
      prove are_candidates(first, pool, lobby)
      chosen = closest_in_skill(first, pool, team_size) else continue
      proof a_choice_is_current(chosen, first, pool, lobby)
      parties = holders_of(chosen, lobby)
      picks = teams.balance(parties) else panic("the teams were just filled")
      shared = servers.filter(choice => chosen.all(other => other.reaches(choice)))
      plan = Plan { mode, server: kindest(shared, parties), picks }
      proof is_fair_by_its_tickets(plan, chosen, parties, lobby)
      return plan
    }
  }

  none
}

fn holders_of(tickets: [Ticket], lobby: Lobby) -> List<Party> {
  proved require every ticket in tickets { is_current(ticket, lobby) }
  claim result == tickets.map(ticket => lobby.waiting[ticket.id])
  claim result.map(party => party.members.size) == tickets.map(ticket => ticket.size)

  var parties = List<Party>()
  for ticket in tickets { parties.push(lobby.waiting[ticket.id]) }
  parties
}

// Every member of each party accepts the skill of everyone in them all.
spec fn all_suit(tickets: [Ticket]) -> Bool {
  every mine in tickets {
    every theirs in tickets {
      mine.skills.high - mine.skill_limit <= theirs.skills.low
        and theirs.skills.high <= mine.skills.low + mine.skill_limit
    }
  }
}

fn closest_in_skill(first: Ticket, pool: [Ticket], team_size: Headcount) -> List<Ticket>? {
  claim if result is some(chosen) {
    is_choice(chosen, first, pool) and can_seat(chosen, team_size, team_size) and all_suit(chosen)
  }

  if not is_worth_searching(first, pool, team_size, _ => true) { return none }
  bracket = try narrowest(first, pool, team_size)
  teams.fill(first, pool.filter(other => other.fits(bracket)), team_size)
}

// The server with the lowest ping for the match as a whole.
fn kindest(servers: [Region], parties: [Party]) -> Region {
  require not servers.is_empty()
  claim servers.has(result)

  players = parties.flat_map(party => party.members)
  best = servers.min_by(server => players.sum(player => player.ping_to(server)))
  best else panic("they share a server")
}
