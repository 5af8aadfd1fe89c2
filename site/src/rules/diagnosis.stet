// Why a party is still waiting. It asks the matcher's own questions, one at a time.
import ./brackets
import ./design { Design }
import ./lobby { Lobby }
import ./matcher { plan_for, play_round }
import ./party { Party }
import ./ticket { Ticket, are_distinct, headcount, is_current, tickets_in }
import ./world { Mode, Region }

// How close a party is to a match in one mode on one server. Each count includes the party itself,
// and is out of the players in the count before it.
pub data Prospect {
  mode: Mode,
  team_size: Int,
  server: Region,
  in_queue: Int,
  on_server: Int,
  in_range: Int,
  // The other parties that make up `in_range`.
  companions: List<Int>,
}

pub fn Prospect.needed(self) -> Int { 2 * @team_size }

// These are in the order that a prospect has to get past them.
pub type Shortage = of_players | of_connections | of_skill | of_small_parties

pub fn Prospect.shortage(self) -> Shortage {
  if @in_queue < @needed() { return :of_players }
  if @on_server < @needed() { return :of_connections }
  if @in_range < @needed() { return :of_skill }
  :of_small_parties
}

pub type Diagnosis =
  // They could be in a fair match now, and the next round matches them.
  | ready
  // They could be in a fair match now, but the next round gives some of its players to others.
  | passed_over
  | too_large
  | no_open_server
  | too_far(nearest: Region)
  | friends_apart
  | short(best: Prospect)

// A lobby at one moment, with the work that's the same for every party done once.
pub type Survey { lobby: Lobby, tickets: List<Ticket>, matched_next: Set<Int> }
  claim are_distinct(@tickets) and every ticket in @tickets { is_current(ticket, @lobby) }

// Plays the real next round on a copy of the lobby. Newcomers join after a round, so they can't
// change how it goes.
pub fn Survey.new(lobby: Lobby) -> Survey {
  var ahead = copy lobby
  entries = play_round(edit ahead).matches.flat_map(matchup => matchup.entries)
  matched_next = Set.of(entries.map(entry => entry.party.id))
  Survey { lobby, tickets: tickets_in(lobby), matched_next }
}

pub fn Survey.diagnose(self, party: Party) -> Diagnosis {
  require @lobby.waiting.get(party.id) == party
  claim (result == :too_large) == not @lobby.policy.has_room_for(party)

  own = Ticket(party, @lobby.policy, @lobby.now)
  others = @tickets.filter(other => other.id != party.id)
  if plan_for(own, others, @lobby) is not none {
    return if @matched_next.has(party.id) { :ready } else { :passed_over }
  }

  modes = Mode.all.filter(mode => own.wants(mode))
  if modes.is_empty() { return :too_large }
  open = Region.all.filter(server => @lobby.policy.is_open(server))
  nearest = open.min_by(server => party.worst_ping(server)) else return :no_open_server
  if not own.reaches(nearest) { return :too_far(nearest) }
  if not own.fits(own.skills) { return :friends_apart }

  // Of prospects that tie the first is shown, so these are in the order that breaks a tie.
  design = @lobby.policy.design
  smallest_first = modes.sorted_by(mode => design.team_size(mode))
  servers =
    Region.all.filter(server => own.reaches(server)).sorted_by(server => party.worst_ping(server))
  :short(best_prospect(own, others, smallest_first, servers, design))
}

fn best_prospect(
  own: Ticket,
  others: [Ticket],
  modes: [Mode],
  servers: [Region],
  design: Design,
) -> Prospect {
  proved require every mode in modes { design.has(mode) }
  proved require every mode: Mode { modes.has(mode) == own.wants(mode) }
  proved require every server: Region { servers.has(server) == own.reaches(server) }
  claim own.wants(result.mode) and own.reaches(result.server)
  claim result == prospect(own, others, result.mode, result.server, design)

  // No mode that they can play, on any server that they can reach, lacks fewer players.
  claim every mode in modes {
    every server in servers {
      2 * design.team_size(result.mode) - result.in_range
        <= 2 * design.team_size(mode) - prospect(own, others, mode, server, design).in_range
    }
  }

  prospects =
    modes.flat_map(mode => servers.map(server => prospect(own, others, mode, server, design)))
  prove every mode in modes {
    every server in servers { prospects.has(prospect(own, others, mode, server, design)) }
  }

  best = prospects.min_by(remoteness) else panic("they have a mode and a server")
  prove every other in prospects {
    best.needed() - best.in_range <= other.needed() - other.in_range
  }

  best
}

// The best prospect lacks the fewest players, and then gets past the most shortages.
fn remoteness(prospect: Prospect) -> (Int, Int, Int) {
  needed = prospect.needed()
  (needed - prospect.in_range, -Int(prospect.shortage()), needed - prospect.on_server)
}

fn prospect(own: Ticket, others: [Ticket], mode: Mode, server: Region, design: Design) -> Prospect {
  require design.has(mode)
  claim result.mode == mode and result.server == server
  claim result.team_size == design.team_size(mode)

  in_queue = others.filter(other => other.wants(mode))
  on_server = in_queue.filter(other => other.reaches(server))
  in_range = largest_group(own, on_server)
  Prospect {
    mode,
    team_size: design.team_size(mode),
    server,
    in_queue: own.size + headcount(in_queue),
    on_server: own.size + headcount(on_server),
    in_range: own.size + headcount(in_range),
    companions: in_range.map(other => other.id),
  }
}

// The most players who all accept each other's skill, and this party's.
fn largest_group(own: Ticket, others: [Ticket]) -> List<Ticket> {
  fullest = brackets.fullest(own, others)
  others.filter(other => other.fits(fullest))
}
