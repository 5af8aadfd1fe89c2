// What makes a match fair. A Match that isn't fair can't be built anywhere in the program.
import ./design { Design }
import ./party { Party }
import ./policy { Policy, limit_after }
import ./world { Mode, Region, Seconds }

pub table Team | label: Str {
  gold         | "Gold"
  teal         | "Teal"
}

// A team is given to a whole party, so there's no way to write down friends who are split up.
pub data Entry { party: Party, team: Team }

// `match` is a keyword, so a value of this type is called a `matchup`. A "game" is always a Design.
pub type Match {
  pub readonly mode: Mode,
  pub readonly server: Region,
  pub readonly entries: List<Entry>,
  pub readonly formed_at: Seconds,
  // The settings that were in force when it formed.
  pub readonly policy: Policy,
}
  claim has_full_teams(@entries, @mode, @policy.design)
  claim has_no_party_twice(@entries)
  claim is_what_they_asked_for(@entries, @mode, @policy)
  claim keeps_ping_limits(@entries, @server, @policy, @formed_at)
  claim keeps_skill_limits(@entries, @policy, @formed_at)

// The same five rules, for a lineup that isn't a match yet.
pub spec fn is_fair(
  entries: [Entry],
  mode: Mode,
  server: Region,
  policy: Policy,
  now: Seconds,
) -> Bool {
  has_full_teams(entries, mode, policy.design)
    and has_no_party_twice(entries)
    and is_what_they_asked_for(entries, mode, policy)
    and keeps_ping_limits(entries, server, policy, now)
    and keeps_skill_limits(entries, policy, now)
}

spec fn has_full_teams(entries: [Entry], mode: Mode, design: Design) -> Bool {
  design.has(mode) and every team: Team {
    entries.sum(entry => if entry.team == team { entry.party.members.size } else { 0 })
      == design.team_size(mode)
  }
}

// So no party has members on both teams.
spec fn has_no_party_twice(entries: [Entry]) -> Bool {
  every later in 0..entries.size {
    every earlier in 0..later { entries[earlier].party.id != entries[later].party.id }
  }
}

spec fn is_what_they_asked_for(entries: [Entry], mode: Mode, policy: Policy) -> Bool {
  every entry in entries {
    every member in entry.party.members {
      any wanted in member.modes { policy.queue_for(wanted) == mode }
    }
  }
}

// The server is open, and within each member's limit, as far as that has widened by now.
spec fn keeps_ping_limits(entries: [Entry], server: Region, policy: Policy, now: Seconds) -> Bool {
  policy.is_open(server) and every entry in entries {
    every member in entry.party.members {
      member.pings[Int(server)] <= limit_after(policy.ping, now - entry.party.joined_at)
    }
  }
}

// Everyone in the match, whether friend or foe, is within each member's limit.
spec fn keeps_skill_limits(entries: [Entry], policy: Policy, now: Seconds) -> Bool {
  every mine in entries {
    every me in mine.party.members {
      every theirs in entries {
        every them in theirs.party.members {
          (me.skill - them.skill).abs() <= limit_after(policy.skill, now - mine.party.joined_at)
        }
      }
    }
  }
}

// Every proposed match goes through here, and is refused only if it breaks one of the rules above.
pub fn form(
  take entries: List<Entry>,
  mode: Mode,
  server: Region,
  policy: Policy,
  now: Seconds,
) -> Match? {
  claim (result is not none) == is_fair(entries, mode, server, policy, now)
  claim if result is some(matchup) {
    matchup.entries == entries
      and matchup.mode == mode
      and matchup.server == server
      and matchup.policy == policy
      and matchup.formed_at == now
  }

  passes = policy.design.has(mode)
    and headcount(entries, :gold) == policy.design.team_size(mode)
    and headcount(entries, :teal) == policy.design.team_size(mode)
    and not repeats_a_party(entries)
    and policy.is_open(server)
    and entries.all(entry => accepts(entry.party, entries, mode, server, policy, now))

  // A step for each direction, without which the proof needs a long search.
  prove if passes { keeps_skill_limits(entries, policy, now) }
  prove if is_fair(entries, mode, server, policy, now) { passes }
  if not passes { return none }
  Match { mode, server, entries, formed_at: now, policy }
}

fn headcount(entries: [Entry], team: Team) -> Int {
  entries.sum(entry => if entry.team == team { entry.party.members.size } else { 0 })
}

fn repeats_a_party(entries: [Entry]) -> Bool {
  claim result != has_no_party_twice(entries)

  for later, entry in entries {
    if entries[..later].any(earlier => earlier.party.id == entry.party.id) { return true }
  }

  false
}

fn accepts(
  party: Party,
  entries: [Entry],
  mode: Mode,
  server: Region,
  policy: Policy,
  now: Seconds,
) -> Bool {
  claim result == every me in party.members {
    (any wanted in me.modes { policy.queue_for(wanted) == mode })
      and me.pings[Int(server)] <= limit_after(policy.ping, now - party.joined_at)
      and every theirs in entries {
        every them in theirs.party.members {
          (me.skill - them.skill).abs() <= limit_after(policy.skill, now - party.joined_at)
        }
      }
  }

  ping_limit = policy.ping.after(party.waited(now))
  skill_limit = policy.skill.after(party.waited(now))
  party.members.all(member => {
    policy.sends(member, mode)
      and member.ping_to(server) <= ping_limit
      and entries.all(entry => is_near(entry.party, member.skill, skill_limit))
  })
}

fn is_near(party: Party, skill: Int, limit: Int) -> Bool {
  party.members.all(member => skill - limit <= member.skill <= skill + limit)
}

pub fn Match.has(self, id: Int) -> Bool {
  // The claims about who may leave the queue rely on this.
  claim result == any entry in @entries { entry.party.id == id }

  @entries.any(entry => entry.party.id == id)
}

pub fn Match.team_size(self) -> Int { @policy.design.team_size(@mode) }

pub fn Match.parties(self, team: Team) -> List<Party> {
  @entries.filter(entry => entry.team == team).map(entry => entry.party)
}

pub fn Match.average_skill(self, team: Team) -> Int {
  @parties(team).sum(party => party.members.sum(member => member.skill)) / @team_size()
}

fn Match.skills(self) -> List<Int> {
  @entries.flat_map(entry => entry.party.members.map(member => Int(member.skill)))
}

// The distance from this skill to the player who's furthest from it.
pub fn Match.widest_gap_from(self, skill: Int) -> Int {
  @skills().map(other => (other - skill).abs()).max() else panic("a match has players")
}

// The distance from its weakest player to its strongest.
pub fn Match.skill_spread(self) -> Int {
  @widest_gap_from(@skills().min() else panic("a match has players"))
}
