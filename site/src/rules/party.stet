// Players, and the parties that they join in. Someone who joins alone is a party of one.
import ./world { Mode, Region, Seconds, largest_team, region_count }

pub const top_skill = 3000

pub type Skill = Int where 0 <= it <= top_skill, "Skill runs from 0 to 3000."

// How many players there are in a party or on a team.
pub type Headcount = Int where 1 <= it <= largest_team

pub data Player {
  skill: Skill,
  // The round trip to each region's server, in milliseconds.
  pings: [Int; region_count],
  // In the order that they chose them.
  modes: List<Mode>,
}

pub fn Player.ping_to(self, server: Region) -> Int { @pings[Int(server)] }

// How a wait ended, and how long it had lasted.
pub type Ending = matched(after: Seconds) | gave_up(after: Seconds)

// A player is known by their party's id and their place in it, so each is in just one party. A
// party that queues again keeps its id.
pub data Party {
  key id: Int,
  home: Region,
  members: List<Player>,
  joined_at: Seconds,
  // How long they'll wait before they give up.
  patience: Seconds,
  // Their previous wait, if they've queued again.
  last_time: Ending? = none,
} where 1 <= members.size <= largest_team

pub fn Party.size(self) -> Int { @members.size }

// Friends choose their first mode together.
pub fn Party.first_choice(self) -> Mode { @members[0].modes[0] }

pub fn Party.waited(self, now: Seconds) -> Seconds { now - @joined_at }

pub fn Party.lowest_skill(self) -> Int {
  claim every member in @members { result <= member.skill }
  claim any member in @members { result == member.skill }

  var lowest: Int = top_skill
  for member in @members { lowest = min(lowest, member.skill) }
  lowest
}

pub fn Party.highest_skill(self) -> Int {
  claim every member in @members { result >= member.skill }
  claim any member in @members { result == member.skill }

  var highest = 0
  for member in @members { highest = max(highest, member.skill) }
  highest
}

pub fn Party.average_skill(self) -> Int { @members.sum(member => member.skill) / @size() }

// Friends play on one server, so the slowest connection among them decides which they can use.
pub fn Party.worst_ping(self, server: Region) -> Int {
  claim every member in @members { result >= member.pings[Int(server)] }
  claim result == 0 or any member in @members { result == member.pings[Int(server)] }

  var worst = 0
  for member in @members { worst = max(worst, member.ping_to(server)) }
  worst
}
