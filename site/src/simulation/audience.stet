// The simulated people: how many come, when, from where and with whom.
import random { Rng }

import ../rules/design { Design, Popularity }
import ../rules/party { Headcount, Party, Player, Skill, top_skill }
import ../rules/world { Mode, Region, Seconds, day, hour, region_count }

pub const launch_time = 18 * hour

pub type DailyPlayers = Int where 0 <= it <= 100_000
pub type Percent = Int where 0 <= it <= 100
pub type Seed = Int where 0 <= it <= 999_999

pub data Audience {
  // How many times a day someone joins the queue, at launch.
  daily_players: DailyPlayers = 60_000,
  // The share of the audience that's lost each day.
  daily_loss: Percent = 20,
  // The share of parties that have more than one member.
  with_friends: Percent = 30,
  seed: Seed = 1,
}

// How busy each hour of a region's own day is, from its midnight.
const busyness: [F64; 24] = [
  55.0, 34.0, 20.0, 12.0, 8.0, 7.0, 8.0, 12.0, 16.0, 20.0, 25.0, 30.0,
  36.0, 40.0, 45.0, 52.0, 62.0, 72.0, 84.0, 94.0, 100.0, 100.0, 92.0, 76.0,
]

const average_busyness = busyness.sum() / 24.0

// Among friends, how common parties of two, three, four and five are.
const party_sizes: [Int; 4] = [60, 24, 10, 6]

// The part of `party_sizes` that fits on one of a game's teams. With only 1v1 it's empty.
fn sizes_that_fit(largest_team: Int) -> List<Int> {
  party_sizes[..min(largest_team - 1, party_sizes.size)]
}

// The average size of a party that would come with friends.
fn average_friends(design: Design) -> F64 {
  weights = sizes_that_fit(design.largest_team())
  if weights.is_empty() { return 1.0 }
  F64(List.filled_by(weights.size, at => (2 + at) * weights[at]).sum()) / F64(weights.sum())
}

// The round trip between two regions, in milliseconds and in the order of Region.all.
const distances: [[Int; region_count]; region_count] = [
  [0, 60, 165, 135, 105, 140],
  [60, 0, 110, 75, 165, 200],
  [165, 110, 0, 180, 260, 300],
  [135, 75, 180, 0, 220, 270],
  [105, 165, 260, 220, 0, 100],
  [140, 200, 300, 270, 100, 0],
]

// `local_ping` is a player's round trip to their own region's server.
pub fn pings_from(home: Region, local_ping: Int) -> [Int; region_count] {
  var pings = copy distances[Int(home)]
  for edit ping in pings { ping += local_ping }
  pings
}

// The share of the launch audience that's still playing.
pub fn Audience.remaining(self, now: Seconds) -> F64 {
  (1.0 - F64(@daily_loss) / 100.0).pow(F64(now - launch_time) / F64(day))
}

fn activity(design: Design, region: Region, now: Seconds) -> F64 {
  time = region.time_of_day(now)
  (this_hour, next_hour) = (busyness[time / hour], busyness[(time / hour + 1) % 24])
  blended = this_hour + (next_hour - this_hour) * F64(time % hour) / F64(hour)
  share = F64(design.shares[Int(region)]) / F64(design.shares.sum())
  share * blended / average_busyness
}

// The parties that come in a short stretch of time. They never depend on the matchmaking settings,
// so two sets of settings can be tried on just the same people.
pub fn Audience.arrivals(
  self,
  design: Design,
  now: Seconds,
  length: Seconds,
  edit rng: Rng,
) -> List<Party> {
  activities = Region.all.map(region => activity(design, region, now))
  players = F64(@daily_players) * @remaining(now) * activities.sum() * F64(length) / F64(day)
  average_size = 1.0 + (average_friends(design) - 1.0) * F64(@with_friends) / 100.0

  var parties = List<Party>(), expected = players / average_size
  loop {
    // The gaps between independent arrivals are exponential.
    expected += (1.0 - rng.float()).ln()
    if expected <= 0.0 { return parties }
    parties.push(@new_party(design, Region.all[choose(activities, edit rng)], edit rng))
  }
}

// The lobby fills in the party's id and the time that it joins.
fn Audience.new_party(self, design: Design, home: Region, edit rng: Rng) -> Party {
  sizes = sizes_that_fit(design.largest_team()).map(weight => F64(weight))
  has_friends = rng.below(100) < @with_friends and not sizes.is_empty()
  size = if has_friends { 2 + choose(sizes, edit rng) } else { 1 }
  shared_mode = mode_for(size, design, edit rng)
  level = 1500.0 + 330.0 * rng.normal()
  members = List.filled_by(size, _ => new_player(design, home, level, shared_mode, edit rng))
  patience = rng.between(design.least_patience, design.most_patience)
  Party { id: 0, home, members, joined_at: 0, patience }
}

fn new_player(
  design: Design,
  home: Region,
  level: F64,
  shared_mode: Mode,
  edit rng: Rng,
) -> Player {
  skill = Skill((level + 70.0 * rng.normal()).to_int_clamped(0, top_skill))
  second_mode = mode_for(1, design, edit rng)
  likes_two = second_mode != shared_mode and rng.chance(0.7)
  modes: List<Mode> = if likes_two { [shared_mode, second_mode] } else { [shared_mode] }

  // Most connections are good, and a few are much worse.
  local_ping = (26.0 * (0.5 * rng.normal()).exp()).to_int_clamped(5, 200)
  Player { skill, pings: pings_from(home, local_ping), modes }
}

fn mode_for(party_size: Int, design: Design, edit rng: Rng) -> Mode {
  weights = design.listed.map(mode => F64(appeal(mode.team_size, mode.popularity, party_size)))
  Mode.all[choose(weights, edit rng)]
}

// A party picks by popularity, among the modes whose teams it fits.
fn appeal(team_size: Headcount, popularity: Popularity, party_size: Int) -> Int {
  if party_size <= team_size { popularity } else { 0 }
}

// The share of all players who choose each mode first, on average and to the nearest percent. It's
// worked out in whole numbers, so that an exact half is always rounded up.
pub fn percents_choosing(modes: [(Headcount, Popularity)], with_friends: Percent) -> List<Int> {
  largest_team = modes.map(((team_size, _)) => team_size).max() else panic("a game has a mode")
  friends = sizes_that_fit(largest_team)

  // How common each size of party is, from one up.
  var parties = friends.map(weight => with_friends * weight)
  parties.insert(0, if friends.is_empty() { 1 } else { (100 - with_friends) * friends.sum() })

  // Each mode's players, as fractions over one denominator. The sums can pass 2^63.
  var players = List.filled(modes.size, i128(0)), denominator: i128 = 1
  for at, count in parties {
    size = at + 1
    appeals = modes.map(((team_size, popularity)) => appeal(team_size, popularity, size))
    for mode, weight in appeals {
      players[mode] = players[mode] * appeals.sum() + denominator * size * count * weight
    }

    denominator *= appeals.sum()
  }

  everyone = players.sum()
  players.map(choosing => Int((200 * choosing + everyone) / (2 * everyone)))
}

fn choose(weights: [F64], edit rng: Rng) -> Int {
  rng.weighted(weights) else panic("some weight is always positive")
}
