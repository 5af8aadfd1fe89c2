// What has happened to the players so far, added up by the hour, the region and the mode.
import ../rules/fairness { Match }
import ../rules/party { Party }
import ../rules/world { Mode, Region, Seconds, hour, minute, most_modes, region_count }

// These count players and not parties. The totals are over the players who were matched.
pub data Tally {
  joined: Int = 0,
  matched: Int = 0,
  gave_up: Int = 0,
  total_wait: Seconds = 0,
  total_ping: Int = 0,
  total_spread: Int = 0,
}

pub fn Tally.add(edit self, other: Tally) {
  @joined += other.joined
  @matched += other.matched
  @gave_up += other.gave_up
  @total_wait += other.total_wait
  @total_ping += other.total_ping
  @total_spread += other.total_spread
}

fn sum_of(tallies: [Tally]) -> Tally {
  var sum = Tally {}
  for tally in tallies { sum.add(tally) }
  sum
}

// Out of those whose wait has ended, one way or the other.
pub fn Tally.percent_gave_up(self) -> Int? { rounded_ratio(100 * @gave_up, @matched + @gave_up) }

pub fn Tally.average_wait(self) -> Seconds? { rounded_ratio(@total_wait, @matched) }

pub fn Tally.average_ping(self) -> Int? { rounded_ratio(@total_ping, @matched) }

pub fn Tally.average_spread(self) -> Int? { rounded_ratio(@total_spread, @matched) }

fn rounded_ratio(total: Int, count: Int) -> Int? {
  if count == 0 { none } else { (2 * total + count) / (2 * count) }
}

// Whom to add up. A party belongs to the mode that it chose first, whatever it played.
pub type Group = everyone | from(Region) | choosing(Mode)

data Hour {
  by_region: [Tally; region_count] = [Tally {}; region_count],
  by_mode: [Tally; most_modes] = [Tally {}; most_modes],
}

pub type Ledger {
  // Each hour since the midnight that began launch day.
  hours: List<Hour> = [],
  // The latest minutes that had any news, each with its number.
  minutes: List<(Int, Tally)> = [],
}

pub fn Ledger.new() -> Ledger { Ledger {} }

pub fn Ledger.note_arrival(edit self, party: Party, now: Seconds) {
  @note(Tally { joined: party.size() }, party, now)
}

pub fn Ledger.note_giving_up(edit self, party: Party, now: Seconds) {
  @note(Tally { gave_up: party.size() }, party, now)
}

pub fn Ledger.note_match(edit self, matchup: Match) {
  spread = matchup.skill_spread()
  for entry in matchup.entries {
    party = entry.party
    tally = Tally {
      matched: party.size(),
      total_wait: party.size() * party.waited(matchup.formed_at),
      total_ping: party.members.sum(member => member.ping_to(matchup.server)),
      total_spread: party.size() * spread,
    }

    @note(tally, party, matchup.formed_at)
  }
}

fn Ledger.note(edit self, tally: Tally, party: Party, now: Seconds) {
  while @hours.size <= now / hour { @hours.push(Hour {}) }
  @hours[now / hour].by_region[Int(party.home)].add(tally)
  @hours[now / hour].by_mode[Int(party.first_choice())].add(tally)

  if @minutes.last()?.0 != now / minute { @minutes.push((now / minute, Tally {})) }
  if @minutes.size > 60 { _ = @minutes.remove(0) }
  @minutes[@minutes.size - 1].1.add(tally)
}

// This minute and the 59 before it.
pub fn Ledger.past_hour(self, now: Seconds) -> Tally {
  sum_of(@minutes.filter(((number, _)) => number > now / minute - 60).map(((_, tally)) => tally))
}

// The hours from `first` up to but not including `end`.
pub fn Ledger.between(self, first: Int, end: Int, group: Group = :everyone) -> Tally {
  var sum = Tally {}
  for totals in @hours[first.clamp(0, @hours.size)..end.clamp(0, @hours.size)] {
    sum.add(match group {
      :everyone => sum_of(totals.by_region)
      :from(region) => totals.by_region[Int(region)]
      :choosing(mode) => totals.by_mode[Int(mode)]
    })
  }

  sum
}
