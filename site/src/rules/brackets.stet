// Searches over the brackets of skill that a party's match could have. A long queue has a hundred
// thousand of them, so each search takes a low end at a time, and raises the high end in one pass.
import ./party { Headcount, Skill }
import ./ticket { Bracket, Ticket }
import ./world { largest_team }

// The low ends that are worth trying. Of two brackets that tie, the one that's earlier here wins.
fn lows(own: Ticket, others: [Ticket]) -> List<Skill> {
  [own.skills.low] + others.map(other => other.skills.low).filter(low => low < own.skills.low)
}

fn width(bracket: Bracket) -> Int { bracket.high - bracket.low }

// The highest skill that all of the party's members accept.
fn reach(ticket: Ticket) -> Int { ticket.skills.low + ticket.skill_limit }

// The narrowest bracket in which `first` and some of the pool can fill both teams.
pub fn narrowest(first: Ticket, pool: [Ticket], team_size: Headcount) -> Bracket? {
  claim if result is some(bracket) { first.fits(bracket) }

  by_high = pool.sorted_by(other => other.skills.high)
  var best: Bracket? = none
  for low in lows(first, pool) {
    // Of each size, this has as many as a match could seat, and they're those who reach highest.
    var kept = List<Ticket>()
    for other in by_high {
      bracket = Bracket { low, high: max(first.skills.high, other.skills.high) }
      if not first.fits(bracket) or (best is some(rival) and width(rival) <= width(bracket)) {
        break
      }

      if not other.fits(bracket) { continue }
      kept.retain(earlier => earlier.fits(bracket))
      if kept.count(earlier => earlier.size == other.size) >= 2 * team_size / other.size {
        swap_in(edit kept, other)
      } else {
        kept.push(other)
        if can_fill(first, sizes_among(kept, _ => true), team_size) { best = bracket }
      }
    }
  }

  best
}

// Keeps the parties of this one's size that reach highest, and no more of them than there were.
fn swap_in(edit kept: [Ticket], take spare: Ticket) {
  for edit ticket in kept {
    if ticket.size == spare.size and reach(ticket) < reach(spare) {
      spare = replace(edit ticket, spare)
    }
  }
}

// More parties of one size than any match could seat.
const plenty = 2 * largest_team

type PartyCount = Int where 0 <= it <= plenty

// How many parties there are of each size, up to plenty.
type Sizes = [PartyCount; largest_team + 1]

fn sizes_among(tickets: [Ticket], is_counted: fn(Ticket) -> Bool) -> Sizes {
  var sizes: Sizes = [0; largest_team + 1]
  for ticket in tickets {
    if sizes[ticket.size] < plenty and is_counted(ticket) { sizes[ticket.size] += 1 }
  }

  sizes
}

// Whether `teams.fill` would succeed, which is far slower since it keeps track of whom it has
// chosen.
fn can_fill(first: Ticket, sizes: Sizes, team_size: Headcount) -> Bool {
  // For each number of Gold's seats, there's a bit for each number of Teal's that can go with it.
  var ways = [u32(0); largest_team + 1]
  ways[first.size] = 1
  for size in 1..=team_size {
    for _ in 0..sizes[size] {
      for gold in reverse 0..=team_size {
        ways[gold] |= (ways[gold] & 0x7f) << size
        if gold >= size { ways[gold] |= ways[gold - size] }
      }
    }
  }

  (ways[team_size] >> team_size) & 1 == 1
}

// A quick test, which is false only if `narrowest` would find nothing among the partners. A queue
// is long when it's full of parties that need a scarce size to make up a team, as pairs do in 3v3.
// So this supposes that the plentiful sizes suit everyone, and asks whether the scarce ones suit
// each other.
pub fn is_worth_searching(
  first: Ticket,
  others: [Ticket],
  team_size: Headcount,
  is_partner: fn(Ticket) -> Bool,
) -> Bool {
  sizes = sizes_among(others, is_partner)
  if not can_fill(first, sizes, team_size) { return false }
  if not sizes.has(plenty) { return true }

  var supposed = others.filter(other => sizes[other.size] < plenty and is_partner(other))
  for size in 1..=team_size {
    if sizes[size] == plenty {
      supposed.append(List.filled(2 * team_size / size, Ticket { ..first, size }))
    }
  }

  narrowest(first, supposed, team_size) is not none
}

// The narrowest of the brackets that hold the most players who accept each other, and this party.
pub fn fullest(own: Ticket, others: [Ticket]) -> Bracket {
  suited = others.filter(other => own.suits(other))
  by_high = suited.sorted_by(other => other.skills.high)
  by_reach = suited.sorted_by(reach)
  var best = own.skills, most = 0
  for low in lows(own, suited) {
    var players = 0, passed = 0
    for other in by_high {
      if not other.fits_from(low) { continue }
      bracket = Bracket { low, high: max(own.skills.high, other.skills.high) }
      if not own.fits(bracket) { break }
      players += other.size

      // `other` itself reaches this high, so the loop stops there at the latest.
      while reach(by_reach[passed]) < bracket.high {
        if by_reach[passed].fits_from(low) { players -= by_reach[passed].size }
        passed += 1
      }

      if players > most or (players == most and width(bracket) < width(best)) {
        best = bracket
        most = players
      }
    }
  }

  best
}
