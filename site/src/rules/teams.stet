// Fitting whole parties into two teams of an exact size.
import ./fairness { Team }
import ./lobby { Pick }
import ./party { Headcount, Party, top_skill }
import ./ticket { Ticket, are_distinct }
import ./world { largest_team }

part proofs/teams

// Parties of these sizes can be put on two teams, with the first on Gold, so that Gold has `lead`
// more players than Teal.
pub spec fn can_lead_by(lead: Int, sizes: [Int]) -> Bool {
  claim if result and every size in sizes { 1 <= size <= largest_team } {
    lead.abs() <= largest_team * sizes.size
  }

  last = sizes.last() else return false
  if sizes.size == 1 { return lead == last }
  rest = sizes[..sizes.size - 1]
  can_lead_by(lead - last, rest) or can_lead_by(lead + last, rest)
}

pub spec fn can_seat(tickets: [Ticket], gold: Int, teal: Int) -> Bool {
  tickets.sum(ticket => ticket.size) == gold + teal
    and can_lead_by(gold - teal, tickets.map(ticket => ticket.size))
}

// `first`, and some of the others. None is chosen twice, unless it was offered twice.
pub spec fn is_choice(chosen: [Ticket], first: Ticket, others: [Ticket]) -> Bool {
  chosen.first() == first
    and (every ticket in chosen { ticket == first or others.has(ticket) })
    and (if are_distinct(others) and every other in others { other.id != first.id } {
      are_distinct(chosen)
    })
}

// Some parties, and the seats that they'd fill on each team.
data Partial { gold: Int, teal: Int, chosen: List<Ticket> }

// Finds parties that fill both teams along with `first`, and favors those earlier in `others`.
// Two ways to fill the same numbers of seats are as good as each other, so only the first is kept.
pub fn fill(first: Ticket, others: [Ticket], team_size: Headcount) -> List<Ticket>? {
  claim if result is some(chosen) {
    is_choice(chosen, first, others) and can_seat(chosen, team_size, team_size)
  }

  var partials: List<Partial> = [Partial { gold: first.size, teal: 0, chosen: [first] }]

  // Once a party has given no new way to fill the seats, no later party of its size can.
  var is_spent = [false; largest_team + 1]
  for at, other in others {
    invariant are_sound(partials, first, others[..at])

    if is_spent[other.size] { continue }
    ways = partials.size
    for partial in copy partials {
      invariant are_sound(partials, first, others[..at + 1])

      for (gold, teal) in [
        (partial.gold + other.size, partial.teal),
        (partial.gold, partial.teal + other.size),
      ] {
        if gold > team_size or teal > team_size { continue }
        if partials.any(known => known.gold == gold and known.teal == teal) { continue }
        chosen = partial.chosen + [other]
        proof one_more_choice(partial.chosen, first, others, at)
        proof one_more_seated(partial.chosen, other, partial.gold, partial.teal)
        if gold == team_size and teal == team_size { return chosen }
        partials.push(Partial { gold, teal, chosen })
      }
    }

    is_spent[other.size] = partials.size == ways
  }

  none
}

// There's a pick for each party, and they give Gold `lead` more players than Teal.
pub spec fn is_split_of(picks: [Pick], parties: [Party], lead: Int) -> Bool {
  picks.size == parties.size
    and (every at in 0..picks.size { picks[at].id == parties[at].id })
    and seats(:gold, picks, parties) - seats(:teal, picks, parties) == lead
}

// How many players the picks put on this team.
pub spec fn seats(team: Team, picks: [Pick], parties: [Party]) -> Int {
  require picks.size == parties.size

  last = picks.last() else return 0
  rest = picks.size - 1
  seats(team, picks[..rest], parties[..rest])
    + if last.team == team { parties[rest].members.size } else { 0 }
}

// Of all the ways to split these parties into two equal teams, returns the closest in total skill.
pub fn balance(parties: [Party]) -> List<Pick>? {
  require parties.size <= 2 * largest_team
  claim if can_lead_by(0, parties.map(party => party.members.size)) { result is not none }
  claim if result is some(picks) { is_split_of(picks, parties, 0) }

  splits = splits_of(parties).filter(split => split.size_lead == 0)
  best = try splits.min_by(split => split.skill_lead.abs())
  best.picks
}

// The leads are Gold's over Teal.
data Split { picks: List<Pick> = [], size_lead: Int = 0, skill_lead: Int = 0 }

fn splits_of(parties: [Party]) -> List<Split> {
  require parties.size <= 2 * largest_team
  claim has_small_leads(result, parties.size)
  claim every split in result { is_split_of(split.picks, parties, split.size_lead) }
  claim has_every_lead(result, parties)

  first = parties.first() else return []
  var splits: List<Split> = [Split {}.adding(first, :gold)]
  for at, party in parties[1..] {
    invariant every split in splits { is_split_of(split.picks, parties[..at + 1], split.size_lead) }
    invariant has_small_leads(splits, at + 1)
    invariant has_every_lead(splits, parties[..at + 1])

    spec before = splits
    splits = splits.flat_map(split => [split.adding(party, :gold), split.adding(party, :teal)])
    proof both_teams_give_every_lead(before, splits, parties[..at + 1], party)
  }

  splits
}

fn Split.adding(self, party: Party, team: Team) -> Split {
  sign = if team == :gold { 1 } else { -1 }
  Split {
    picks: @picks + [Pick { id: party.id, team }],
    size_lead: @size_lead + sign * party.size(),
    skill_lead: @skill_lead + sign * party.members.sum(member => member.skill),
  }
}
