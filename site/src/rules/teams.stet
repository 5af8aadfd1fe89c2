// Fitting whole parties into two teams of an exact size.
import ./fairness { Team }
import ./lobby { Pick }
import ./party { Party }
import ./ticket { Ticket }

// Some parties, and the seats that they'd fill on each team.
data Partial { gold: Int, teal: Int, ids: List<Int> }

// Finds parties that fill both teams along with `first`, and favors those earlier in `others`.
// Two ways to fill the same numbers of seats are as good as each other, so only the first is kept.
pub fn fill(first: Ticket, others: [Ticket], team_size: Int) -> List<Int>? {
  var partials: List<Partial> = [Partial { gold: first.size, teal: 0, ids: [first.id] }]
  for other in others {
    for partial in copy partials {
      for (gold, teal) in [
        (partial.gold + other.size, partial.teal),
        (partial.gold, partial.teal + other.size),
      ] {
        if gold > team_size or teal > team_size { continue }
        if partials.any(known => known.gold == gold and known.teal == teal) { continue }
        ids = partial.ids + [other.id]
        if gold == team_size and teal == team_size { return ids }
        partials.push(Partial { gold, teal, ids })
      }
    }
  }

  none
}

// Of all the ways to split these parties into two equal teams, returns the closest in total skill.
pub fn balance(parties: [Party]) -> List<Pick>? {
  splits = splits_of(parties).filter(split => split.size_lead == 0)
  best = try splits.min_by(split => split.skill_lead.abs())
  best.picks
}

// The leads are Gold's over Teal.
data Split { picks: List<Pick> = [], size_lead: Int = 0, skill_lead: Int = 0 }

fn splits_of(parties: [Party]) -> List<Split> {
  first = parties.first() else return []
  var splits: List<Split> = [Split {}.adding(first, :gold)]
  for party in parties[1..] {
    splits = splits.flat_map(split => [split.adding(party, :gold), split.adding(party, :teal)])
  }

  splits
}

fn Split.adding(self, party: Party, team: Team) -> Split {
  sign = if team == :gold { 1 } else { -1 }
  Split {
    picks: @picks + [Pick { id: party.id, team }],
    size_lead: @size_lead + sign * party.size(),
    skill_lead: @skill_lead + sign * party.members.sum(member => member.skill),
  }
}
