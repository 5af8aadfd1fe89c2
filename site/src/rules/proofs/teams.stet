// Why the parties that `fill` finds can always be split by `balance`.
part of teams

// Each holds some of the parties tried so far, which can fill the seats that it says.
spec fn are_sound(partials: [Partial], first: Ticket, others: [Ticket]) -> Bool {
  every partial in partials {
    is_choice(partial.chosen, first, others)
      and can_seat(partial.chosen, partial.gold, partial.teal)
  }
}

proof fn one_more_choice(chosen: [Ticket], first: Ticket, others: [Ticket], at: Int) {
  require 0 <= at < others.size and is_choice(chosen, first, others[..at])
  claim is_choice(chosen + [others[at]], first, others[..at + 1])
  claim is_choice(chosen + [others[at]], first, others)
}

proof fn one_more_seated(chosen: [Ticket], other: Ticket, gold: Int, teal: Int) {
  require can_seat(chosen, gold, teal)
  claim can_seat(chosen + [other], gold + other.size, teal)
  claim can_seat(chosen + [other], gold, teal + other.size)
}

// Whatever lead these parties could give Gold, some split gives it.
spec fn has_every_lead(splits: [Split], parties: [Party]) -> Bool {
  every lead: Int {
    if can_lead_by(lead, parties.map(party => party.members.size)) {
      any split in splits { split.size_lead == lead }
    }
  }
}

proof fn both_teams_give_every_lead(
  before: [Split],
  after: [Split],
  parties: [Party],
  next: Party,
) {
  require parties.size > 0 and has_every_lead(before, parties)
  require every split in before {
    (any gold in after { gold.size_lead == split.size_lead + next.members.size })
      and (any teal in after { teal.size_lead == split.size_lead - next.members.size })
  }

  claim has_every_lead(after, parties + [next])

  sizes = parties.map(party => party.members.size)

  // This keeps the search short.
  prove (parties + [next]).map(party => party.members.size) == sizes + [next.members.size]

  // Without the last party, the lead was larger or smaller by its size, and some split had that.
  prove every lead: Int {
    if can_lead_by(lead, sizes + [next.members.size]) {
      any split in after { split.size_lead == lead }
    }
  } by {
    prove can_lead_by(lead - next.members.size, sizes)
      or can_lead_by(lead + next.members.size, sizes)
    prove any split in before { (split.size_lead - lead).abs() == next.members.size }
  }
}

// This keeps the sums from overflowing.
spec fn has_small_leads(splits: [Split], party_count: Int) -> Bool {
  every split in splits {
    split.skill_lead.abs() <= party_count * largest_team * top_skill
      and split.size_lead.abs() <= party_count * largest_team
  }
}
