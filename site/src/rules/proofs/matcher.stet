// Why a plan that's made from tickets keeps the rules, which are about players.
part of matcher

proof fn is_fair_by_its_tickets(plan: Plan, chosen: [Ticket], parties: [Party], lobby: Lobby) {
  require every ticket in chosen { is_current(ticket, lobby) }
  require are_distinct(chosen) and all_suit(chosen)
  require every ticket in chosen { ticket.wants(plan.mode) and ticket.reaches(plan.server) }
  require lobby.policy.design.has(plan.mode)
  require can_seat(
    chosen,
    lobby.policy.design.team_size(plan.mode),
    lobby.policy.design.team_size(plan.mode),
  )
  require parties == chosen.map(ticket => lobby.waiting[ticket.id])
  require is_split_of(plan.picks, parties, 0)
  claim is_fair_now(plan, lobby)

  prove parties.map(party => party.members.size) == chosen.map(ticket => ticket.size)
  prove parties.sum(party => party.members.size) == chosen.sum(ticket => ticket.size)

  seats_are_headcounts(plan.picks, parties, lobby.waiting)
}

proof fn seats_are_headcounts(picks: [Pick], parties: [Party], waiting: Map<Int, Party>) {
  require picks.size == parties.size
  require every at in 0..picks.size { waiting.get(picks[at].id) == parties[at] }
  claim seats(:gold, picks, parties) + seats(:teal, picks, parties)
    == parties.sum(party => party.members.size)
  claim every team: Team {
    lineup(picks, waiting)
        .sum(entry => if entry.team == team { entry.party.members.size } else { 0 })
      == seats(team, picks, parties)
  }

  if picks.size > 0 {
    seats_are_headcounts(picks[..picks.size - 1], parties[..picks.size - 1], waiting)
  }
}

proof fn a_choice_is_current(chosen: [Ticket], first: Ticket, pool: [Ticket], lobby: Lobby) {
  require are_candidates(first, pool, lobby) and is_choice(chosen, first, pool)
  claim are_distinct(chosen) and every ticket in chosen { is_current(ticket, lobby) }
}
