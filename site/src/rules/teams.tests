import random

import ./samples { lobby_of, party_of }
import ./ticket { tickets_in }

// Tries each party in turn on Gold, on Teal and left out.
fn can_fill(gold: Int, teal: Int, sizes: [Int]) -> Bool {
  if gold < 0 or teal < 0 { return false }
  if gold == 0 and teal == 0 { return true }
  size = sizes.first() else return false
  can_fill(gold - size, teal, sizes[1..])
    or can_fill(gold, teal - size, sizes[1..])
    or can_fill(gold, teal, sizes[1..])
}

// With only a few sizes, most parties are of no use, and the one that's needed often comes late.
test "the teams are filled whenever they can be, and as early in a long queue as they can be" (
  seed: u32,
) {
  var rng = random.new(seed)
  team_size = rng.between(1, largest_team)
  usual = rng.between(1, team_size)
  sizes = List.filled_by(20, _ => if rng.chance(0.85) { usual } else { rng.between(1, team_size) })
  tickets = tickets_in(lobby_of(sizes.map(size => party_of(List.filled(size, 1500)))))

  // A party's id is its place in the queue.
  last_needed = List
    .filled_by(20, at => at + 1)
    .first_where(id => can_fill(team_size - sizes[0], team_size, sizes[1..id]))
  chosen = fill(tickets[0], tickets[1..], team_size)
  expect chosen?.map(ticket => ticket.id).max() == last_needed
}
