// Varied queues for tests to use. They have parties of every size, from every region and for every
// mode, whose members differ in skill, in ping and in the modes that they asked for.
import random { Rng }

import ./design { Design, ModeDesign, sample_design }
import ./lobby { Lobby }
import ./party { Party, Player, Skill }
import ./policy { Amount, Change, Widening }
import ./world { Mode, Region, largest_team, most_modes }

// A game that a studio could enter. Its modes are in any order, and often share a size.
pub fn any_design(seed: Int) -> Design {
  var rng = random.stream(seed, 1)
  usual_size = rng.between(1, largest_team)
  listed = List.filled_by(rng.between(1, most_modes), at => ModeDesign {
    name: "Mode {at + 1}",
    team_size: if rng.chance(0.4) { usual_size } else { rng.between(1, largest_team) },
    popularity: rng.between(1, 100),
  })

  var shares = sample_design().shares, open = [true; 6]
  for at in 0..6 {
    shares[at] = if rng.chance(0.5) { rng.between(0, 100) } else { 0 }
    open[at] = rng.chance(0.75)
  }

  shares[rng.below(6)] = rng.between(1, 100)
  least_patience = rng.between(30, 600)
  Design {
    listed,
    shares,
    least_patience,
    most_patience: rng.between(least_patience, 600),
    open,
    skill: any_widening(100, edit rng),
    ping: any_widening(20, edit rng),
  }
}

// A crowd in any game. The seed chooses both.
pub fn crowd_in_any_design(seed: Int, parties: Int = 12) -> Lobby {
  crowd(seed, parties: parties, design: any_design(seed))
}

// A crowd in any game, who have all given up and come back. So their ids are in any order.
pub fn returning_crowd(seed: Int) -> Lobby {
  var rng = random.stream(seed, 2), lobby = crowd_in_any_design(seed)
  lobby.pass_time(lobby.policy.design.most_patience)
  var gone = lobby.drop_impatient()
  rng.shuffle(edit gone)
  for party in gone {
    lobby.pass_time(5 * rng.below(2))
    expect lobby.rejoin(party)
  }

  expect lobby.waiting.keys() == gone.map(party => party.id)
  lobby
}

// Makes a merge that the seed chooses, unless it names one mode twice.
pub fn merge_some_mode(edit lobby: Lobby, seed: Int) {
  count = lobby.policy.design.listed.size
  lobby.change(:merge(Mode.all[seed % count], Mode.all[seed / count % count]))
}

// What most of one crowd have in common. Without that, ten players would hardly ever go together.
data Leaning { mode: Mode, home: Region, skill_steps: Int, largest_party: Int, strays: F64 }

// The parties join one after another as the settings change, and no matches are made.
pub fn crowd(seed: Int, parties: Int = 12, design: Design = sample_design()) -> Lobby {
  var rng = random.new(seed), lobby = Lobby(0, design)
  leaning = Leaning {
    mode: any_mode(design, edit rng),
    home: any_region(edit rng),
    skill_steps: [2, 8, 16, 40][rng.below(4)],
    largest_party: rng.between(1, design.largest_team()),
    strays: [0.05, 0.2, 0.6][rng.below(3)],
  }

  for _ in 0..parties {
    lobby.pass_time(5 * rng.below(4))
    if rng.chance(0.25) { lobby.change(any_change(design, edit rng)) }
    _ = lobby.join(any_party(design, leaning, edit rng))
  }

  _ = lobby.drop_impatient()
  lobby
}

fn any_mode(design: Design, edit rng: Rng) -> Mode { Mode.all[rng.below(design.listed.size)] }

fn any_region(edit rng: Rng) -> Region { Region.all[rng.below(Region.all.size)] }

fn any_party(design: Design, leaning: Leaning, edit rng: Rng) -> Party {
  mode = if rng.chance(leaning.strays) { any_mode(design, edit rng) } else { leaning.mode }
  home = if rng.chance(leaning.strays) { any_region(edit rng) } else { leaning.home }
  level = 1000 + 25 * rng.below(leaning.skill_steps)
  size = rng.between(1, leaning.largest_party)
  members = List.filled_by(size, _ => any_player(design, mode, home, level, edit rng))
  patience = rng.between(design.least_patience, design.most_patience)
  Party { id: 0, home, members, joined_at: 0, patience: patience }
}

// Skills and pings come in steps, so that they often tie, or fall just on a limit.
fn any_player(
  design: Design,
  shared_mode: Mode,
  home: Region,
  level: Int,
  edit rng: Rng,
) -> Player {
  var pings = [0; 6]
  for server in Region.all {
    pings[Int(server)] = 20 + 5 * rng.below(9) + 20 * (Int(server) - Int(home)).abs()
  }

  var modes: List<Mode> = [shared_mode]
  for _ in 0..rng.below(3) { modes.push(any_mode(design, edit rng)) }
  Player {
    skill: Skill(level + 25 * rng.below(if rng.chance(0.1) { 12 } else { 3 })),
    pings,
    modes,
  }
}

pub fn any_change(design: Design, edit rng: Rng) -> Change {
  match rng.below(10) {
    0 => :widen_skill(any_widening(50, edit rng))
    1 => :widen_ping(any_widening(20, edit rng))
    2 | 3 => :close(any_region(edit rng))
    4 => :open(any_region(edit rng))
    5..=7 => :merge(any_mode(design, edit rng), any_mode(design, edit rng))
    8 => :split(any_mode(design, edit rng))
    else => :restore
  }
}

fn any_widening(step: Int, edit rng: Rng) -> Widening {
  Widening {
    start: Amount(step * rng.below(6)),
    per_minute: Amount(step * rng.below(6)),
    most: Amount(step * rng.below(15)),
  }
}
