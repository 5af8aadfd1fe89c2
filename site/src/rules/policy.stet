// The settings that the developer controls, and the changes that they can make to them.
import ./design { Design }
import ./party { Party, Player }
import ./world { Mode, Region, Seconds, minute, most_modes, region_count }

pub type Amount = Int where 0 <= it <= 3000

// How a limit loosens while someone waits. If `start` is above `most`, then `most` wins.
pub data Widening { start: Amount, per_minute: Amount, most: Amount }

// The highest numbers that the console offers.
pub const loosest_skill = Widening { start: 1000, per_minute: 1000, most: 2000 }
pub const loosest_ping = Widening { start: 400, per_minute: 200, most: 400 }

pub const slider_step = 10

pub fn is_on_slider(amount: Int, highest: Int) -> Bool {
  0 <= amount <= highest and amount % slider_step == 0
}

pub fn Widening.is_on_sliders(self, loosest: Widening) -> Bool {
  is_on_slider(@start, loosest.start)
    and is_on_slider(@per_minute, loosest.per_minute)
    and is_on_slider(@most, loosest.most)
}

// What the claims mean by someone's limit.
pub spec fn limit_after(widening: Widening, waited: Int) -> Int {
  if waited <= 0 { return min(widening.most, widening.start) }
  min(widening.most, widening.start + widening.per_minute * waited / 60)
}

pub proof fn a_limit_only_grows_and_stops_at_its_cap(
  widening: Widening,
  sooner: Seconds,
  later: Seconds,
) {
  require sooner <= later
  claim limit_after(widening, sooner) <= limit_after(widening, later) <= widening.most
}

pub fn Widening.after(self, waited: Seconds) -> Int {
  claim result == limit_after(self, waited)

  min(@most, @start + @per_minute * max(waited, 0) / minute)
}

// The shortest wait after which the limit is at least `needed`, if it ever gets there.
pub fn Widening.time_to_reach(self, needed: Int) -> Seconds? {
  claim if result is some(time) {
    limit_after(self, time) >= needed and (time == 0 or limit_after(self, time - 1) < needed)
  }

  claim if result is none {
    every time: Int { limit_after(self, time) < needed }
  }

  if needed > @most { return none }
  if needed <= @start { return 0 }
  if @per_minute == 0 { return none }
  ((needed - @start) * minute).ceil_div(@per_minute)
}

pub type Change =
  | widen_skill(Widening)
  | widen_ping(Widening)
  | close(Region)
  | open(Region)
  | merge(mode: Mode, into: Mode)
  | split(Mode)
  | restore

// Whether every mode that it names is one of this game's.
pub fn Change.is_for(self, design: Design) -> Bool {
  match self {
    :merge(mode, into) => design.has(mode) and design.has(into)
    :split(mode) => design.has(mode)
    else => true
  }
}

pub type Policy {
  // The game that these are the settings of.
  pub readonly design: Design,
  // How far anyone else in a player's match may be from their skill, above or below.
  pub readonly skill: Widening,
  // The longest round trip that a player accepts, in milliseconds.
  pub readonly ping: Widening,
  open: [Bool; region_count],
  queues: [Mode; most_modes] = [:first, :second, :third, :fourth, :fifth, :sixth],
}
  // Merges never form a chain or a circle, so everyone is sent to a queue that's running.
  claim every mode: Mode { @queues[Int(@queues[Int(mode)])] == @queues[Int(mode)] }
  // Nobody is sent to a mode that the game doesn't have.
  claim every mode: Mode { @design.has(@queues[Int(mode)]) == @design.has(mode) }

// The settings that the game launched with.
pub fn Policy.new(take design: Design) -> Policy {
  claim result.design == design and result.skill == design.skill and result.ping == design.ping
  claim every server: Region { result.is_open(server) == design.open[Int(server)] }
  claim every mode: Mode { result.queue_for(mode) == mode }

  Policy { design, skill: design.skill, ping: design.ping, open: design.open }
}

pub fn Policy.is_open(self, server: Region) -> Bool { @open[Int(server)] }

// The queue that someone who asks for this mode is put in.
pub fn Policy.queue_for(self, mode: Mode) -> Mode { @queues[Int(mode)] }

pub fn Policy.has_queue(self, mode: Mode) -> Bool { @queue_for(mode) == mode }

// Whether the mode is played in smaller teams than its own, so that its largest parties won't fit.
pub fn Policy.shrinks(self, mode: Mode) -> Bool {
  @design.team_size(@queue_for(mode)) < @design.team_size(mode)
}

pub fn Policy.sends(self, player: Player, queue: Mode) -> Bool {
  player.modes.any(mode => @queue_for(mode) == queue)
}

pub spec fn all_asked_for(party: Party, queue: Mode, policy: Policy) -> Bool {
  policy.design.has(queue) and every member in party.members {
    any wanted in member.modes { policy.queue_for(wanted) == queue }
  }
}

// A party waits in each queue that all of its members asked for.
pub fn Policy.queues_of(self, party: Party) -> List<Mode> {
  claim every queue: Mode { result.has(queue) == all_asked_for(party, queue, self) }

  @design.modes().filter(queue => party.members.all(member => @sends(member, queue)))
}

// Whether the party is small enough for a team in at least one of its queues.
pub fn Policy.has_room_for(self, party: Party) -> Bool {
  claim result == any queue: Mode {
    all_asked_for(party, queue, self) and party.members.size <= @design.team_size(queue)
  }

  @queues_of(party).any(queue => party.size() <= @design.team_size(queue))
}

// What each setting is after a change. Any that the change doesn't name is as it was.
pub spec fn is_changed_by(change: Change, before: Policy, after: Policy) -> Bool {
  if change is :restore { return after == Policy(before.design) }
  after.design == before.design
    and after.skill == (if change is :widen_skill(widening) { widening } else { before.skill })
    and after.ping == (if change is :widen_ping(widening) { widening } else { before.ping })
    and (every server: Region {
      after.is_open(server) == is_open_after(change, before, server)
    })
    and (every mode: Mode { after.queue_for(mode) == queue_after(change, before, mode) })
}

spec fn is_open_after(change: Change, before: Policy, server: Region) -> Bool {
  change == :open(server) or (before.is_open(server) and change != :close(server))
}

spec fn queue_after(change: Change, before: Policy, mode: Mode) -> Mode {
  match change {
    :merge(moved, into) if moved == mode or moved == before.queue_for(mode) =>
      before.queue_for(into)
    :split(freed) if freed == mode => mode
    else => before.queue_for(mode)
  }
}

pub fn Policy.apply(edit self, change: Change) {
  require change.is_for(@design)
  claim is_changed_by(change, old self, self)

  match change {
    :widen_skill(widening) => @skill = widening
    :widen_ping(widening) => @ping = widening
    :close(server) => @open[Int(server)] = false
    :open(server) => @open[Int(server)] = true
    :merge(mode, into) => @queues = merged(@queues, mode, @queue_for(into))
    :split(mode) => @queues[Int(mode)] = mode
    :restore => self = Policy(@design)
  }
}

// Any modes that were merged into `mode` move with it.
fn merged(queues: [Mode; most_modes], mode: Mode, target: Mode) -> [Mode; most_modes] {
  var moved = queues
  for other in Mode.all {
    if other == mode or queues[Int(other)] == mode { moved[Int(other)] = target }
  }

  moved
}

pub fn Policy.with_change(self, change: Change) -> Policy {
  var changed = copy self
  changed.apply(change)
  changed
}
