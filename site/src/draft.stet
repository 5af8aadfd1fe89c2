// A Setup while it's being typed, and what's wrong with each field. A number is none while its
// field is blank, or holds anything but a whole number.
import unicode

import ./bounds { Bounds, bounds_of }
import ./rules/design { Design, ModeDesign, ModeName, Patience, Popularity, Share, longest_name }
import ./rules/party { Headcount }
import ./rules/policy { Amount, Widening, is_on_slider, loosest_ping, loosest_skill, slider_step }
import ./rules/world { region_count }
import ./simulation/audience { Audience, DailyPlayers, Percent, Seed, percents_choosing }
import ./simulation/setup { Setup }

// The id keeps what's typed with its row, as others are added and removed.
pub data ModeDraft { key id: Int, name: Text, team_size: Int?, popularity: Int? }

pub data WideningDraft { start: Int?, per_minute: Int?, most: Int? }

// These alone have bounded types, so they're none when out of range too, and need no other check.
// Giving every field one kind of type would change what the form does. A field that's tied to a
// bounded type drops a number that's out of range when a click changes the form, as "Add a mode"
// does. One that's tied to an Int keeps it, beside the sentence that says what's wrong.
pub data AudienceDraft {
  daily_players: DailyPlayers?,
  daily_loss: Percent?,
  with_friends: Percent?,
  seed: Seed?,
}

pub data Draft {
  audience: AudienceDraft,
  modes: List<ModeDraft>,
  region_shares: List<Int?>,
  open: [Bool; region_count],
  least_patience: Int?,
  most_patience: Int?,
  skill: WideningDraft,
  ping: WideningDraft,
}

pub fn Draft.new(setup: Setup) -> Draft {
  Setup { audience, design } = setup
  Draft {
    audience: AudienceDraft(audience),
    modes: List.filled_by(design.listed.size, id => ModeDraft(id, design.listed[id])),
    region_shares: design.shares.map(share => some(Int(share))),
    open: design.open,
    least_patience: design.least_patience,
    most_patience: design.most_patience,
    skill: WideningDraft(design.skill),
    ping: WideningDraft(design.ping),
  }
}

fn AudienceDraft.new(audience: Audience) -> AudienceDraft {
  Audience { daily_players, daily_loss, with_friends, seed } = audience
  AudienceDraft { daily_players, daily_loss, with_friends, seed }
}

fn ModeDraft.new(id: Int, mode: ModeDesign) -> ModeDraft {
  ModeDraft { id, name: mode.name, team_size: mode.team_size, popularity: mode.popularity }
}

fn WideningDraft.new(widening: Widening) -> WideningDraft {
  WideningDraft { start: widening.start, per_minute: widening.per_minute, most: widening.most }
}

pub fn Draft.add_mode(edit self) {
  last_id = @modes.map(mode => mode.id).max() else panic("the last mode can't be removed")
  @modes.push(ModeDraft { id: last_id + 1, name: "", team_size: 3, popularity: 25 })
}

// This is none if any field is wrong.
pub fn Draft.setup(self) -> Setup? {
  audience = try @audience.audience()
  var listed = List<ModeDesign>(), shares: [Share; region_count] = [0; region_count]
  for mode in @modes {
    if @name_problem(mode) is not none { return none }
    listed.push(ModeDesign {
      name: try ModeName.of(unicode.trim(mode.name)),
      team_size: try Headcount.of(try mode.team_size),
      popularity: try Popularity.of(try mode.popularity),
    })
  }

  for at, share in @region_shares { shares[at] = try Share.of(try share) }
  if @region_shares_problem() is not none or @most_patience_problem() is not none { return none }
  design = Design {
    listed,
    shares,
    least_patience: try Patience.of(try @least_patience),
    most_patience: try Patience.of(try @most_patience),
    open: @open,
    skill: try @skill.widening(loosest_skill),
    ping: try @ping.widening(loosest_ping),
  }

  Setup { audience, design }
}

// The percentage of players who will choose each mode first. This is none if a field that it
// depends on is wrong.
pub fn Draft.mode_percents(self) -> List<Int>? {
  var modes = List<(Headcount, Popularity)>()
  for mode in @modes {
    modes.push((try Headcount.of(try mode.team_size), try Popularity.of(try mode.popularity)))
  }

  percents_choosing(modes, try @audience.with_friends)
}

fn AudienceDraft.audience(self) -> Audience? {
  Audience {
    daily_players: try @daily_players,
    daily_loss: try @daily_loss,
    with_friends: try @with_friends,
    seed: try @seed,
  }
}

fn WideningDraft.widening(self, loosest: Widening) -> Widening? {
  widening = Widening {
    start: try Amount.of(try @start),
    per_minute: try Amount.of(try @per_minute),
    most: try Amount.of(try @most),
  }

  if widening.is_on_sliders(loosest) { widening } else { none }
}

pub fn Draft.name_problem(self, mode: ModeDraft) -> Text? {
  name = unicode.trim(mode.name)
  if name.is_empty() { return "Give the mode a name." }
  if ModeName.of(name) is none { return "A name can have up to {longest_name} characters." }
  if @modes.count(other => unicode.name_key(other.name) == unicode.name_key(name)) > 1 {
    return "Another mode has this name."
  }

  none
}

pub fn team_size_problem(size: Int?) -> Text? {
  range_problem("A team size", size, bounds_of<Headcount>)
}

pub fn popularity_problem(popularity: Int?) -> Text? {
  range_problem("A popularity", popularity, bounds_of<Popularity>)
}

pub fn share_problem(share: Int?) -> Text? { range_problem("A share", share, bounds_of<Share>) }

pub fn Draft.region_shares_problem(self) -> Text? {
  if @region_shares.all(share => share == 0) {
    "At least one share has to be above 0."
  } else {
    none
  }
}

pub fn Draft.least_patience_problem(self) -> Text? {
  range_problem("The least patience", @least_patience, bounds_of<Patience>)
}

pub fn Draft.most_patience_problem(self) -> Text? {
  if range_problem("The most patience", @most_patience, bounds_of<Patience>) is some(problem) {
    return problem
  }

  if @least_patience_problem() is none and try @most_patience < try @least_patience {
    return "The most patience can't be less than the least."
  }

  none
}

pub fn limit_problem(label: Str, amount: Int?, highest: Int) -> Text? {
  if amount is some(number) and is_on_slider(number, highest) { return none }
  "“{label}” is a number from 0 to {highest}, in steps of {slider_step}."
}

fn range_problem(what: Str, value: Int?, bounds: Bounds) -> Text? {
  if value is some(number) and bounds.has(number) { return none }
  "{what} is a whole number from {bounds.span()}."
}
