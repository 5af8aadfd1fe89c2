// These hold what the console says against what then happens.
import ./rules/crowds { any_design, crowd, merge_some_mode }
import ./rules/design { Patience, sample_design }
import ./rules/diagnosis { Survey }
import ./rules/forecast { outlook }
import ./rules/lobby { Lobby }
import ./rules/matcher { play_round }
import ./rules/model { is_playing }
import ./rules/party { Skill }
import ./rules/samples { arena, duos, design_of, lobby_of, offered, party_of, siege }
import ./rules/sketches { Sketch, matchable_by_brute_force, sketched_lobby }
import ./simulation/audience { Audience }
import ./simulation/simulation { Simulation }

const ready = "A match is ready"
const passed_over = "Others get the next match"

// What each waiting party is told, by its id.
fn headlines(lobby: Lobby) -> Map<Int, Text> {
  survey = Survey(lobby)
  Map.of(
    lobby.waiting.values(),
    party => (party.id, headline(survey.diagnose(party), lobby.policy.design)),
  )
}

test "just those who have a fair match now are told whether the next round is theirs" (
  sketches: [Sketch; 6],
  change: Change?,
) {
  var lobby = sketched_lobby(sketches, if change is some(made) { [made] } else { [] })
  matchable = matchable_by_brute_force(lobby)
  told = headlines(lobby)
  _ = play_round(edit lobby)
  for id, answer in told {
    expect (answer == ready) == (matchable.has(id) and is_playing(lobby, id))
    expect (answer == passed_over) == (matchable.has(id) and not is_playing(lobby, id))
  }
}

// Goes on five seconds, checks what was said of that round, and returns all that was said.
fn advance_as_promised(edit simulation: Simulation) -> List<Text> {
  told = headlines(simulation.real_run.lobby)
  simulation.advance()
  for id, answer in told {
    if answer == ready { expect is_playing(simulation.real_run.lobby, id) }
    if answer == passed_over { expect not is_playing(simulation.real_run.lobby, id) }
  }

  told.values()
}

test "what's said of the next round comes true, as people join and the settings change" (
  steps: [(Change, Sketch); 3],
  seed: u8,
) {
  var simulation = Simulation(Audience { seed })
  for (change, sketch) in steps {
    simulation.change(offered(change))
    _ = simulation.send_in(sketch.party())
    for _ in 0..6 { _ = advance_as_promised(edit simulation) }
  }
}

test "in any game, what's said of the next round comes true" (changes: [Change; 3], seed: u16) {
  design = any_design(seed)
  var simulation = Simulation(Audience { seed }, design: design)
  for change in changes {
    simulation.change(offered(change, design: design))
    for _ in 0..6 { _ = advance_as_promised(edit simulation) }
  }
}

test "what's said of the next round comes true for the default audience's first 700 rounds" {
  var simulation = Simulation(Audience {}), said = List<Text>()
  for _ in 0..700 { said.append(advance_as_promised(edit simulation)) }
  expect said.count(answer => answer == ready) == 409 - 73
  expect said.count(answer => answer == passed_over) == 73
}

// Two parties that are just alike play each other as soon as their own limit lets them.
test "a limit is said to get there just when it does so in a round that the party stays for" (
  per_minute: u8,
  patience: Patience,
  rounds_waited: u8,
) {
  widening = Widening { start: 150, per_minute, most: 1400 }

  // The limit gets there within a few seconds of the end of their patience, on either side.
  for late_by in -6..=6 {
    needed = widening.after(patience + late_by) + 1
    apart = party_of([0, needed], patience: patience)
    distant = party_of([1500, 1500], away: needed, patience: patience)
    for (party, change) in [
      (apart, Change.widen_skill(widening)),
      (distant, Change.widen_ping(widening)),
    ] {
      var lobby = lobby_of([party, party])
      lobby.change(change)
      if change is :widen_ping(_) { lobby.change(:close(party.home)) }
      for _ in 0..rounds_waited % min(20, patience / 5 - 1) { _ = play_round(edit lobby) }
      asked = lobby.waiting[1]
      said = detail(Survey(lobby).diagnose(asked), asked, lobby.policy, asked.waited(lobby.now))
      is_in_time = outlook(lobby, asked.id) is :matched(_)
      expect said.contains("and gets there") == is_in_time
      expect said.ends_with("when they'll have given up.")
        == (not is_in_time and per_minute > 0 and needed <= widening.most)
    }
  }
}

// The counts all differ, so that a sentence with the wrong one reads differently.
fn arena_wording(in_queue: Int, on_server: Int, in_range: Int) -> List<Text> {
  best = Prospect {
    mode: arena,
    team_size: 3,
    server: :brazil,
    in_queue,
    on_server,
    in_range,
    companions: [],
  }

  [summary(:short(best), sample_design()), shortage_detail(best, sample_design())]
}

test "each shortage is worded with its own count" {
  expect arena_wording(5, 4, 3)
    == ["Too few want Arena: 5 of 6", "Arena needs 6 players, and its queue can supply only 5."]
  expect arena_wording(9, 4, 3) == [
    "Too few share a server: 4 of 6 for Arena",
    "9 could play Arena, but the Brazil server is within the ping limit of only 4. It takes 6.",
  ]
  expect arena_wording(9, 8, 3) == [
    "Too few are close in skill: 3 of 6 for Arena",
    "8 could play Arena on the Brazil server, but the largest group around them within each other's skill limits is 3. It takes 6.",
  ]
  expect arena_wording(10, 9, 8) == [
    "The parties don't add up",
    "8 players suit each other, but can't make two teams of 3 without splitting up friends.",
  ]
}

// The first player asked for both modes. Two more wait for Duos, and these wait for Arena.
fn told_with_two_modes(arena_skills: [Skill]) -> Text {
  for_duos = List.filled(2, party_of([1500]))
  for_arena = arena_skills.map(skill => party_of([skill], modes: [arena]))
  lobby = lobby_of([party_of([1500], modes: [duos, arena])] + for_duos + for_arena)
  summary(Survey(lobby).diagnose(lobby.waiting[1]), sample_design())
}

test "the best chance is in the mode that lacks the fewest players" {
  expect told_with_two_modes([2500, 2500, 2500, 2500, 2500]) == "Too few want Duos: 3 of 4"
}

test "of two modes that lack as many, the best chance is the one that gets past more shortages" {
  expect told_with_two_modes([1500, 1500, 1500, 1500, 2500])
    == "Too few are close in skill: 5 of 6 for Arena"
}

test "of two modes of one size that tie, the best chance is the one that's listed first" {
  design = design_of([("Raid", 6), ("Duel", 1), ("Brawl", 3), ("Ranked", 3)])
  lobby = lobby_of([party_of([1500], modes: [:fourth, :third])], design: design)
  expect summary(Survey(lobby).diagnose(lobby.waiting[1]), design) == "Too few want Brawl: 1 of 6"
}

// The sentence about size, worked out from the merge's own words, without making it.
fn size_warning_by_hand(change: Change, policy: Policy) -> List<Text> {
  :merge(named, host) = change else return []
  design = policy.design
  moved = design.modes().filter(mode => mode == named or policy.queue_for(mode) == named)
  if moved.all(mode => design.team_size(mode) <= design.team_size(host)) { return [] }
  ["Parties of {design.team_size(host) + 1} or more won't fit."]
}

const too_large = "Too many friends for a team"

// Makes the change, and returns how many players read that they're too many who didn't before.
fn newly_too_large(take lobby: Lobby, change: Change) -> Int {
  before = headlines(lobby)
  lobby.change(change)
  after = headlines(lobby)
  lobby.waiting.values()
    .filter(party => before[party.id] != too_large and after[party.id] == too_large)
    .sum(party => party.members.size)
}

// Tries every merge and split that could be suggested, and a change of each other kind. Returns
// those that strand someone.
fn warnings_checked_by_trying(seed: Int, design: Design = sample_design()) -> List<Change> {
  var lobby = crowd(seed, parties: 8, design: design)
  merge_some_mode(edit lobby, seed)
  var changes: List<Change> = [
    :open(:us_east),
    :widen_skill(policy.loosest_skill),
    :widen_ping(policy.loosest_ping),
  ]
  for mode in lobby.policy.design.modes() {
    changes.push(:split(mode))
    for host in lobby.policy.design.modes() {
      if lobby.policy.has_queue(host) and host != lobby.policy.queue_for(mode) {
        changes.push(:merge(mode, host))
      }
    }
  }

  var stranding = List<Change>()
  for change in changes {
    var expected = size_warning_by_hand(change, lobby.policy)
    stranded = newly_too_large(lobby, change)
    if stranded > 0 {
      expected.push("Strands {stranded} waiting players.")
      stranding.push(change)
    }

    expect warnings(change, lobby) == expected
  }

  stranding
}

test "in any crowd, a change warns of the sizes that won't fit, and of just those whom it strands" (
  seed: u32,
) {
  _ = warnings_checked_by_trying(seed)
}

test "in any game, a change warns of the sizes that won't fit, and of just those whom it strands" (
  seed: u32,
) {
  _ = warnings_checked_by_trying(seed, design: any_design(seed))
}

test "that holds of both merges and splits that strand players, in the sample game and in others" {
  set_time_limit(120s)
  (is_sample, crowds) = each((true, 100), (false, 300))
  stranding = List
    .filled_by(crowds, seed => seed)
    .flat_map(
      seed => warnings_checked_by_trying(
        seed,
        design: if is_sample { sample_design() } else { any_design(seed) },
      )
    )
  expect stranding.count(change => change is :merge(_, _)) >= 10
  expect stranding.count(change => change is :split(_)) >= 10
}

test "friends who still fit another of their queues aren't stranded" {
  lobby = lobby_of([party_of([1500, 1500, 1500], modes: [arena, siege])])
  expect warnings(:merge(arena, duos), lobby) == ["Parties of 3 or more won't fit."]
}

test "a merge warns of a larger mode that moves along, but not of one that's there already" {
  var lobby = lobby_of([])
  lobby.change(:merge(siege, duos))
  expect warnings(:merge(duos, arena), lobby) == ["Parties of 4 or more won't fit."]
  lobby.change(:merge(siege, arena))
  expect warnings(:merge(duos, arena), lobby).is_empty()
}
