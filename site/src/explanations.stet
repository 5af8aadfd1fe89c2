// The console's answers, in sentences.
import ./rules/design { Design }
import ./rules/diagnosis { Diagnosis, Prospect }
import ./rules/forecast { Outlook }
import ./rules/harm { cramped_host, players_stranded }
import ./rules/lobby { Lobby }
import ./rules/matcher { wait_at_last_round }
import ./rules/party { Party }
import ./rules/policy { Change, Policy, Widening }
import ./rules/world { Mode, Seconds }
import ./words

pub fn headline(diagnosis: Diagnosis, design: Design) -> Text {
  match diagnosis {
    :ready => "A match is ready"
    :passed_over => "Others get the next match"
    :too_large => "Too many friends for a team"
    :no_open_server => "Every server is closed"
    :too_far(_) => "No server is near enough"
    :friends_apart => "Friends too far apart in skill"
    :short(best) => match best.shortage() {
      :of_players => "Too few want {words.mode_name(best.mode, design)}"
      :of_connections => "Too few share a server"
      :of_skill => "Too few are close in skill"
      :of_small_parties => "The parties don't add up"
    }
  }
}

// The headline, and how many players their best chance has.
pub fn summary(diagnosis: Diagnosis, design: Design) -> Text {
  :short(best) = diagnosis else return headline(diagnosis, design)
  count = match best.shortage() {
    :of_players => return "{headline(diagnosis, design)}: {best.in_queue} of {best.needed()}"
    :of_connections => best.on_server
    :of_skill => best.in_range
    :of_small_parties => return headline(diagnosis, design)
  }

  "{headline(diagnosis, design)}: {count} of {best.needed()} for {words.mode_name(best.mode, design)}"
}

pub fn detail(diagnosis: Diagnosis, party: Party, policy: Policy, waited: Seconds) -> Text {
  match diagnosis {
    :ready => "There are enough players within everyone's limits. The matcher runs every five seconds, and serves the longest wait first."
    :passed_over => "Enough players suit them, but the longest wait is served first, and some of those players go to a match without them."
    :too_large => {
      queues =
        words.either(policy.queues_of(party).map(queue => words.mode_title(queue, policy.design)))
      "Friends are never split up, and {party.size()} of them won't fit on a team in {queues}."
    }
    :no_open_server => "Nobody can play until one is opened."
    :too_far(nearest) => {
      ping = party.worst_ping(nearest)
      "The nearest open server is {nearest.label}, at {ping} ms. {when_limit_reaches(policy.ping, ping, party, waited)}"
    }
    :friends_apart => {
      gap = party.highest_skill() - party.lowest_skill()
      "They're {gap} points apart, and the limit covers friends too. {when_limit_reaches(policy.skill, gap, party, waited)}"
    }
    :short(best) => shortage_detail(best, policy.design)
  }
}

// Says when a limit that's too tight now will have widened to `needed`, and if that's too late.
fn when_limit_reaches(widening: Widening, needed: Int, party: Party, waited: Seconds) -> Text {
  current = "Their limit is {widening.after(waited)}"
  when = widening.time_to_reach(needed) else return "{current}, and will never widen that far."
  if when > wait_at_last_round(party) {
    return "{current}, and would get there only after a wait of {words.duration(when)}, when they'll have given up."
  }

  "{current}, and gets there after a wait of {words.duration(when)}."
}

fn shortage_detail(best: Prospect, design: Design) -> Text {
  (mode, needed) = (words.mode_name(best.mode, design), best.needed())
  match best.shortage() {
    :of_players => "{mode} needs {needed} players, and its queue can supply only {best.in_queue}."
    :of_connections => "{best.in_queue} could play {mode}, but the {best.server.label} server is within the ping limit of only {best.on_server}. It takes {needed}."
    :of_skill => "{best.on_server} could play {mode} on the {best.server.label} server, but the largest group around them within each other's skill limits is {best.in_range}. It takes {needed}."
    :of_small_parties => "{best.in_range} players suit each other, but can't make two teams of {best.team_size} without splitting up friends."
  }
}

pub fn outlook_sentence(outlook: Outlook) -> Text {
  match outlook {
    :matched(after) => "They get a match in {words.duration(after)}."
    :gives_up(after) => "They give up in {words.duration(after)}."
  }
}

pub fn change_title(change: Change, design: Design) -> Text {
  match change {
    :widen_skill(widening) => "Set the skill limit to {widening_summary(widening)}"
    :widen_ping(widening) => "Set the ping limit to {widening_summary(widening)} ms"
    :close(server) => "Close {server.label}"
    :open(server) => "Open {server.label}"
    :merge(mode, into) =>
      "Merge {words.mode_name(mode, design)} into {words.mode_name(into, design)}"
    :split(mode) => "Give {words.mode_name(mode, design)} its own queue"
    :restore => "Go back to the launch settings"
  }
}

pub fn size_warning(host: Mode, design: Design) -> Text {
  "Parties of {design.team_size(host) + 1} or more won't fit."
}

// Whom a suggested change would hurt.
pub fn warnings(change: Change, lobby: Lobby) -> List<Text> {
  var sentences = List<Text>()
  if cramped_host(lobby.policy, change) is some(host) {
    sentences.push(size_warning(host, lobby.policy.design))
  }

  stranded = players_stranded(lobby, change)
  if stranded > 0 {
    sentences.push("Strands {stranded.with_noun("waiting player")}.")
  }

  sentences
}

fn widening_summary(widening: Widening) -> Text {
  "{widening.start}, +{widening.per_minute} a minute, up to {widening.most}"
}
