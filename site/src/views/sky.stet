// The queue, drawn as a night sky. Skill runs across, and parties rise as they wait.
import ../rules/fairness { Match }
import ../rules/party { Party }
import ../rules/policy { Widening }
import ../rules/world { Region, Seconds, minute }
import ../session
import ../simulation/simulation { afterglow }
import ../words

// Nearly everyone is between these skills. Anyone beyond them is drawn at the edge.
const leftmost = 500
const rightmost = 2500
const middle = 1500

// The wait at the top of the sky. A party's last round can be up to four seconds later, and what
// happens in it is drawn at the top too.
live top: Seconds = session.design.most_patience

// Both give a percentage of the sky, from its top left corner.
fn across(skill: Int) -> F64 {
  100.0 * F64(skill.clamp(leftmost, rightmost) - leftmost) / F64(rightmost - leftmost)
}

fn down(waited: Seconds, top: Seconds) -> F64 { 100.0 - 100.0 * F64(min(waited, top)) / F64(top) }

fn point(skill: Int, waited: Seconds, top: Seconds) -> Text {
  "{across(skill).to_fixed(1)},{down(waited, top).to_fixed(1)}"
}

pub view Sky() {
  live parties = session.lobby.waiting.values()
  live fresh_matches =
    session.lobby.playing.filter((_, matchup) => session.now - matchup.formed_at < afterglow)

  <section class="panel fill" aria-label="The queue">
    <header>
      <h2>"The queue"</h2>
      if session.diagnosis_of_followed is some(:short(_)) {
        <p>"The stars that are still bright are their best chance of a match."</p>
      } else {
        <p>"Each star is a player, who rises while they wait. Click one to ask why."</p>
      }
    </header>
    <div class="frame">
      <div class="sky" class.gliding={session.is_playing and session.speed == :slow}>
        <Axes/>
        <svg viewBox="0 0 100 100" preserveAspectRatio="none" aria-hidden="true">
          <Cone/>
          for number, matchup in @fresh_matches key number { <Constellation matchup={matchup}/> }
        </svg>
        for loss in session.current.recent_losses key (loss.party.id, loss.at) {
          <span
            class="loss"
            style.left="{across(loss.party.average_skill())}%"
            style.top="{down(loss.party.waited(loss.at), @top)}%"
            style.opacity={glow(loss.at)}
          >
            "×"
          </span>
        }
        for party in @parties { <Stars party={party}/> }
        if @parties.is_empty() { <p class="nobody">"Nobody is waiting."</p> }
      </div>
    </div>
    <Legend/>
  </section>
}

table mark_prefix(skill: Int) -> Str {
  sky.leftmost  => "≤"
  sky.middle    => "skill "
  sky.rightmost => "≥"
  else          => ""
}

// The top, and each minute below it whose label has room.
fn levels(top: Seconds) -> List<Seconds> {
  minutes = List.filled_by(top / minute + 1, count => count * minute)
  minutes.filter(waited => down(waited, top) >= 5.0) + [top]
}

view Axes() {
  for waited in levels(@top) {
    <span class="level" style.top="{down(waited, @top)}%">
      <span>{words.duration(waited)}</span>
    </span>
  }
  for skill in leftmost..=rightmost by 500 {
    <span class="mark" style.left="{across(skill)}%">"{mark_prefix(skill)}{skill}"</span>
  }
}

// The skills that the followed party accepts as it waits, or else those that a middling player
// does.
view Cone() {
  live party = session.followed_while_waiting
  live lowest = @party?.lowest_skill() else middle
  live highest = @party?.highest_skill() else middle

  <polygon
    class="cone"
    class.followed={@party is not none}
    points={cone_points(session.lobby.policy.skill, @lowest, @highest, @top)}
  />
}

// Every member has to accept everyone else, so friends who are far apart have a narrower cone.
fn cone_points(widening: Widening, lowest: Int, highest: Int, top: Seconds) -> Text {
  var left = List<Text>(), right = List<Text>()
  for step in 0..=top.ceil_div(5) {
    waited = min(5 * step, top)
    limit = widening.after(waited)
    if limit < highest - lowest { continue }
    left.push(point(highest - limit, waited, top))
    right.push(point(lowest + limit, waited, top))
  }

  (left + right.reversed()).join(" ")
}

// From 1 as something happens, down to 0 when it's no longer drawn.
fn glow(since: Seconds) -> F64 { 1.0 - F64(session.now - since) / F64(afterglow) }

// A new match joins its players up, where they were when it formed.
view Constellation(matchup: Match) {
  live points = star_points(matchup)

  <g class="constellation" style.opacity={glow(matchup.formed_at)}>
    <polyline points={@points.join(" ")}/>
    <path d={@points.map(at => "M{at}h0").join("")}/>
  </g>
}

fn star_points(matchup: Match) -> List<Text> {
  var stars = List<(Seconds, Int)>()
  for entry in matchup.entries {
    for member in entry.party.members {
      stars.push((entry.party.waited(matchup.formed_at), member.skill))
    }
  }

  stars.sorted().map(((waited, skill)) => point(skill, waited, @top))
}

// The queue's table has the same buttons, so these are left out of the keyboard's path.
view Stars(party: Party) {
  live left = across(party.lowest_skill())
  live width = across(party.highest_skill()) - @left
  live name = words.party_name(party)
  live is_followed = session.followed_while_waiting?.id == party.id
  live is_no_help =
    session.diagnosis_of_followed is some(:short(best)) and not best.companions.has(party.id)

  <button
    class="plain party home-{party.home.name}"
    tabindex="-1"
    aria-label={@name}
    aria-pressed={@is_followed}
    class.faded={@is_no_help and not @is_followed}
    data-tip="{@name} · {party.home.label}"
    style.left="{@left}%"
    style.width="{@width}%"
    style.top="{down(party.waited(session.now), @top)}%"
    on.click={session.ask_about(party.id)}
  >
    for seat, member in party.members key seat {
      <span
        class="star"
        style.left="{100.0 * (across(member.skill) - @left) / max(@width, 0.01)}%"
      ></span>
    }
  </button>
}

view Legend() {
  <ul class="legend">
    for region in Region.all {
      <li><span class="dot home-{region.name}"></span>{region.label}</li>
    }
    <li><span class="key-friends"></span>"friends"</li>
    <li><span class="key-match"></span>"new match"</li>
    <li><span class="key-loss">"×"</span>"gave up"</li>
    <li>
      <span class="key-cone"></span>
      if session.followed_while_waiting is some(party) {
        "skills that {words.party_name(party)} will accept"
      } else {
        "skills that a {middle} player accepts"
      }
    </li>
  </ul>
}
