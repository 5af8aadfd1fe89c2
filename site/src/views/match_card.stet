// A match's two teams, with each player's skill gap and ping beside the limit that they had then.
import ../rules/fairness { Match, Team }
import ../rules/party { Party }
import ../words

pub view MatchCard(matchup: Match) {
  <div class="match">
    for team in Team.all {
      <div class="team team-{team.name}">
        <p class="heading">
          <strong>"{team.label} team"</strong>
          <span>"{matchup.average_skill(team)}"</span>
          <span>"gap / limit"</span>
          <span>"ping / limit"</span>
        </p>
        for party in matchup.parties(team) { <Members party={party} matchup={matchup}/> }
      </div>
    }
  </div>
}

view Members(party: Party, matchup: Match) {
  live waited = party.waited(matchup.formed_at)

  <ul class="members home-{party.home.name}" aria-label="A party from {party.home.label}">
    for seat, member in party.members key seat {
      <li>
        <span>{words.player_name(party.id, seat)}</span>
        <span>"{member.skill}"</span>
        <span>
          "{matchup.widest_gap_from(member.skill)} / {matchup.policy.skill.after(@waited)}"
        </span>
        <span>"{member.ping_to(matchup.server)} / {matchup.policy.ping.after(@waited)}"</span>
      </li>
    }
  </ul>
}
