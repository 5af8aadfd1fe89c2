// The matches that are being played, each of which can be opened to check its limits.
import fields
import extra/data_table
import widgets/dialog

import ../rules/fairness { Match }
import ../rules/world { Seconds }
import ../session
import ../words
import ./match_card { MatchCard }

data Row {
  number: Int,
  name: Text,
  formed_at: Seconds,
  mode: Text,
  server: Text,
  longest_wait: Seconds,
  spread: Int,
  lead: Int,
  worst_ping: Int,
}

Row is fields.Fields

fn row_for(number: Int, matchup: Match) -> Row {
  parties = matchup.entries.map(entry => entry.party)
  Row {
    number,
    name: "Match {number}",
    formed_at: matchup.formed_at,
    mode: words.mode_title(matchup.mode, matchup.policy.design),
    server: matchup.server.label,
    longest_wait: parties.map(party => party.waited(matchup.formed_at)).max()
      else panic("a match has players"),
    spread: matchup.skill_spread(),
    lead: (matchup.average_skill(:gold) - matchup.average_skill(:teal)).abs(),
    worst_ping: parties.map(party => party.worst_ping(matchup.server)).max()
      else panic("a match has players"),
  }
}

pub view MatchTable() {
  // This is a copy, so that it stays open after the match has ended.
  var opened: Match? = none
  var query = data_table.Query { page_size: 10 }

  live rows = session.lobby.playing.map(row_for).sorted_by(row => -row.number)
  live columns = [
    data_table.column("name", "Match"),
    data_table.column("formed_at", "Formed", searchable: false),
    data_table.column("mode", "Mode", filter: true),
    data_table.column("server", "Server", filter: true),
    data_table.column("longest_wait", "Longest wait", numeric: true, searchable: false),
    data_table.column("spread", "Skill spread", numeric: true),
    data_table.column("lead", "Gap between teams", numeric: true),
    data_table.column("worst_ping", "Worst ping", numeric: true),
  ]
  live table =
    data_table.table(@rows, row => "{row.number}", @columns, @query, on.query: @query = value)

  <data_table.Toolbar table={@table}/>
  <data_table.Table table={@table} label="Matches being played" empty="No match is being played.">
    view cell(row, field) {
      match field {
        "name" => <button class="link" on.click={@opened = session.lobby.playing.get(row.number)}>
          {row.name}
        </button>
        "formed_at" => "{words.clock(row.formed_at)}"
        "longest_wait" => "{words.duration(row.longest_wait)}"
        "worst_ping" => "{row.worst_ping} ms"
        else => "{@table.cell_text(row, field)}"
      }
    }
  </data_table.Table>
  <data_table.Footer table={@table}/>
  if @opened is some(matchup) {
    <dialog.Dialog aria-label="A match" class="stack" on.close={@opened = none}>
      <h2>
        "{words.mode_title(matchup.mode, matchup.policy.design)} on the {matchup.server.label} server"
      </h2>
      <p class="muted">
        "Each player's ping, and the widest skill gap that they face, beside their limits when it formed."
      </p>
      <MatchCard matchup={matchup}/>
      <button on.click={@opened = none}>"Done"</button>
    </dialog.Dialog>
  }
}
