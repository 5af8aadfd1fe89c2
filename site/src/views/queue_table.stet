// Everyone who's waiting, to sort, search and ask about.
import fields
import extra/data_table

import ../explanations
import ../rules/lobby { Lobby }
import ../rules/party { Party }
import ../rules/world { Seconds }
import ../session
import ../words

data Row {
  id: Int,
  players: Text,
  home: Text,
  modes: Text,
  skill: Int,
  waited: Seconds,
  reason: Text,
}

Row is fields.Fields

fn row_for(party: Party, lobby: Lobby) -> Row {
  Row {
    id: party.id,
    players: List.filled_by(party.size(), seat => words.player_name(party.id, seat)).join(", "),
    home: party.home.label,
    modes: lobby.policy.queues_of(party).map(mode => lobby.policy.design.name_of(mode)).join(", "),
    skill: party.average_skill(),
    waited: party.waited(lobby.now),
    // Explaining everyone is most of a frame's work, and nobody could read it at that speed.
    reason: if session.is_racing {
      "…"
    } else {
      explanations.headline(session.survey.diagnose(party), lobby.policy.design)
    },
  }
}

pub view QueueTable() {
  var query = data_table.Query { page_size: 10 }

  live rows =
    session.lobby.waiting.map((_, party) => row_for(party, session.lobby)).sorted_by(row => row.id)
  live columns = [
    data_table.column("players", "Players"),
    data_table.column("home", "From", filter: true),
    data_table.column("modes", "Queued for"),
    data_table.column("skill", "Skill", numeric: true, searchable: false),
    data_table.column("waited", "Waited", numeric: true, searchable: false),
    data_table.column("reason", "Why", filter: true),
  ]
  live table =
    data_table.table(@rows, row => "{row.id}", @columns, @query, on.query: @query = value)

  <data_table.Toolbar table={@table}/>
  <data_table.Table table={@table} label="Waiting parties" empty="Nobody is waiting.">
    view cell(row, field) {
      match field {
        "players" => <button class="link" on.click={session.ask_about(row.id)}>
          {row.players}
        </button>
        "waited" => "{words.duration(row.waited)}"
        else => "{@table.cell_text(row, field)}"
      }
    }
  </data_table.Table>
  <data_table.Footer table={@table}/>
}
