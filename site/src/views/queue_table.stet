// Everyone who's waiting, to sort, search and ask about.
import fields
import extra/data_table

import ../explanations
import ../rules/lobby { Lobby }
import ../rules/party { Party }
import ../rules/world { Seconds }
import ../session
import ../stopwatch { frame_deadline, has_passed }
import ../words

data Row {
  id: Int,
  players: Text,
  home: Text,
  modes: Text,
  skill: Int,
  waited: Seconds,
  reason: Text,
}

Row is fields.Fields

fn row_for(party: Party, lobby: Lobby, reason: Text?) -> Row {
  Row {
    id: party.id,
    players: List.filled_by(party.size(), seat => words.player_name(party.id, seat)).join(", "),
    home: party.home.label,
    modes: lobby.policy.queues_of(party)
      .map(mode => words.mode_name(mode, lobby.policy.design))
      .join(", "),
    skill: party.average_skill(),
    waited: party.waited(lobby.now),
    reason: reason else "…",
  }
}

pub view QueueTable() {
  var query = data_table.Query { page_size: 10 }
  var reasons = Map<Int, Text>()

  // A long queue takes seconds to explain, so it's done a frame at a time, from the longest wait.
  task explain {
    restart on session.lobby, session.is_racing

    // Explaining everyone is most of a frame's work, and nobody could read it at that speed.
    @reasons = Map()
    if session.is_racing { return }
    var deadline = frame_deadline()
    for party in session.lobby.waiting.values() {
      @reasons[party.id] = explanations.headline(session.survey.diagnose(party), session.design)
      if has_passed(deadline) {
        _ = await Window.next_frame()
        deadline = frame_deadline()
      }
    }
  }

  live rows =
    session.lobby.waiting.map((id, party) => row_for(party, session.lobby, @reasons.get(id)))
  live columns = [
    data_table.column("players", "Players"),
    data_table.column("home", "From", filter: true),
    data_table.column("modes", "Queued for"),
    data_table.column("skill", "Skill", numeric: true, searchable: false),
    data_table.column("waited", "Waited", numeric: true, searchable: false),
    data_table.column("reason", "Why", filter: true),
  ]
  live table =
    data_table.table(@rows, row => "{row.id}", @columns, @query, on.query: @query = value)

  <data_table.Toolbar table={@table}/>
  <data_table.Table table={@table} label="Waiting parties" empty="Nobody is waiting.">
    view cell(row, field) {
      match field {
        "players" => <button class="link" on.click={session.ask_about(row.id)}>
          {row.players}
        </button>
        "waited" => "{words.duration(row.waited)}"
        else => "{@table.cell_text(row, field)}"
      }
    }
  </data_table.Table>
  <data_table.Footer table={@table}/>
}
