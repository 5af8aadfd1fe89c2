// Where night has fallen, and which servers each region's players have been sent to.
import math { tau }

import ../rules/lobby { Lobby }
import ../rules/world { Region, Seconds, day, hour }
import ../session

// A "#" for each square of land, 4 degrees on a side, from 180° west and 76° north.
const land: [u8] = embed "land.txt"
const columns = 90
const meridians: List<Text> = List.filled_by(columns, dots_in_column)

fn dots_in_column(column: Int) -> Text {
  var path = ""
  for row, line in land.utf8_lossy().lines() {
    if line[column] == '#' { path.add("M{column} {row}h0") }
  }

  path
}

// In the same squares.
table place(region: Region) -> (F64, F64) {
  :us_west   => (14.5, 8.5)
  :us_east   => (25.5, 8.8)
  :brazil    => (33.0, 24.0)
  :europe    => (46.7, 6.0)
  :asia      => (79.3, 9.6)
  :australia => (82.0, 26.8)
}

// From 0 at night to 1 by day. The studio's clock is the sun's in the column at 75° west.
fn daylight(column: Int, now: Seconds) -> F64 {
  solar_time = now + (column - 26) * day / columns
  (0.5 - 2.5 * (tau * F64(solar_time % day) / F64(day)).cos()).clamp(0.0, 1.0)
}

// The players from one region who are in a match on one server.
data Flow { home: Region, server: Region, players: Int }

fn flows_in(lobby: Lobby) -> List<Flow> {
  var counts = Map<(Region, Region), Int>()
  for _, matchup in lobby.playing {
    for entry in matchup.entries {
      counts.get_or_insert((entry.party.home, matchup.server), 0) += entry.party.size()
    }
  }

  counts.map(((home, server), players) => Flow { home, server, players })
}

// It bends to one side, so that the flows in opposite directions don't cover each other.
fn arc(flow: Flow) -> Text {
  ((x1, y1), (x2, y2)) = (place(flow.home), place(flow.server))
  bend = ((x1 + x2) / 2.0 + (y2 - y1) * 0.16, (y1 + y2) / 2.0 - (x2 - x1) * 0.16)
  "M{x1} {y1}Q{bend.0.to_fixed(1)} {bend.1.to_fixed(1)} {x2} {y2}"
}

pub view WorldMap() {
  live flows = flows_in(session.lobby)
  live abroad = @flows.filter(flow => flow.home != flow.server)

  // The light moves too slowly to be worth drawing each round.
  live light_time = session.now - session.now % (hour / 6)

  <section class="panel" aria-label="Who plays where">
    <header>
      <h2>"Who plays where"</h2>
      <p class="abroad">
        "{@abroad.sum(flow => flow.players)} of {@flows.sum(flow => flow.players)} are on another region's server"
      </p>
    </header>
    <svg viewBox="2 -1.5 89 35" role="img" aria-label="A map of the servers">
      for column, dots in meridians key column {
        <path class="land" d={dots} opacity={0.16 + 0.44 * daylight(column, @light_time)}/>
      }
      for flow in @abroad key (flow.home, flow.server) {
        <path
          class="flow-line home-{flow.home.name}"
          d={arc(flow)}
          stroke-width={0.13 * F64(flow.players).sqrt()}
        />
      }
      for server in Region.all {
        <Server
          server={server}
          players={@flows.filter(flow => flow.server == server).sum(flow => flow.players)}
        />
      }
    </svg>
  </section>
}

view Server(server: Region, players: Int) {
  live is_open = session.lobby.policy.is_open(server)
  live radius = 0.9 + 0.13 * F64(players).sqrt()

  <g
    class="server home-{server.name}"
    class.closed={not @is_open}
    transform="translate({place(server).0} {place(server).1})"
  >
    <circle r={@radius}/>
    <text y={@radius + 2.8}>
      if @is_open or players > 0 { "{players}" } else { "closed" }
    </text>
  </g>
}
