// The ledger's totals, by hour, day, region or mode.
import fields
import extra/data_table

import ../chart
import ../measure { Measure }
import ../rules/world { Mode, Region, hour }
import ../session
import ../simulation/ledger { Group, Tally }
import ../words
import ./figures { Versus }

data Row {
  // The table sorts its rows by this, and tells them apart by it.
  name: Text,
  // The name as it's drawn.
  title: Text,
  joined: Int,
  real: Measures,
  launch: Measures?,
}

Row is fields.Fields

// One run's value of each Measure. The table can sort only by a record's field, so each has one,
// under its own name.
data Measures { gave_up: Int?, wait: Int?, ping: Int?, spread: Int? }

Measures is fields.Fields

fn Measures.new(tally: Tally) -> Measures {
  Measures {
    gave_up: Measure.gave_up.of(tally),
    wait: Measure.wait.of(tally),
    ping: Measure.ping.of(tally),
    spread: Measure.spread.of(tally),
  }
}

table Measures.get(self, measure: Measure) -> Int? {
  _ | :gave_up => @gave_up
  _ | :wait    => @wait
  _ | :ping    => @ping
  _ | :spread  => @spread
}

fn field_of(measure: Measure) -> Text { "real.{measure.name}" }

fn row_for(name: Str, first_hour: Int, end_hour: Int, group: Group = :everyone) -> Row {
  real = session.current.real_run.ledger.between(first_hour, end_hour, group: group)
  launch =
    session.current.launch_run.map(run => run.ledger.between(first_hour, end_hour, group: group))
  Row {
    name,
    title: name,
    joined: real.joined,
    real: Measures(real),
    launch: launch.map(tally => Measures(tally)),
  }
}

// The hours that the chart shows, with the latest first.
pub view Hours() {
  live this_hour = session.now / hour
  live rows = List.filled_by(
    @this_hour - chart.first_hour(session.now),
    ago => hour_row(@this_hour - 1 - ago),
  )

  <Report label="Hour" rows={@rows}/>
}

fn hour_row(number: Int) -> Row {
  row_for(words.day_and_clock(number * hour), number, number + 1)
}

// Today is listed from 01:00. Before that it has mostly the ends of yesterday's waits.
pub view Days() {
  live latest = words.day_number(session.now - hour)
  live rows = List.filled_by(@latest, ago => day_row(@latest - ago))

  <Report label="Day" rows={@rows}/>
}

fn day_row(number: Int) -> Row {
  is_over = number < words.day_number(session.now)
  row_for("Day {number}{if is_over { "" } else { ", so far" }}", 24 * (number - 1), 24 * number)
}

fn past_day_row(name: Str, group: Group) -> Row {
  end = session.now / hour + 1
  row_for(name, end - 24, end, group: group)
}

pub view Regions() {
  live rows = Region.all.map(region => past_day_row(region.label, :from(region)))

  <p class="muted">"By where the players live, over this hour and the 23 before it."</p>
  <Report label="Region" rows={@rows}/>
}

// The row's name is the mode's as it was typed, since `mode_name` can write two names alike.
fn mode_row(mode: Mode) -> Row {
  row = past_day_row(session.design.name_of(mode), :choosing(mode))
  Row { ..row, title: words.mode_name(mode, session.design) }
}

pub view Modes() {
  live rows = session.design.modes().map(mode => mode_row(mode))

  <p class="muted">
    "By the mode that each party chose first, whatever they played, over this hour and the 23 before it."
  </p>
  <Report label="Mode" rows={@rows}/>
}

view Report(label: Str, rows: List<Row>) {
  live columns = [
    data_table.column("name", label),
    data_table.column("joined", "Players", numeric: true),
  ] + Measure.all.map(measure => data_table.column(field_of(measure), measure.label, numeric: true))
  live table = data_table.table(rows, row => row.name, @columns)

  <data_table.Table table={@table} label="Totals by {label}">
    view cell(row, field) {
      if Measure.all.first_where(choice => field_of(choice) == field) is some(measure) {
        real = row.real.get(measure)
        <span>
          "{measure.written(real)}"
          if row.launch is some(launch) {
            " " <Versus measure={measure} real={real} launch={launch.get(measure)}/>
          }
        </span>
      } else if field == "joined" {
        "{row.joined.with_commas()}"
      } else {
        "{row.title}"
      }
    }
  </data_table.Table>
  if @table.page_count > 1 { <data_table.Footer table={@table}/> }
  if session.current.launch_run is not none {
    <small class="muted">
      "Each “vs” is what the same players would have had with the launch settings left alone."
    </small>
  }
}
