// The numbers behind the timeline.
import ./measure { Measure }
import ./rules/world { Seconds, hour }
import ./simulation/audience { launch_time }
import ./simulation/simulation { Simulation }

const fewest_hours = 31
const most_hours = 7 * 24

pub data Column { key start: Seconds, joined: Int, real: Int?, launch: Int? }

pub data Chart {
  // The time that it covers. That's up to a week, and at first some of it is still to come.
  start: Seconds,
  end: Seconds,
  // One for each hour that has ended.
  columns: List<Column>,
  // The values at the top of the chart, for the lines and for the bars.
  top: Int,
  most_joined: Int,
}

// The number of the earliest hour that's shown.
pub fn first_hour(now: Seconds) -> Int { max(launch_time / hour, now / hour + 1 - most_hours) }

pub fn Chart.new(simulation: Simulation, measure: Measure) -> Chart {
  this_hour = simulation.now() / hour
  first = first_hour(simulation.now())
  var columns = List<Column>(), highest = 0, most_joined = 0
  for number in first..this_hour {
    tally = simulation.real_run.ledger.between(number, number + 1)
    column = Column {
      start: number * hour,
      joined: tally.joined,
      real: measure.of(tally),
      launch: if simulation.launch_run is some(run) {
        measure.of(run.ledger.between(number, number + 1))
      } else {
        none
      },
    }

    highest = max(highest, max(column.real else 0, column.launch else 0))
    most_joined = max(most_joined, column.joined)
    columns.push(column)
  }

  step = round_number(measure)
  end = max(this_hour + 1, first + fewest_hours) * hour
  Chart {
    start: first * hour,
    end,
    columns,
    top: max(1, highest.ceil_div(step)) * step,
    most_joined,
  }
}

table round_number(measure: Measure) -> Int {
  :gave_up => 20
  :wait    => 60
  :ping    => 40
  :spread  => 100
}

// As a percentage of the chart's width.
pub fn Chart.across(self, time: Seconds) -> F64 { 100.0 * F64(time - @start) / F64(@end - @start) }

// An SVG path in a box of 100 by 100. It has a gap for any hour that has no value.
pub fn Chart.line(self, value_of: fn(Column) -> Int?) -> Text {
  var path = "", is_drawing = false
  for column in @columns {
    value = value_of(column) else {
      is_drawing = false
      continue
    }

    down = 100.0 - 100.0 * F64(value) / F64(@top)
    point = "{@across(column.start + hour / 2).to_fixed(1)},{down.to_fixed(1)}"

    // The line of no length makes a lone hour show as a dot.
    path.add(if is_drawing { "L{point}" } else { "M{point}h0" })
    is_drawing = true
  }

  path
}
