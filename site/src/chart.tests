import ./rules/samples { party_of }
import ./rules/world { day }
import ./simulation/audience { Audience }

test "an hour with no matches leaves a gap in the line" {
  var simulation = Simulation(Audience { daily_players: 0 })
  for number in [18, 19, 21] {
    simulation.advance_to(number * hour)
    for _ in 0..2 { _ = simulation.send_in(party_of([1500, 1500 + number])) }
  }

  simulation.advance_to(22 * hour + 5)
  chart = Chart(simulation, :spread)
  expect chart.columns.map(column => column.joined) == [4, 4, 0, 4]
  expect chart.line(column => column.real) == "M1.6,82.0h0L4.8,81.0M11.3,79.0h0"
  expect chart.line(column => column.launch) == ""
}

test "a long run shows its latest week" {
  var simulation = Simulation(Audience { daily_players: 0 })
  simulation.advance_to(8 * day)
  chart = Chart(simulation, :wait)
  expect (chart.start, chart.end) == (day + hour, 8 * day + hour) and chart.columns.size == 167
}

test "the busiest hour is one that really happened" {
  var simulation = Simulation(Audience { daily_players: 0 })
  joins = [each(0..3), each(0..3)]
  for count in joins {
    for _ in 0..count { _ = simulation.send_in(party_of([1500])) }
    simulation.advance_to(simulation.now() + hour)
  }

  expect Chart(simulation, :wait).most_joined == joins.max()
}
