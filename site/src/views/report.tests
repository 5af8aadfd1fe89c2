import test_tabs { BrowserTab, css, open_tab }

import ./readings { expect_the_sample_figures }
import ./steps { enter_modes, open_empty_console, open_empty_form, send_party, skip, step }

with test_tabs

test "the days and the regions each have their own totals, beside the launch run's" {
  tab = open_empty_console()
  for _ in 0..2 { send_party(tab, "1500, 1520", home: "Brazil") }
  skip(tab, "Next midnight")
  tab.click("Asia server")
  for _ in 0..2 { send_party(tab, "1500, 1540", home: "Asia") }
  send_party(tab, "100", home: "Brazil")
  skip(tab, "1 hour")

  // With Asia closed they play in Australia, which is 125 ms away, after 65 seconds.
  tab.click("Days")
  expect tab.texts(css("tbody td")) == [
    "Day 2, so far", "5", "20% vs 20%", "1:05 ▲ vs 0:05", "125 ms ▲ vs 25 ms", "40 vs 40",
    "Day 1", "4", "0% vs 0%", "0:05 vs 0:05", "25 ms vs 25 ms", "20 vs 20",
  ]
  tab.click("Regions")
  expect tab.texts(css("tbody td:nth-child(2)")) == ["0", "0", "5", "0", "4", "0"]
  expect tab.texts(css("tbody td:nth-child(3)"))[1..5]
    == ["– vs –", "20% vs 20%", "– vs –", "0% vs 0%"]
}

test "the regions' and the modes' totals forget what's more than a day old" {
  set_time_limit(120s)
  tab = open_empty_console()
  send_party(tab, "1500", home: "US West")
  skip(tab, "Next midnight")
  send_party(tab, "1500")
  tab.click("Regions")
  for _ in 0..23 { skip(tab, "1 hour") }
  expect tab.texts(css("tbody td:nth-child(2)"))[..2] == ["0", "1"]
  tab.click("Modes")
  expect tab.texts(css("tbody td:nth-child(2)")) == ["1", "0", "0", "0"]
}

test "each hour's figures can be read with only a keyboard" {
  tab = open_empty_console()
  tab.click("US East server")
  for _ in 0..2 { send_party(tab, "1500, 1540") }
  send_party(tab, "100")
  skip(tab, "1 hour")
  tab.focus("Waiting")
  for _ in 0..2 { tab.press("right") }
  expect tab.texts(css("tbody td:first-child"))
    == [23, 22, 21, 20, 19, 18].map(number => "Day 1, {number}:00")
  expect tab.texts(css("tbody tr:first-child td"))[1..]
    == ["5", "20% vs 20%", "0:25 ▲ vs 0:05", "85 ms ▲ vs 25 ms", "40 vs 40"]
}

test "the modes' totals go by what each party chose first, whatever it played" {
  set_time_limit(120s)
  tab = open_empty_console()
  tab.type("Siege queue", "Merged into Duos")
  send_party(tab, "1500, 1500", mode: "Siege 5v5")
  send_party(tab, "1500, 1500")
  send_party(tab, "1500, 1500, 1500, 1500, 1500", mode: "Siege 5v5")
  step(tab, 300)
  tab.click("Modes")
  expect tab.texts(css("tbody td")) == [
    "Duos", "2", "0% ▼ vs 100%", "0:05 vs –", "25 ms vs –", "0 vs –",
    "Arena", "0", "– vs –", "– vs –", "– vs –", "– vs –",
    "Payload", "0", "– vs –", "– vs –", "– vs –", "– vs –",
    "Siege", "7", "71% ▼ vs 100%", "0:05 vs –", "25 ms vs –", "0 vs –",
  ]
}

test "with all of the defaults, the days list today only from 01:00, and the modes add up" {
  set_time_limit(120s)
  tab = open_tab("/")
  tab.click("New simulation")
  tab.click("Start over")
  expect_the_sample_figures(tab)
  tab.click("Days")
  expect tab.texts(css("tbody td:first-child")) == ["Day 1, so far"]
  skip(tab, "Next midnight")
  expect tab.texts(css("tbody td")) == ["Day 1", "19,150", "9%", "1:08", "65 ms", "225"]
  tab.click("Modes")
  players =
    tab.texts(css("tbody td:nth-child(2)")).filter_map(cell => cell.replace(",", "").to_int())
  expect players.size == 4 and players.sum() == 19_150
  tab.click("Days")
  step(tab, 5)
  expect tab.texts(css("tbody td:first-child")) == ["Day 1"]
  skip(tab, "1 hour")
  expect tab.texts(css("tbody td:first-child")) == ["Day 2, so far", "Day 1"]
}

// Presses a column's heading, and reads each row's name with its cell in that column.
fn rows_sorted_by(tab: BrowserTab, column: Str) -> List<Text> {
  tab.click(css("th button", text: column))
  place = tab.texts(css("thead th")).find(column) else panic("no column is headed {column}")
  names = tab.texts(css("tbody td:first-child"))
  cells = tab.texts(css("tbody td:nth-child({place + 1})"))
  List.filled_by(names.size, at => "{names[at]}: {cells[at]}")
}

test "a measure sorts by its number, and the regions with no players come last" {
  set_time_limit(120s)
  tab = open_empty_console()
  for (skills, home, ping) in [
    ("1500, 1500", "US East", 40), ("1500, 1600", "Europe", 9), ("1500, 1520", "Asia", 100),
  ] {
    for _ in 0..2 { send_party(tab, skills, home: home, ping: ping) }
  }

  step(tab, 60)
  tab.click("Regions")
  expect rows_sorted_by(tab, "Average ping")
    == ["Europe: 9 ms", "US East: 40 ms", "Asia: 100 ms", "US West: –", "Brazil: –", "Australia: –"]
  expect rows_sorted_by(tab, "Average ping")
    == ["Asia: 100 ms", "US East: 40 ms", "Europe: 9 ms", "US West: –", "Brazil: –", "Australia: –"]
  expect rows_sorted_by(tab, "Skill spread")
    == ["US East: 0", "Asia: 20", "Europe: 100", "US West: –", "Brazil: –", "Australia: –"]
}

test "two modes whose names are drawn alike each have their own row" {
  set_time_limit(120s)
  tab = open_empty_form()
  enter_modes(tab, [("קרב", 1), ("קר\u{2069}ב", 2)])
  tab.click("Start over")
  send_party(tab, "1500, 1500", mode: "second")
  tab.click("Modes")
  expect tab.texts(css("tbody td:first-child")) == List.filled(2, "\u{2068}קרב\u{2069}")
  expect tab.texts(css("tbody td:nth-child(2)")) == ["0", "2"]
}
