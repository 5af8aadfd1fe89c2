import test_tabs { css, open_tab }

import ./readings { all_figures, figure, note_under }
import ./steps { open_empty_console, send_party, skip, step }

with test_tabs

test "the figures count players, and average over those who were matched" {
  set_time_limit(120s)
  tab = open_empty_console()

  // Five hours after launch, 0.8 to the power of 5/24 is left.
  expect all_figures(tab) == [
    "Waiting now: 0", "Still playing: 95%", "Gave up: –", "Average wait: –", "Average ping: –",
    "Skill spread: –",
  ]

  // These meet at US East after 25 seconds, when the limit reaches US West's 85 ms.
  send_party(tab, "1500, 1540")
  send_party(tab, "1480, 1520", home: "US West")
  send_party(tab, "100")
  expect figure(tab, "Waiting now") == "5"
  step(tab, 300)
  expect all_figures(tab) == [
    "Waiting now: 0",
    "Still playing: 95%",
    "Gave up: 20%",
    "Average wait: 0:25",
    "Average ping: 55 ms",
    "Skill spread: 60",
  ]
  expect note_under(tab, "Waiting now") == "4 in matches"
  expect note_under(tab, "Still playing") == "5 joins an hour"
  skip(tab, "1 hour")
  expect all_figures(tab) == [
    "Waiting now: 0", "Still playing: 95%", "Gave up: –", "Average wait: –", "Average ping: –",
    "Skill spread: –",
  ]
}

test "a loss of 100% a day empties the game at launch" {
  set_time_limit(120s)
  tab = open_tab("/")
  tab.click("New simulation")
  tab.type("Audience lost each day, %", "100")
  tab.click("Start over")
  expect figure(tab, "Waiting now") == "0" and figure(tab, "Still playing") == "0%"
  expect note_under(tab, "Still playing") == "0 joins an hour"
  tab.click("Days")
  expect tab.texts(css("tbody td"))[..2] == ["Day 1, so far", "1"]
}
