import test_tabs { open_tab, wait }

import ./simulation/audience { Audience }
import ./stopwatch { Stopwatch }
import ./views/readings { clock, note_under }
import ./views/steps { SlowStopwatch, link_to }

with test_tabs, Stopwatch = SlowStopwatch { step: 1 }

test "the page answers while a game runs up, and nothing can disturb the run" {
  set_time_limit(120s)
  tab = open_tab(link_to(Audience { daily_players: 300 }))
  expect tab.is_visible("Running launch night, up to 23:00…")
  expect ["5 seconds", "1 hour", "Next midnight", "Test party"].all(label => tab.is_disabled(label))
  for key in ["s", "h", "m", "w", "p"] { tab.press(key) }
  tab.click("Help")
  tab.click("Done")
  expect tab.is_visible("Running launch night, up to 23:00…") and tab.is_visible("Play")
  wait(5s)
  expect clock(tab) == ["Day 1", "23:00", ":00"]
  expect tab.is_visible("Why are they still waiting?") and not tab.is_disabled("Test party")
}

test "a run-up gives way to a new simulation" {
  set_time_limit(120s)
  tab = open_tab(link_to(Audience { daily_players: 3000 }))
  tab.click("New simulation")
  expect tab.value("Players a day at launch") == "3000"
  tab.type("Players a day at launch", "0")
  expect tab.is_visible("Running launch night, up to 23:00…")
  tab.click("Start over")
  wait(5s)
  expect clock(tab) == ["Day 1", "23:00", ":00"]
  expect note_under(tab, "Still playing") == "0 joins an hour"
}
