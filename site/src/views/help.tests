import test_tabs { css }

import ./steps { open_empty_console, open_european_duel }

with test_tabs

test "the help describes the game that's running" {
  set_time_limit(120s)
  tab = open_european_duel()
  tab.click("Help")
  for words in [
    "online game, each alone.",
    "after a wait of 0:30 to 2:00.",
    "Then widen a limit,",
  ] {
    expect tab.has_text(css("dialog"), words)
  }

  tab.click("Done")
  tab.click("New simulation")
  tab.click("Use the sample game")
  tab.type("Players a day at launch", "0")
  tab.type("Least patience", "300")
  tab.click("Start over")
  tab.click("Help")
  for words in ["alone or with friends.", "after a wait of 5:00.", "Then merge a mode or widen"] {
    expect tab.has_text(css("dialog"), words)
  }
}

test "the help opens at its top, and mentions the button" {
  tab = open_empty_console()
  tab.click("Help")
  expect tab.is_focused(css("dialog h2"))
  expect tab.has_text(css("dialog"), "“Queue again”")
}
