import test_tabs { css, open_tab, wait }

import ./views/readings { clock }

with test_tabs

test "the clock runs at the chosen speed, pauses and steps" {
  tab = open_tab("/")
  expect clock(tab) == ["Day 1", "23:00", ":00"]
  wait(3.2s)
  tab.click("Pause")
  wait(5s)
  expect clock(tab) == ["Day 1", "23:00", ":30"]
  tab.click("5 seconds")
  tab.click("60×")
  wait(1.06s)
  expect clock(tab) == ["Day 1", "23:01", ":35"]
}

test "a skip lands on its time, and leaves the clock paused" {
  tab = open_tab("/")
  tab.click("Next midnight")
  wait(2s)
  expect clock(tab) == ["Day 2", "00:00", ":00"]
  tab.click("1 hour")
  wait(2s)
  expect clock(tab) == ["Day 2", "01:00", ":00"] and tab.is_visible("Play")
}

test "Pause interrupts a skip" {
  set_time_limit(120s)
  tab = open_tab("/")
  tab.click("Next midnight")
  wait(1s)
  tab.click("Next midnight")
  tab.click("Pause")
  stopped_at = clock(tab)
  wait(2s)
  expect clock(tab) == stopped_at and stopped_at[0] == "Day 2"
}

test "the keys run the clock and ask about the longest wait, except in a text field" {
  tab = open_tab("/")
  for key in ["p", "s", "s"] { tab.press(key) }
  expect clock(tab) == ["Day 1", "23:00", ":10"]
  longest = tab.texts(css(".longest strong"))[0]
  tab.press("w")
  expect tab.texts(css(".who h2")) == [longest]
  tab.press("escape")
  expect tab.is_visible("Why are they still waiting?")
  tab.press_in(css("input[type=search]"), "p")
  expect tab.is_visible("Play")
  tab.click("Help")
  expect tab.is_visible("Skip to the next midnight")
}

test "the page fits a phone, a tablet and a laptop" {
  set_time_limit(120s)
  tab = open_tab("/")
  tab.press("w")
  for width in [360, 900, 1280] {
    tab.resize(width, 800)
    expect not tab.overflows_horizontally(css("html"))
  }
}

test "no mix of clicks and typing breaks the page" {
  set_time_limit(180s)
  tab = open_tab("/")
  tab.set_frame_rate(4)
  tab.run_random_steps(60)
}
