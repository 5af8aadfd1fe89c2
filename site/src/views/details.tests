import test_tabs { css, open_tab, wait }

import ../stopwatch { Stopwatch }
import ./steps { SlowStopwatch, open_empty_console, send_party, skip, step }

with test_tabs

test "the queue's table lists each party, and any member can be found and asked about" {
  tab = open_empty_console()
  send_party(tab, "1500, 1600", home: "Asia", mode: "Siege 5v5")
  step(tab, 65)
  send_party(tab, "900")
  expect tab.texts(css("tbody td")) == [
    "FeralGecko7, GlumHeron8", "Asia", "Siege", "1550", "1:05", "Too few want Siege",
    "KeenLynx12", "US East", "Duos", "900", "0:00", "Too few want Duos",
  ]
  tab.type(css("input[type=search]"), "glumheron")
  wait(1s)
  tab.click(css("tbody button"))
  expect tab.texts(css(".who h2")) == ["FeralGecko7 +1"] and tab.is_focused(css("#why"))
}

test "the queue's reasons come back as soon as a race is paused" {
  tab = open_empty_console()
  send_party(tab, "900")
  tab.click("1000×")
  expect tab.texts(css("tbody td:last-child")) == ["…"]
  tab.click("Pause")
  expect tab.texts(css("tbody td:last-child")) == ["Too few want Duos"]
}

test "a match shows the limits that it formed under, even after the settings change" {
  tab = open_empty_console()
  tab.click("Matches")
  expect tab.is_visible("No match is being played.")
  send_party(tab, "1500, 1540")
  step(tab, 10)
  send_party(tab, "1400, 1440", home: "US West")

  // US West's server comes within the first party's limit before US East's comes within the
  // second's.
  step(tab, 15)
  expect tab.texts(css("tbody td"))
    == ["Match 1", "23:00", "Duos 2v2", "US West", "0:25", "140", "100", "85 ms"]
  tab.type("Ping limit stops at", "10")
  tab.click("Match 1")
  expect tab.texts(css("dialog li span:last-child")) == ["85 / 85", "85 / 85", "25 / 75", "25 / 75"]
  tab.click("Done")
  skip(tab, "1 hour")
  expect tab.is_visible("No match is being played.")
}

test "the queue can be filtered to those whom the next round passes over" {
  set_time_limit(120s)
  tab = open_empty_console()
  for skill in ["1500", "1600", "1510", "1520", "1530"] { send_party(tab, skill) }
  tab.click(css(".details button:not(th *)", text: "Why"))
  tab.click("Others get the next match")
  expect tab.texts(css("tbody td"))
    == ["KeenLynx12", "US East", "Duos", "1600", "0:00", "Others get the next match"]
}

test "Escape closes a table's filter, and leaves the answer open" {
  tab = open_empty_console()
  send_party(tab, "1500")
  tab.click("Filter by From")
  expect tab.is_visible(css("[popover] input[aria-label='US East']"))
  tab.press("escape")
  expect not tab.is_visible(css("[popover] input[aria-label='US East']"))
  expect tab.texts(css(".who h2")) == ["FeralGecko7"]
}

test "whichever popup is open, Escape closes it first, and only then the answer" {
  set_time_limit(120s)
  tab = open_empty_console()
  send_party(tab, "1500")
  for sheet in ["Waiting", "Matches"] {
    tab.click(sheet)
    openers = tab.texts(css("button[popovertarget]"))
    expect openers.size == 3
    for label in openers {
      for has_moved_on in [false, true] {
        tab.press("w")
        tab.click(css("button[popovertarget]", text: label))
        if has_moved_on { tab.focus("5 seconds") }
        expect tab.count(css(":popover-open:not(.toasts)")) == 1
        tab.press("escape")
        expect tab.count(css(":popover-open:not(.toasts)")) == 0 and tab.count(css(".who")) == 1
        tab.press("escape")
        expect tab.count(css(".who")) == 0
      }
    }
  }
}

test "Escape in the search box is left to the box" {
  tab = open_empty_console()
  send_party(tab, "1500")
  tab.type(css("input[type=search]"), "gecko")
  tab.press_in(css("input[type=search]"), "escape")
  expect tab.count(css(".who")) == 1
}

test "a match can be found by its name" {
  tab = open_empty_console()
  for _ in 0..4 { send_party(tab, "1500, 1500", ping: 40) }
  step(tab, 5)
  tab.click("Matches")
  tab.type(css("input[type=search]"), "Match 1")
  wait(1s)
  expect tab.texts(css("tbody button")) == ["Match 1"]
}

test "in each table that has a search, a row is found by the name that it shows" {
  set_time_limit(120s)
  tab = open_tab("/")
  tab.click("Pause")
  var searched = 0
  for sheet in Sheet.all {
    tab.click(sheet.label)
    if tab.count(css("input[type=search]")) == 0 { continue }
    for name in tab.texts(css("tbody td:first-child")) {
      tab.type(css("input[type=search]"), name)
      wait(1s)
      expect tab.texts(css("tbody td:first-child")).has(name)
      searched += 1
    }
  }

  expect searched == 20
}

test "reasons that take a while are filled in from the longest wait, and are never out of date"
    with Stopwatch = SlowStopwatch { step: 50 } {
  set_time_limit(120s)
  tab = open_tab("/")
  tab.click("Pause")
  wait(2s)
  expect not tab.texts(css("tbody td:last-child")).has("…")
  tab.set_frame_rate(1)
  tab.type("Ping limit stops at", "0")
  reasons = tab.texts(css("tbody td:last-child"))
  expect reasons[0] == "No server is near enough" and reasons[9] == "…"
  expect reasons.all(reason => reason == reasons[0] or reason == "…")
  wait(10s)
  expect tab.texts(css("tbody td:last-child")) == List.filled(10, reasons[0])
}
