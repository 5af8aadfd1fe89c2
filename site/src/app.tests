import test_tabs { css, open_tab, wait }

import ./simulation/audience { Audience }
import ./views/readings { clock, figure, note_under, verdict }
import ./views/steps { enter_modes, link_to, open_empty_form, send_party, skip }

with test_tabs

test "README.md's example runs as it's shown" {
  set_time_limit(120s)
  tab = open_tab("/")
  wait(2s)
  tab.click("New simulation")
  tab.click("Start over")
  expect clock(tab) == ["Day 1", "23:00", ":00"] and tab.is_visible("Play")
  expect figure(tab, "Waiting now") == "74"

  tab.click(css(".longest strong", text: "VelvetOtter9 +1"))
  expect tab.is_visible("4:30, with patience for 4:41")
  expect verdict(tab)[0] == "Too few are close in skill"
  expect tab.texts(css(".funnel h3, .seats span:not(.pips)")) == [
    "Their best chance needs 8 players",
    "Could play Payload",
    "24",
    "…can reach US West",
    "12",
    "…close in skill",
    "3",
  ]
  expect tab.texts(css(".outlook, .remedy > *")) == [
    "They give up in 0:15.",
    "Merge Payload into Arena",
    "match in 0:05",
    "Parties of 4 or more won't fit.",
    "Strands 4 waiting players.",
  ]

  tab.click(css(".remedy"))
  expect verdict(tab)[0] == "A match is ready"
  tab.click("5 seconds")
  expect verdict(tab) == ["Matched after 4:35", "Arena 3v3 on the US West server, at 23:00."]

  skip(tab, "1 hour")
  expect figure(tab, "Average wait") == "1:01" and note_under(tab, "Average wait") == "▼ vs 1:15"
  expect figure(tab, "Gave up") == "16%" and note_under(tab, "Gave up") == "▲ vs 11%"
  tab.click("Modes")
  expect tab.texts(css("tbody td:is(:first-child, :nth-child(3))"))[2..6]
    == ["Arena", "3% vs 3%", "Payload", "11% ▲ vs 9%"]
}

test "the clock runs at the chosen speed, pauses and steps" {
  tab = open_tab("/")
  expect clock(tab) == ["Day 1", "23:00", ":00"]
  wait(3.2s)
  tab.click("Pause")
  wait(5s)
  expect clock(tab) == ["Day 1", "23:00", ":30"]
  tab.click("5 seconds")
  tab.click("60×")
  wait(1.06s)
  expect clock(tab) == ["Day 1", "23:01", ":35"]
}

test "a skip lands on its time, and leaves the clock paused" {
  tab = open_tab("/")
  tab.click("Next midnight")
  wait(2s)
  expect clock(tab) == ["Day 2", "00:00", ":00"]
  tab.click("1 hour")
  wait(2s)
  expect clock(tab) == ["Day 2", "01:00", ":00"] and tab.is_visible("Play")
}

test "Pause interrupts a skip" {
  set_time_limit(120s)
  tab = open_tab("/")
  tab.click("Next midnight")
  wait(1s)
  tab.click("Next midnight")
  tab.click("Pause")
  stopped_at = clock(tab)
  wait(2s)
  expect clock(tab) == stopped_at and stopped_at[0] == "Day 2"
}

test "the keys run the clock and ask about the longest wait, except in a text field" {
  tab = open_tab("/")
  for key in ["p", "s", "s"] { tab.press(key) }
  expect clock(tab) == ["Day 1", "23:00", ":10"]
  longest = tab.texts(css(".longest strong"))[0]
  tab.press("w")
  expect tab.texts(css(".who h2")) == [longest]
  tab.press("escape")
  expect tab.is_visible("Why are they still waiting?")
  tab.press_in(css("input[type=search]"), "p")
  expect tab.is_visible("Play")
  tab.click("Help")
  expect tab.is_visible("Skip to the next midnight")
}

test "the page fits a phone, a tablet and a laptop" {
  set_time_limit(120s)
  tab = open_tab("/")
  tab.press("w")
  for width in [360, 900, 1280] {
    tab.resize(width, 800)
    expect not tab.overflows_horizontally(css("html"))
  }
}

test "no mix of clicks and typing breaks the page" {
  set_time_limit(180s)
  tab = open_tab("/")
  tab.set_frame_rate(4)
  tab.run_random_steps(60)
}

test "the longest names and the largest teams fit a phone, a tablet and a laptop" {
  set_time_limit(120s)
  (wide, wider) = ("M".repeat(16), "W".repeat(16))
  tab = open_empty_form()
  enter_modes(tab, [(wide, 1), (wider, 6)])
  tab.click("Start over")
  for _ in 0..2 { send_party(tab, "1500", mode: "{wider} 6v6") }
  for width in [320, 900, 1280] {
    tab.resize(width, 800)
    for part in ["html", ".settings", ".why", ".remedy", ".seats:first-of-type"] {
      expect not tab.overflows_horizontally(css(part))
    }
  }
}

test "the form closes for another seed too, in a game that opens at once" {
  set_time_limit(120s)
  tab = open_empty_form()
  tab.click("Start over")
  first = tab.address()
  tab.click("New simulation")
  tab.type("Seed", "2")
  tab.click("Start over")
  tab.click("Test party")
  tab.visit(first)
  expect tab.count(css("dialog")) == 0 and tab.is_visible("Why are they still waiting?")
  tab.click("Test party")
  expect tab.count(css("dialog")) == 1
  tab.back()
  expect tab.count(css("dialog")) == 0 and tab.address() != first
}

test "another simulation closes New simulation and drops its typing, and closes the help" {
  set_time_limit(120s)
  tab = open_empty_form()
  tab.type("Seed", "2")
  tab.click("Start over")
  tab.click("New simulation")
  tab.type("Mode 1 name", "Mine")
  tab.visit(link_to(Audience { daily_players: 0, seed: 1 }))
  expect tab.count(css("dialog")) == 0
  tab.click("New simulation")
  expect tab.value("Seed") == "1" and tab.value("Mode 1 name") == "Duos"
  tab.click("Cancel")
  tab.click("Help")
  expect tab.is_visible("How it works")
  tab.back()
  expect tab.count(css("dialog")) == 0
}

test "a form stays open while the same game plays on behind it" {
  tab = open_tab("/")
  tab.click("Test party")
  wait(2s)
  expect tab.count(css("dialog")) == 1 and clock(tab)[2] != ":00"
}
