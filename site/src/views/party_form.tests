import test_tabs { BrowserTab, css }

import ../rules/samples { arena }
import ./readings { figure, verdict }
import ./steps {
  click_outside, enter_modes, open_empty_console, open_empty_form, open_european_duel, send_party,
  send_two_duelists_and_wait,
}

with test_tabs

test "a party can't be sent until its skills and its ping make sense" {
  tab = open_empty_console()
  tab.click("Test party")
  for skills in ["", "1 2 3 4 5 6 7", "3001", "good"] {
    tab.type("Skills", skills)
    expect tab.is_disabled("Join the queue") and tab.count(css("small.danger")) == 1
  }

  tab.type("Skills", "1, 2, 3")
  tab.type("Ping to their own server, ms", "0")
  expect tab.is_disabled("Join the queue") and tab.texts(css("small.danger")) == ["From 1 to 500."]
  tab.type("Ping to their own server, ms", "40")
  tab.click("Join the queue")
  expect figure(tab, "Waiting now") == "3"
  tab.type("Ping limit starts at", "0")
  expect tab.has_text(css(".verdict"), "The nearest open server is Australia, at 40 ms.")
}

test "a skill with a thousands comma is refused, and the hint says how to write it" {
  tab = open_empty_console()
  tab.click("Test party")
  for skills in ["1,500", "1,500, 1,620", "1500 2,100"] {
    tab.type("Skills", skills)
    expect tab.is_disabled("Join the queue")
    expect tab.texts(css("small.danger")) == ["Write 1500, not 1,500."]
  }

  tab.type("Skills", "1,5000")
  expect tab.texts(css("small.danger")) == ["A number from 0 to 3000 for each member, up to six."]
}

test "any other comma stands between two friends" {
  tab = open_empty_console()
  for (typed, shown) in [
    ("1500,1620", "1500, 1620"), ("900,950", "900, 950"), ("1, 500", "1, 500"),
  ] {
    send_party(tab, typed)
    expect tab.texts(css(".facts dd"))[1] == shown
  }

  expect figure(tab, "Waiting now") == "6"
}

test "a test party has the game's most patience, and the sky reaches up to it" {
  set_time_limit(120s)
  tab = open_european_duel(most_patience: 115)
  expect tab.texts(css(".sky .level")) == ["0:00", "1:00", "1:55"]
  tab.click("Test party")
  expect tab.is_visible("They join the queue now, and will wait for up to 1:55.")
  tab.click("Cancel")
  send_two_duelists_and_wait(tab)
  expect verdict(tab)[0] == "Gave up after 1:55"
  expect tab.count(css(".loss[style*='top: 0%']")) == 2
}

fn typed_in(tab: BrowserTab) -> List<Text> {
  ["Skills", "Home", "Mode", "Ping to their own server, ms"].map(field => tab.value(field))
}

test "the form opens with the same party each time, and a click outside drops the typing" {
  set_time_limit(120s)
  tab = open_empty_console()
  for _ in 0..2 {
    tab.click("Test party")
    expect typed_in(tab) == ["1500, 1620", "australia", arena.name, "25"]
    tab.type("Skills", "900")
    click_outside(tab)
    expect tab.count(css("dialog")) == 0
  }
}

test "the form opens with the most popular mode, and of two that tie, the one listed first" {
  set_time_limit(120s)
  tab = open_empty_form()
  enter_modes(tab, [("Duel", 1), ("Raid", 6), ("Brawl", 3)])
  for at, popularity in [5, 9, 9] { tab.type("Mode {at + 1} popularity", "{popularity}") }
  tab.click("Start over")
  tab.click("Test party")
  expect tab.texts(css("dialog option[value={tab.value("Mode")}]")) == ["Raid 6v6"]
}
