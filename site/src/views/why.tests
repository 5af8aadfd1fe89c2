import test_tabs { css, open_tab }

import ./readings { listed_reasons, passed_over, ready, verdict }
import ./steps { open_empty_console, send_party, step }

with test_tabs

test "the longest waits are listed first, and can be asked about" {
  tab = open_empty_console()
  send_party(tab, "1500", mode: "Siege 5v5")
  step(tab, 10)
  send_party(tab, "1500, 1900")
  tab.click("Close")
  expect tab.texts(css(".longest :is(strong, .waited, small)")) == [
    "FeralGecko7",
    "0:10",
    "Too few want Siege: 1 of 10",
    "KeenLynx12 +1",
    "0:00",
    "Friends too far apart in skill",
  ]
  tab.click(css(".longest li:first-child button"))
  expect tab.texts(css(".who h2")) == ["FeralGecko7"]
  expect tab.texts(css(".outlook"))
    == ["They give up in 4:50. No merge, opened server or doubled limit would be enough by itself."]
}

test "the list says how near each party is to a match" {
  tab = open_empty_console()
  for skills in ["1500, 1500", "1550", "2500"] { send_party(tab, skills) }
  send_party(tab, "1500", home: "Asia")
  tab.click("Close")
  expect tab.texts(css(".longest small"))[1..] == [
    "Too few are close in skill: 3 of 4 for Duos",
    "Too few are close in skill: 1 of 4 for Duos",
    "Too few share a server: 1 of 4 for Duos",
  ]
}

test "of three pairs, the one that the next round leaves out isn't told that a match is ready" {
  tab = open_empty_console()
  for _ in 0..3 { send_party(tab, "1500, 1500") }
  expect verdict(tab) == [
    passed_over,
    "Enough players suit them, but the longest wait is served first, and some of those players go to a match without them.",
  ]
  expect tab.count(css(".verdict.good")) == 0
  expect tab.texts(css(".outlook"))[0].starts_with("They give up in 5:00.")
  expect listed_reasons(tab) == [ready, ready, passed_over]
  step(tab, 5)
  expect listed_reasons(tab) == ["Too few want Duos: 2 of 4"]
  expect tab.texts(css(".longest strong")) == ["{words.player_name(3, 0)} +1"]
}

test "a fourth pair makes a match ready for the third at once" {
  tab = open_empty_console()
  for _ in 0..4 { send_party(tab, "1500, 1500") }
  expect verdict(tab)[0] == ready and tab.count(css(".verdict.good")) == 1
  expect listed_reasons(tab) == [ready, ready, ready, ready]
  step(tab, 5)
  expect tab.is_visible("Nobody is waiting.") and listed_reasons(tab).is_empty()
}

test "a player can be passed over for later ones who are closer in skill" {
  tab = open_empty_console()
  for skill in ["1500", "1600", "1510", "1520", "1530"] { send_party(tab, skill) }
  expect listed_reasons(tab) == [ready, passed_over, ready, ready, ready]
  step(tab, 5)
  expect tab.texts(css(".longest strong")) == [words.player_name(2, 0)]
}

test "the next round is judged by the limits that it will have" {
  tab = open_empty_console()
  for skills in ["1660, 1660", "1500, 1500", "1500, 1500"] { send_party(tab, skills) }
  expect listed_reasons(tab) == ["Too few are close in skill: 2 of 4 for Duos", ready, passed_over]
  step(tab, 5)
  expect tab.texts(css(".longest strong")) == ["{words.player_name(3, 0)} +1"]
}

test "a change of settings changes who's next at once, in the panel, the table and the list" {
  tab = open_empty_console()
  send_party(tab, "1500, 1500", mode: "Siege 5v5")
  for _ in 0..2 { send_party(tab, "1500, 1500") }
  expect verdict(tab)[0] == ready
  expect tab.texts(css("tbody td:last-child")) == ["Too few want Siege", ready, ready]
  tab.type("Siege queue", "Merged into Duos")
  expect verdict(tab)[0] == passed_over
  expect tab.texts(css(".remedy > *")) == ["Give Siege its own queue", "match in 0:05"]
  expect tab.texts(css("tbody td:last-child")) == [ready, ready, passed_over]
  expect listed_reasons(tab) == [ready, ready, passed_over]
}

test "asking about parties changes nothing that happens" {
  set_time_limit(120s)
  (asked, unasked) = (open_tab("/"), open_tab("/"))
  for tab in [asked, unasked] {
    tab.click("New simulation")
    tab.click("Start over")
  }

  for place in 1..=6 {
    asked.click(css(".longest li:nth-child({place}) button"))
    asked.click("Close")
    for tab in [asked, unasked] { step(tab, 5) }
  }

  expect asked.screen() == unasked.screen()
}
