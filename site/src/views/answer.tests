import test_tabs { css, wait }

import ./readings { note_under, verdict }
import ./steps { open_empty_console, open_four_modes, send_duelist, send_party, step }

with test_tabs

test "the answer follows a party from one shortage to the next, and into its match" {
  tab = open_empty_console()
  send_party(tab, "1500, 1540")
  expect verdict(tab)
    == ["Too few want Duos", "Duos needs 4 players, and its queue can supply only 2."]
  send_party(tab, "1750", home: "Europe")
  send_party(tab, "1520")
  expect verdict(tab) == [
    "Too few share a server",
    "4 could play Duos, but the US East server is within the ping limit of only 3. It takes 4.",
  ]
  expect tab.texts(css(".count")) == ["4", "3", "3"] and tab.count(css(".pips .taken")) == 10
  expect tab.count(css(".party.faded")) == 1

  // Europe is 100 ms from US East, and the skills are 250 apart. Both limits get there at 0:40.
  expect tab.texts(css(".outlook")) == ["They get a match in 0:40."]
  step(tab, 20)
  expect tab.texts(css(".facts dd"))
    == ["US East, for Duos", "1520", "0:20, with patience for 5:00", "±200 skill and 80 ms"]
  step(tab, 20)
  expect verdict(tab) == ["Matched after 0:40", "Duos 2v2 on the US East server, at 23:00."]
  expect tab.texts(css(".why .team-gold li span")) == [
    "FeralGecko7", "1500", "250 / 250", "25 / 100", "GlumHeron8", "1540", "210 / 250", "25 / 100",
  ]
  expect tab.texts(css(".why .team-teal li span:last-child")) == ["100 / 100", "25 / 100"]
  expect tab.texts(css(".why .heading span:first-of-type")) == ["1520", "1635"]
}

test "a party's own troubles are explained" {
  tab = open_empty_console()
  send_party(tab, "1500, 1500, 1500")
  expect verdict(tab)[1]
    == "Friends are never split up, and 3 of them won't fit on a team in Duos 2v2."
  send_party(tab, "1000, 1400", home: "Brazil")
  expect verdict(tab)[1]
    == "They're 400 points apart, and the limit covers friends too. Their limit is 150, and gets there after a wait of 1:40."
  tab.click("Brazil server")
  tab.type("Ping limit stops at", "130")
  expect verdict(tab)[1]
    == "The nearest open server is US East, at 135 ms. Their limit is 60, and will never widen that far."
  for region in ["US West", "US East", "Europe", "Asia", "Australia"] {
    tab.click("{region} server")
  }

  expect verdict(tab)[0] == "Every server is closed"
}

test "friends who can't be split into teams are told so, and in the end give up" {
  set_time_limit(120s)
  tab = open_empty_console()
  for _ in 0..3 { send_party(tab, "1500, 1500", mode: "Arena 3v3") }
  expect verdict(tab)[1]
    == "6 players suit each other, but can't make two teams of 3 without splitting up friends."
  tab.click("60×")
  expect tab.is_visible("Pause to see what would help.")
  wait(6s)
  expect verdict(tab) == ["Gave up after 5:00", "They left at 23:05, with no match."]
  tab.click("See who's still waiting")
  expect tab.is_visible("Nobody is. Press Play, or send in a test party.")
}

test "a skill limit that would get there too late isn't said to get there" {
  tab = open_empty_console()
  tab.type("Skill limit each minute", "10")
  send_party(tab, "1500, 1800")
  expect verdict(tab)[1]
    == "They're 300 points apart, and the limit covers friends too. Their limit is 150, and would get there only after a wait of 15:00, when they'll have given up."
  tab.type("Skill limit each minute", "30")
  expect verdict(tab)[1].ends_with(" Their limit is 150, and gets there after a wait of 5:00.")
  send_party(tab, "1500, 1801")
  expect verdict(tab)[1].ends_with(
    " Their limit is 150, and would get there only after a wait of 5:02, when they'll have given up."
  )
}

test "a ping limit that would get there too late isn't said to get there" {
  tab = open_empty_console()
  tab.type("Ping limit each minute", "10")
  send_party(tab, "1500", ping: 150)
  expect verdict(tab)[1]
    == "The nearest open server is US East, at 150 ms. Their limit is 60, and would get there only after a wait of 9:00, when they'll have given up."
}

test "a duel takes two players who came alone" {
  set_time_limit(120s)
  tab = open_four_modes()
  send_duelist(tab)
  tab.click("Close")
  expect tab.texts(css(".longest small")) == ["Too few want Duel: 1 of 2"]
  send_duelist(tab)
  step(tab, 5)
  expect verdict(tab) == ["Matched after 0:05", "Duel 1v1 on the US East server, at 23:00."]
  send_party(tab, "1500, 1500", mode: "Duel 1v1")
  expect verdict(tab) == [
    "Too many friends for a team",
    "Friends are never split up, and 2 of them won't fit on a team in Duel 1v1.",
  ]
}

test "two parties of six play each other, and the twelve have different names" {
  set_time_limit(120s)
  tab = open_four_modes()
  for _ in 0..2 { send_party(tab, "1500 ".repeat(6), mode: "Raid 6v6") }
  step(tab, 5)
  expect verdict(tab) == ["Matched after 0:05", "Raid 6v6 on the US East server, at 23:00."]
  expect Set.of(tab.texts(css(".why .members li span:first-child"))).size == 12
  expect note_under(tab, "Waiting now") == "12 in matches"
}
