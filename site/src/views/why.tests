import test_tabs { css, open_tab, wait }

import ./readings { listed_reasons, note_under, passed_over, ready, verdict }
import ./steps { open_empty_console, open_four_modes, send_duelist, send_party, step }

with test_tabs

test "the answer follows a party from one shortage to the next, and into its match" {
  tab = open_empty_console()
  send_party(tab, "1500, 1540")
  expect verdict(tab)
    == ["Too few want Duos", "Duos needs 4 players, and its queue can supply only 2."]
  send_party(tab, "1750", home: "Europe")
  send_party(tab, "1520")
  expect verdict(tab) == [
    "Too few share a server",
    "4 could play Duos, but the US East server is within the ping limit of only 3. It takes 4.",
  ]
  expect tab.texts(css(".count")) == ["4", "3", "3"] and tab.count(css(".pips .taken")) == 10
  expect tab.count(css(".party.faded")) == 1

  // Europe is 100 ms from US East, and the skills are 250 apart. Both limits get there at 0:40.
  expect tab.texts(css(".outlook")) == ["They get a match in 0:40."]
  step(tab, 20)
  expect tab.texts(css(".facts dd"))
    == ["US East, for Duos", "1520", "0:20, with patience for 5:00", "±200 skill and 80 ms"]
  step(tab, 20)
  expect verdict(tab) == ["Matched after 0:40", "Duos 2v2 on the US East server, at 23:00."]
  expect tab.texts(css(".why .team-gold li span")) == [
    "FeralGecko7", "1500", "250 / 250", "25 / 100", "GlumHeron8", "1540", "210 / 250", "25 / 100",
  ]
  expect tab.texts(css(".why .team-teal li span:last-child")) == ["100 / 100", "25 / 100"]
  expect tab.texts(css(".why .heading span:first-of-type")) == ["1520", "1635"]
}

test "a party's own troubles are explained" {
  tab = open_empty_console()
  send_party(tab, "1500, 1500, 1500")
  expect verdict(tab)[1]
    == "Friends are never split up, and 3 of them won't fit on a team in Duos 2v2."
  send_party(tab, "1000, 1400", home: "Brazil")
  expect verdict(tab)[1]
    == "They're 400 points apart, and the limit covers friends too. Their limit is 150, and gets there after a wait of 1:40."
  tab.click("Brazil server")
  tab.type("Ping limit stops at", "130")
  expect verdict(tab)[1]
    == "The nearest open server is US East, at 135 ms. Their limit is 60, and will never widen that far."
  for region in ["US West", "US East", "Europe", "Asia", "Australia"] {
    tab.click("{region} server")
  }

  expect verdict(tab)[0] == "Every server is closed"
}

test "friends who can't be split into teams are told so, and in the end give up" {
  set_time_limit(120s)
  tab = open_empty_console()
  for _ in 0..3 { send_party(tab, "1500, 1500", mode: "Arena 3v3") }
  expect verdict(tab)[1]
    == "6 players suit each other, but can't make two teams of 3 without splitting up friends."
  tab.click("60×")
  expect tab.is_visible("Pause to see what would help.")
  wait(6s)
  expect verdict(tab) == ["Gave up after 5:00", "They left at 23:05, with no match."]
  tab.click("See who's still waiting")
  expect tab.is_visible("Nobody is. Press Play, or send in a test party.")
}

test "the longest waits are listed first, and can be asked about" {
  tab = open_empty_console()
  send_party(tab, "1500", mode: "Siege 5v5")
  step(tab, 10)
  send_party(tab, "1500, 1900")
  tab.click("Close")
  expect tab.texts(css(".longest :is(strong, .waited, small)")) == [
    "FeralGecko7",
    "0:10",
    "Too few want Siege: 1 of 10",
    "KeenLynx12 +1",
    "0:00",
    "Friends too far apart in skill",
  ]
  tab.click(css(".longest li:first-child button"))
  expect tab.texts(css(".who h2")) == ["FeralGecko7"]
  expect tab.texts(css(".outlook"))
    == ["They give up in 4:50. No merge, opened server or doubled limit would be enough by itself."]
}

test "the list says how near each party is to a match" {
  tab = open_empty_console()
  for skills in ["1500, 1500", "1550", "2500"] { send_party(tab, skills) }
  send_party(tab, "1500", home: "Asia")
  tab.click("Close")
  expect tab.texts(css(".longest small"))[1..] == [
    "Too few are close in skill: 3 of 4 for Duos",
    "Too few are close in skill: 1 of 4 for Duos",
    "Too few share a server: 1 of 4 for Duos",
  ]
}

test "of three pairs, the one that the next round leaves out isn't told that a match is ready" {
  tab = open_empty_console()
  for _ in 0..3 { send_party(tab, "1500, 1500") }
  expect verdict(tab) == [
    passed_over,
    "Enough players suit them, but the longest wait is served first, and some of those players go to a match without them.",
  ]
  expect tab.count(css(".verdict.good")) == 0
  expect tab.texts(css(".outlook"))[0].starts_with("They give up in 5:00.")
  expect listed_reasons(tab) == [ready, ready, passed_over]
  step(tab, 5)
  expect listed_reasons(tab) == ["Too few want Duos: 2 of 4"]
  expect tab.texts(css(".longest strong")) == ["{words.player_name(3, 0)} +1"]
}

test "a fourth pair makes a match ready for the third at once" {
  tab = open_empty_console()
  for _ in 0..4 { send_party(tab, "1500, 1500") }
  expect verdict(tab)[0] == ready and tab.count(css(".verdict.good")) == 1
  expect listed_reasons(tab) == [ready, ready, ready, ready]
  step(tab, 5)
  expect tab.is_visible("Nobody is waiting.") and listed_reasons(tab).is_empty()
}

test "a player can be passed over for later ones who are closer in skill" {
  tab = open_empty_console()
  for skill in ["1500", "1600", "1510", "1520", "1530"] { send_party(tab, skill) }
  expect listed_reasons(tab) == [ready, passed_over, ready, ready, ready]
  step(tab, 5)
  expect tab.texts(css(".longest strong")) == [words.player_name(2, 0)]
}

test "the next round is judged by the limits that it will have" {
  tab = open_empty_console()
  for skills in ["1660, 1660", "1500, 1500", "1500, 1500"] { send_party(tab, skills) }
  expect listed_reasons(tab) == ["Too few are close in skill: 2 of 4 for Duos", ready, passed_over]
  step(tab, 5)
  expect tab.texts(css(".longest strong")) == ["{words.player_name(3, 0)} +1"]
}

test "a change of settings changes who's next at once, in the panel, the table and the list" {
  tab = open_empty_console()
  send_party(tab, "1500, 1500", mode: "Siege 5v5")
  for _ in 0..2 { send_party(tab, "1500, 1500") }
  expect verdict(tab)[0] == ready
  expect tab.texts(css("tbody td:last-child")) == ["Too few want Siege", ready, ready]
  tab.type("Siege queue", "Merged into Duos")
  expect verdict(tab)[0] == passed_over
  expect tab.texts(css(".remedy > *")) == ["Give Siege its own queue", "match in 0:05"]
  expect tab.texts(css("tbody td:last-child")) == [ready, ready, passed_over]
  expect listed_reasons(tab) == [ready, ready, passed_over]
}

test "asking about parties changes nothing that happens" {
  set_time_limit(120s)
  (asked, unasked) = (open_tab("/"), open_tab("/"))
  for tab in [asked, unasked] {
    tab.click("New simulation")
    tab.click("Start over")
  }

  for place in 1..=6 {
    asked.click(css(".longest li:nth-child({place}) button"))
    asked.click("Close")
    for tab in [asked, unasked] { step(tab, 5) }
  }

  expect asked.screen() == unasked.screen()
}

test "a skill limit that would get there too late isn't said to get there" {
  tab = open_empty_console()
  tab.type("Skill limit each minute", "10")
  send_party(tab, "1500, 1800")
  expect verdict(tab)[1]
    == "They're 300 points apart, and the limit covers friends too. Their limit is 150, and would get there only after a wait of 15:00, when they'll have given up."
  tab.type("Skill limit each minute", "30")
  expect verdict(tab)[1].ends_with(" Their limit is 150, and gets there after a wait of 5:00.")
  send_party(tab, "1500, 1801")
  expect verdict(tab)[1].ends_with(
    " Their limit is 150, and would get there only after a wait of 5:02, when they'll have given up."
  )
}

test "a ping limit that would get there too late isn't said to get there" {
  tab = open_empty_console()
  tab.type("Ping limit each minute", "10")
  send_party(tab, "1500", ping: 150)
  expect verdict(tab)[1]
    == "The nearest open server is US East, at 150 ms. Their limit is 60, and would get there only after a wait of 9:00, when they'll have given up."
}

test "the funnel shows each count beside its own label" {
  tab = open_empty_console()
  send_party(tab, "1500, 1500", home: "Asia")
  send_party(tab, "2500")
  send_party(tab, "1500, 1500")
  expect tab.texts(css(".funnel h3")) == ["Their best chance needs 4 players"]
  expect tab.texts(css(".seats span:not(.pips)"))
    == ["Could play Duos", "5", "…can reach US East", "3", "…close in skill", "2"]
  expect tab.texts(css(".lacking .count")) == ["3", "2"]
}

test "the best chance is on the server that lacks the fewest players, all over the page" {
  set_time_limit(120s)
  tab = open_empty_console()
  tab.type("Ping limit starts at", "90")
  send_party(tab, "2500, 2500, 2500", mode: "Arena 3v3", ping: 50)
  send_party(tab, "2500, 2500", mode: "Arena 3v3", ping: 50)
  send_party(tab, "1500, 1500", home: "US West", mode: "Arena 3v3", ping: 50)
  send_party(tab, "1500", mode: "Arena 3v3")
  expect verdict(tab) == [
    "Too few share a server",
    "8 could play Arena, but the US West server is within the ping limit of only 3. It takes 6.",
  ]
  expect tab.texts(css(".seats span:not(.pips)"))
    == ["Could play Arena", "8", "…can reach US West", "3", "…close in skill", "3"]
  expect tab.count(css(".party.faded")) == 2
  expect tab.texts(css("tbody td:last-child"))[3] == "Too few share a server"
  expect listed_reasons(tab)[3] == "Too few share a server: 3 of 6 for Arena"
}

test "a duel takes two players who came alone" {
  set_time_limit(120s)
  tab = open_four_modes()
  send_duelist(tab)
  tab.click("Close")
  expect tab.texts(css(".longest small")) == ["Too few want Duel: 1 of 2"]
  send_duelist(tab)
  step(tab, 5)
  expect verdict(tab) == ["Matched after 0:05", "Duel 1v1 on the US East server, at 23:00."]
  send_party(tab, "1500, 1500", mode: "Duel 1v1")
  expect verdict(tab) == [
    "Too many friends for a team",
    "Friends are never split up, and 2 of them won't fit on a team in Duel 1v1.",
  ]
}

test "two parties of six play each other, and the twelve have different names" {
  set_time_limit(120s)
  tab = open_four_modes()
  for _ in 0..2 { send_party(tab, "1500 ".repeat(6), mode: "Raid 6v6") }
  step(tab, 5)
  expect verdict(tab) == ["Matched after 0:05", "Raid 6v6 on the US East server, at 23:00."]
  expect Set.of(tab.texts(css(".why .members li span:first-child"))).size == 12
  expect note_under(tab, "Waiting now") == "12 in matches"
}
