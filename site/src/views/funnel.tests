import test_tabs { css }

import ./readings { listed_reasons, verdict }
import ./steps { open_empty_console, send_party }

with test_tabs

test "the funnel shows each count beside its own label" {
  tab = open_empty_console()
  send_party(tab, "1500, 1500", home: "Asia")
  send_party(tab, "2500")
  send_party(tab, "1500, 1500")
  expect tab.texts(css(".funnel h3")) == ["Their best chance needs 4 players"]
  expect tab.texts(css(".seats span:not(.pips)"))
    == ["Could play Duos", "5", "…can reach US East", "3", "…close in skill", "2"]
  expect tab.texts(css(".lacking .count")) == ["3", "2"]
}

test "the best chance is on the server that lacks the fewest players, all over the page" {
  set_time_limit(120s)
  tab = open_empty_console()
  tab.type("Ping limit starts at", "90")
  send_party(tab, "2500, 2500, 2500", mode: "Arena 3v3", ping: 50)
  send_party(tab, "2500, 2500", mode: "Arena 3v3", ping: 50)
  send_party(tab, "1500, 1500", home: "US West", mode: "Arena 3v3", ping: 50)
  send_party(tab, "1500", mode: "Arena 3v3")
  expect verdict(tab) == [
    "Too few share a server",
    "8 could play Arena, but the US West server is within the ping limit of only 3. It takes 6.",
  ]
  expect tab.texts(css(".seats span:not(.pips)"))
    == ["Could play Arena", "8", "…can reach US West", "3", "…close in skill", "3"]
  expect tab.count(css(".party.faded")) == 2
  expect tab.texts(css("tbody td:last-child"))[3] == "Too few share a server"
  expect listed_reasons(tab)[3] == "Too few share a server: 3 of 6 for Arena"
}
