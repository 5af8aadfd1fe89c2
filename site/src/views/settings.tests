import test_tabs { css }

import ../rules/samples { arena, siege }
import ./readings { figure, mode_warnings, note_under, verdict }
import ./steps {
  open_empty_console, open_european_duel, open_four_modes, send_party, send_two_duelists_and_wait,
  step,
}

with test_tabs

test "each slider sets its own number, and the launch settings can be brought back" {
  tab = open_empty_console()
  expect tab.is_disabled("Back to launch settings")
  for i, label in ["starts at", "each minute", "stops at"] {
    tab.type("Skill limit {label}", "{200 + 10 * i}")
    tab.type("Ping limit {label}", "{100 + 10 * i}")
  }

  tab.click("Asia server")
  tab.type("Siege queue", "Merged into Arena")
  expect tab.texts(css(".amount")) == ["200", "210", "220", "100", "110", "120"]
  tab.click("Back to launch settings")
  expect tab.texts(css(".amount")) == ["150", "150", "600", "60", "60", "200"]
  expect tab.is_checked("Asia server") and tab.value("Siege queue") == siege.name
}

test "a limit that stops below its start is pointed out" {
  tab = open_empty_console()
  tab.type("Ping limit stops at", "40")
  expect tab.is_visible("It stops below its start, so it stays at 40.")
}

test "merging two modes lets their players meet, and the figures compare that with leaving them" {
  set_time_limit(120s)
  tab = open_empty_console()
  send_party(tab, "1500, 1500")
  send_party(tab, "1500, 1500", mode: "Siege 5v5")
  step(tab, 10)
  tab.type("Siege queue", "Merged into Duos")
  step(tab, 290)
  expect figure(tab, "Gave up") == "0%"
  expect figure(tab, "Average wait") == "0:15"
  expect figure(tab, "Average ping") == "25 ms"
  expect figure(tab, "Skill spread") == "0"
  expect note_under(tab, "Gave up") == "▼ vs 100%"
  expect note_under(tab, "Average wait") == "vs –"
}

test "a mode follows its host into a merge, and can be given its own queue again" {
  tab = open_empty_console()
  tab.type("Siege queue", "Merged into Payload")
  tab.type("Payload queue", "Merged into Arena")
  expect tab.value("Siege queue") == arena.name
  tab.type("Siege queue", "Its own queue")
  expect tab.value("Siege queue") == siege.name and tab.value("Payload queue") == arena.name
}

test "a mode that's merged into smaller teams says who won't fit, for as long as it is" {
  set_time_limit(120s)
  tab = open_empty_console()
  expect mode_warnings(tab).is_empty()
  tab.type("Siege queue", "Merged into Payload")
  expect mode_warnings(tab) == ["Siege: Parties of 5 or more won't fit."]
  tab.type("Payload queue", "Merged into Duos")
  step(tab, 10)
  expect mode_warnings(tab)
    == ["Payload: Parties of 3 or more won't fit.", "Siege: Parties of 3 or more won't fit."]
  tab.type("Siege queue", "Its own queue")
  expect mode_warnings(tab) == ["Payload: Parties of 3 or more won't fit."]
  tab.click("Back to launch settings")
  expect mode_warnings(tab).is_empty()
}

test "of two modes that share a host, only the one with larger teams than the host's has a warning" {
  tab = open_empty_console()
  for mode in ["Duos", "Siege"] { tab.type("{mode} queue", "Merged into Arena") }
  expect mode_warnings(tab) == ["Siege: Parties of 4 or more won't fit."]
}

test "closing a server sends its players further away, and makes them wait for that" {
  tab = open_empty_console()
  tab.click("US East server")
  for _ in 0..2 { send_party(tab, "1500, 1500") }
  step(tab, 25)
  expect figure(tab, "Average wait") == "0:25"
  expect figure(tab, "Average ping") == "85 ms"
  expect tab.texts(css(".figures .worse")) == ["▲ vs 0:05", "▲ vs 25 ms"]
  expect tab.texts(css(".server small")) == ["20:00", "23:00", "01:00", "05:00", "13:00", "15:00"]
}

test "the changes are listed with the latest first, and a slider's moves count as one" {
  tab = open_empty_console()
  for most in ["700", "800"] { tab.type("Skill limit stops at", most) }
  step(tab, 60)
  tab.type("Duos queue", "Merged into Arena")
  expect tab.texts(css("ol li > *")) == [
    "Day 1, 23:01",
    "Merge Duos into Arena",
    "Day 1, 23:00",
    "Set the skill limit to 150, +150 a minute, up to 800",
  ]
}

test "a merge warns by the game's own team sizes" {
  set_time_limit(120s)
  tab = open_four_modes()
  tab.type("Brawl queue", "Merged into Ranked")
  expect tab.count(css(".caution")) == 0
  tab.type("Raid queue", "Merged into Duel")
  expect tab.texts(css(".caution")) == ["Parties of 2 or more won't fit."]
  expect tab.texts(css("ol li > span")) == ["Merge Raid into Duel", "Merge Brawl into Ranked"]
}

test "a game's limits and servers are its launch settings, and aren't changes" {
  set_time_limit(120s)
  tab = open_european_duel()
  expect tab.texts(css(".amount")) == ["0", "0", "0", "40", "30", "150"]
  expect tab.count(css("ol li")) == 0 and tab.is_disabled("Back to launch settings")
  send_two_duelists_and_wait(tab)
  expect verdict(tab) == ["Matched after 2:00", "Duel 1v1 on the Europe server, at 23:02."]
  expect figure(tab, "Average ping") == "100 ms" and tab.count(css(".versus")) == 0
}

test "each vs, and going back, mean this game's launch settings" {
  set_time_limit(120s)
  tab = open_european_duel()
  tab.click("US East server")
  send_two_duelists_and_wait(tab)
  expect figure(tab, "Average wait") == "0:05"
  expect figure(tab, "Average ping") == "25 ms"
  expect note_under(tab, "Average wait") == "▼ vs 2:00"
  expect note_under(tab, "Average ping") == "▼ vs 100 ms"
  tab.click("Back to launch settings")
  expect not tab.is_checked("US East server") and tab.is_checked("Europe server")
  expect tab.texts(css(".amount")) == ["0", "0", "0", "40", "30", "150"]
}
