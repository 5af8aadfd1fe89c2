// Sending the same people back in, from the answer about them.
import test_tabs { BrowserTab, css, open_tab, wait }

import ../rules/world { Region }
import ../words
import ./readings { clock, expect_the_sample_figures, figure, note_under, verdict }
import ./steps { open_duel, open_empty_console, send_duelist, send_party, skip, step }

with test_tabs

fn facts(tab: BrowserTab) -> List<Text> { tab.texts(css(".facts > *")) }

test "a player who gave up waits afresh, and each try is counted" {
  set_time_limit(120s)
  tab = open_empty_console()
  send_party(tab, "1500")
  expect tab.texts(css(".who h2")) == ["FeralGecko7"]
  expect not tab.is_visible("Queue again") and not tab.is_visible("Last time")
  step(tab, 300)
  expect verdict(tab)[0] == "Gave up after 5:00" and not tab.is_visible("Last time")
  expect tab.texts(css(".why > button")) == ["Queue again", "See who's still waiting"]

  tab.click("Queue again")
  expect tab.texts(css(".who h2")) == ["FeralGecko7"] and figure(tab, "Waiting now") == "1"
  expect facts(tab)[4..] == [
    "Waited",
    "0:00, with patience for 5:00",
    "Accepts",
    "±150 skill and 60 ms",
    "Last time",
    "Gave up after 5:00",
  ]
  expect not tab.is_visible("Queue again") and tab.is_focused(css("#why"))

  step(tab, 300)
  expect verdict(tab) == ["Gave up after 5:00", "They left at 23:10, with no match."]
  tab.click("Regions")
  expect tab.texts(css("tbody tr:nth-child(2) td"))[..3] == ["US East", "2", "100%"]
  expect tab.has_text(css("[aria-label='Your changes']"), "None yet.")
  tab.click("Queue again")
  expect figure(tab, "Waiting now") == "1"
}

test "friends who gave up are matched after a merge, and each vs includes their new try" {
  set_time_limit(120s)
  tab = open_empty_console()
  send_party(tab, "1500, 1500", mode: "Siege 5v5")
  step(tab, 60)
  send_party(tab, "1500, 1500")
  tab.press("w")
  step(tab, 240)
  expect verdict(tab) == ["Gave up after 5:00", "They left at 23:05, with no match."]
  tab.type("Siege queue", "Merged into Duos")
  tab.click("Queue again")
  step(tab, 5)
  expect verdict(tab) == ["Matched after 0:05", "Duos 2v2 on the US East server, at 23:05."]
  expect facts(tab) == ["Last time", "Gave up after 5:00"]
  expect tab.texts(css(".why .team-teal li span"))
    == ["FeralGecko7", "1500", "0 / 162", "25 / 65", "GlumHeron8", "1500", "0 / 162", "25 / 65"]
  expect tab.texts(css(".why .team-gold li span:nth-child(n+3)"))
    == ["0 / 600", "25 / 200", "0 / 600", "25 / 200"]
  tab.click("Modes")
  expect tab.texts(css("tbody tr:nth-child(4) td"))[..3] == ["Siege", "4", "50% ▼ vs 100%"]

  // Under the launch settings the Duos pair and the second try both give up, and so did the first.
  step(tab, 300)
  expect tab.texts(css("tbody td:nth-child(3)"))
    == ["0% ▼ vs 100%", "– vs –", "– vs –", "50% ▼ vs 100%"]
}

test "a player comes back without his opponent, and keeps his name and his last time" {
  set_time_limit(120s)
  tab = open_duel()
  for _ in 0..2 { send_duelist(tab) }
  step(tab, 5)
  skip(tab, "1 hour")
  tab.click("Queue again")
  expect tab.texts(css(".who h2")) == ["KeenLynx12"] and figure(tab, "Waiting now") == "1"
  expect verdict(tab)[0] == "Too few want Duel"
  expect facts(tab)[8..] == ["Last time", "Matched after 0:05"]
  tab.click("Close")
  tab.click(css(".longest button"))
  expect facts(tab)[8..] == ["Last time", "Matched after 0:05"]

  send_duelist(tab)
  step(tab, 5)
  expect tab.texts(css(".why .team li span:first-child")) == ["KeenLynx12", words.player_name(3, 0)]
  expect not tab.is_visible("Last time")
}

test "everyone who's already waiting is served first, and listed first" {
  set_time_limit(120s)
  tab = open_duel(closed: Region.all)
  send_duelist(tab, skill: "1600")
  step(tab, 60)
  for _ in 0..2 { send_duelist(tab) }
  tab.press("w")
  step(tab, 240)
  tab.click("Queue again")
  tab.click("US East server")
  expect verdict(tab)[0] == "Others get the next match"

  in_order: List<Text> = ["KeenLynx12", words.player_name(3, 0), "FeralGecko7"]
  expect tab.texts(css("tbody button")) == in_order
  tab.press("w")
  expect tab.texts(css(".who h2")) == ["KeenLynx12"]
  tab.click("Close")
  expect tab.texts(css(".longest strong")) == in_order

  step(tab, 5)
  expect tab.texts(css(".longest strong")) == ["FeralGecko7"]
  expect note_under(tab, "Waiting now") == "2 in matches"
}

test "their limits start afresh" {
  set_time_limit(120s)
  tab = open_empty_console()
  send_party(tab, "1500, 1900")
  step(tab, 300)
  tab.click("Queue again")
  expect verdict(tab) == [
    "Friends too far apart in skill",
    "They're 400 points apart, and the limit covers friends too. Their limit is 150, and gets there after a wait of 1:40.",
  ]
}

test "simulated friends come back as they were, and a reload forgets it" {
  set_time_limit(120s)
  tab = open_tab("/")
  tab.click(css(".party[aria-label='VelvetOtter9 +1']"))
  step(tab, 30)
  expect verdict(tab)[0] == "Gave up after 4:45"
  expect figure(tab, "Waiting now") == "54" and tab.is_visible("2,981 joins an hour")
  tab.click("Queue again")
  expect figure(tab, "Waiting now") == "56" and tab.is_visible("2,983 joins an hour")
  expect tab.texts(css(".facts dd"))[..3]
    == ["US West, for Payload", "2263, 2319", "0:00, with patience for 4:41"]
  tab.type(css("input[type=search]"), "WryMoth10")
  wait(1s)
  expect tab.texts(css("tbody button")) == ["VelvetOtter9, WryMoth10"]
  tab.reload()
  expect clock(tab) == ["Day 1", "23:00", ":00"]
  expect_the_sample_figures(tab)
}

test "the button waits for their match to end, and says how long that is" {
  set_time_limit(120s)
  tab = open_duel()
  for _ in 0..2 { send_duelist(tab) }
  for (seconds, left) in [(5, "10:00"), (595, "0:05")] {
    step(tab, seconds)
    expect tab.is_disabled("Queue again")
    id = tab.attribute("Queue again", "aria-describedby") else panic("it has a description")
    expect tab.texts(css("#{id}")) == ["They can queue again when their match ends, in {left}."]
  }

  step(tab, 5)
  expect not tab.is_visible(css("#still-playing"))
  tab.click("Queue again")
  expect figure(tab, "Waiting now") == "1" and note_under(tab, "Waiting now") == "0 in matches"

  // The line is about the latest wait that ended before this one.
  step(tab, 300)
  expect facts(tab) == ["Last time", "Matched after 0:05"]
  tab.click("Queue again")
  expect facts(tab)[8..] == ["Last time", "Gave up after 5:00"]
}

test "the button stops the clock, whether it's playing or skipping" {
  set_time_limit(120s)
  tab = open_empty_console()
  send_party(tab, "1500")
  skip(tab, "1 hour")
  tab.click(each("60×", "Next midnight"))
  tab.click("Queue again")
  wait(2s)
  expect tab.is_visible("Play") and tab.is_visible("0:00, with patience for 5:00")
}
