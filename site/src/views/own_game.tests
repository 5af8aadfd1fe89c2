// The console, in games other than the sample.
import test_tabs { BrowserTab, css }

import ../link
import ../rules/world { Region }
import ./readings { figure, note_under, verdict }
import ./steps { enter_modes, open_duel_form, open_empty_form, send_duelist, send_party, step }

with test_tabs

fn open_four_modes() -> BrowserTab {
  tab = open_empty_form()
  enter_modes(tab, [("Raid", 6), ("Duel", 1), ("Brawl", 3), ("Ranked", 3)])
  tab.click("Start over")
  tab
}

test "the lists keep the order that the modes were entered in" {
  set_time_limit(120s)
  tab = open_four_modes()
  titles: List<Text> = ["Raid 6v6", "Duel 1v1", "Brawl 3v3", "Ranked 3v3"]
  expect tab.texts(css(".mode > span")) == titles
  tab.click("Modes")
  expect tab.texts(css("tbody td:first-child")) == ["Raid", "Duel", "Brawl", "Ranked"]
  tab.click("Test party")
  expect tab.texts(css("dialog select:has([value=first]) option")) == titles
}

test "a duel takes two players who came alone" {
  set_time_limit(120s)
  tab = open_four_modes()
  send_duelist(tab)
  tab.click("Close")
  expect tab.texts(css(".longest small")) == ["Too few want Duel: 1 of 2"]
  send_duelist(tab)
  step(tab, 5)
  expect verdict(tab) == ["Matched after 0:05", "Duel 1v1 on the US East server, at 23:00."]
  send_party(tab, "1500, 1500", mode: "Duel 1v1")
  expect verdict(tab) == [
    "Too many friends for a team",
    "Friends are never split up, and 2 of them won't fit on a team in Duel 1v1.",
  ]
}

test "two parties of six play each other, and the twelve have different names" {
  set_time_limit(120s)
  tab = open_four_modes()
  for _ in 0..2 { send_party(tab, "1500 ".repeat(6), mode: "Raid 6v6") }
  step(tab, 5)
  expect verdict(tab) == ["Matched after 0:05", "Raid 6v6 on the US East server, at 23:00."]
  expect Set.of(tab.texts(css(".why .members li span:first-child"))).size == 12
  expect note_under(tab, "Waiting now") == "12 in matches"
}

test "a merge warns by the game's own team sizes" {
  set_time_limit(120s)
  tab = open_four_modes()
  tab.type("Brawl queue", "Merged into Ranked")
  expect tab.count(css(".caution")) == 0
  tab.type("Raid queue", "Merged into Duel")
  expect tab.texts(css(".caution")) == ["Parties of 2 or more won't fit."]
  expect tab.texts(css("ol li > span")) == ["Merge Raid into Duel", "Merge Brawl into Ranked"]
}

test "a game with fewer modes leaves nothing of the last one on the page" {
  set_time_limit(120s)
  tab = open_four_modes()
  tab.type("Brawl queue", "Merged into Ranked")
  for _ in 0..2 { send_party(tab, "1500", mode: "Ranked 3v3") }
  tab.click(each("Waiting", "Modes"))
  expect tab.has_text(css(".why"), "Ranked") and tab.has_text(css("tbody"), "Ranked")
  tab.click("New simulation")
  enter_modes(tab, [("Solo", 1)])
  tab.click("Start over")
  expect not tab.has_text(css("body"), "Ranked") and tab.has_text(css("body"), "Solo 1v1")
}

// A duel that launches in Europe alone, with tight limits.
fn open_european_duel(most_patience: Int = 120) -> BrowserTab {
  tab = open_duel_form(closed: Region.all.filter(region => region != :europe))
  for at, label in ["starts at", "each minute", "stops at"] {
    tab.type("Launch skill limit {label}", "0")
    tab.type("Launch ping limit {label}", ["40", "30", "150"][at])
  }

  tab.type("Least patience", "30")
  tab.type("Most patience", "{most_patience}")
  tab.click("Start over")
  tab
}

fn send_two_and_wait(tab: BrowserTab) {
  for _ in 0..2 { send_duelist(tab) }
  step(tab, 120)
}

test "a game's limits and servers are its launch settings, and aren't changes" {
  set_time_limit(120s)
  tab = open_european_duel()
  expect tab.texts(css(".amount")) == ["0", "0", "0", "40", "30", "150"]
  expect tab.count(css("ol li")) == 0 and tab.is_disabled("Back to launch settings")
  send_two_and_wait(tab)
  expect verdict(tab) == ["Matched after 2:00", "Duel 1v1 on the Europe server, at 23:02."]
  expect figure(tab, "Average ping") == "100 ms" and tab.count(css(".versus")) == 0
}

test "a test party has the game's most patience, and the sky reaches up to it" {
  set_time_limit(120s)
  tab = open_european_duel(most_patience: 115)
  expect tab.texts(css(".sky .level")) == ["0:00", "1:00", "1:55"]
  tab.click("Test party")
  expect tab.is_visible("They join the queue now, and will wait for up to 1:55.")
  tab.click("Cancel")
  send_two_and_wait(tab)
  expect verdict(tab)[0] == "Gave up after 1:55"
  expect tab.count(css(".loss[style*='top: 0%']")) == 2
}

test "each vs, and going back, mean this game's launch settings" {
  set_time_limit(120s)
  tab = open_european_duel()
  tab.click("US East server")
  send_two_and_wait(tab)
  expect figure(tab, "Average wait") == "0:05"
  expect figure(tab, "Average ping") == "25 ms"
  expect note_under(tab, "Average wait") == "▼ vs 2:00"
  expect note_under(tab, "Average ping") == "▼ vs 100 ms"
  tab.click("Back to launch settings")
  expect not tab.is_checked("US East server") and tab.is_checked("Europe server")
  expect tab.texts(css(".amount")) == ["0", "0", "0", "40", "30", "150"]
}

test "a suggested limit has the same numbers in every game" {
  set_time_limit(120s)
  tab = open_european_duel()
  for skill in ["1500", "1600"] { send_duelist(tab, skill: skill, home: "Europe") }
  expect tab.texts(css(".remedy > *"))
    == ["Set the skill limit to 150, +150 a minute, up to 600", "match in 0:05"]
}

test "the help describes the game that's running" {
  set_time_limit(120s)
  tab = open_european_duel()
  tab.click("Help")
  for words in [
    "online game, each alone.",
    "after a wait of 0:30 to 2:00.",
    "Then widen a limit,",
  ] {
    expect tab.has_text(css("dialog"), words)
  }

  tab.click("Done")
  tab.click("New simulation")
  tab.click("Use the sample game")
  tab.type("Players a day at launch", "0")
  tab.type("Least patience", "300")
  tab.click("Start over")
  tab.click("Help")
  for words in ["alone or with friends.", "after a wait of 5:00.", "Then merge a mode or widen"] {
    expect tab.has_text(css("dialog"), words)
  }
}

test "the longest names and the largest teams fit a phone, a tablet and a laptop" {
  set_time_limit(120s)
  (wide, wider) = ("M".repeat(16), "W".repeat(16))
  tab = open_empty_form()
  enter_modes(tab, [(wide, 1), (wider, 6)])
  tab.click("Start over")
  for _ in 0..2 { send_party(tab, "1500", mode: "{wider} 6v6") }
  for width in [320, 900, 1280] {
    tab.resize(width, 800)
    for part in ["html", ".settings", ".why", ".remedy", ".seats:first-of-type"] {
      expect not tab.overflows_horizontally(css(part))
    }
  }
}

// test/right_to_left.py measures how these names are drawn.
test "a name in Arabic or Hebrew is still found, and is kept just as it was typed" {
  set_time_limit(120s)
  tab = open_empty_form()
  enter_modes(tab, [("معركة", 3), ("קרב", 5)])
  tab.click("Start over")
  tab.click("Test party")
  tab.type("Mode", "first")
  tab.click("Join the queue")
  tab.type(css("input[type=search]"), "קרב")
  expect tab.count(css("tbody button.link")) == 0
  tab.type(css("input[type=search]"), "معركة")
  expect tab.count(css("tbody button.link")) == 1

  linked = link.read(tab.address().cut('#').1 else "") else panic("the link can't be read")
  expect linked.design.listed.map(mode => "{mode.name}") == ["معركة", "קרב"]
  tab.click("New simulation")
  expect tab.value("Mode 1 name") == "معركة" and tab.value("Mode 2 name") == "קרב"
}
