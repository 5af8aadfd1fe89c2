// The percentage of the players that "New simulation" shows for each mode.
import random
import test_tabs { BrowserTab, css, open_tab }

import ../rules/crowds { any_design }
import ../rules/world { day, hour }
import ../simulation/audience { Audience, Percent }
import ./readings { expect_the_sample_figures }
import ./steps { enter_modes, link_to, open_empty_form, skip }

with test_tabs

fn percents_shown(tab: BrowserTab) -> List<Text> { tab.texts(css(".mode-line .percent")) }

fn about(percents: [Int]) -> List<Text> { percents.map(percent => "About {percent}% of players") }

fn enter_mix(tab: BrowserTab, popularities: [Int], with_friends: Int) {
  for at, popularity in popularities { tab.type("Mode {at + 1} popularity", "{popularity}") }
  tab.type("Parties with friends, %", "{with_friends}")
}

test "the form gives the rule and the sample game's shares, which follow the typing" {
  set_time_limit(120s)
  tab = open_tab("/")
  tab.click("New simulation")
  expect percents_shown(tab) == about([16, 38, 27, 20])
  expect tab.has_text(
    css("dialog"),
    "Each party picks by popularity, among the modes whose teams it fits.",
  )
  expect not tab.has_text(css("dialog"), "three quarters")
  tab.type("Parties with friends, %", "0")
  expect percents_shown(tab) == about([22, 42, 24, 12])
  tab.click("Remove mode 2")
  expect percents_shown(tab) == about([38, 41, 21])
  tab.click("Use the sample game")
  tab.click("Start over")
  expect_the_sample_figures(tab)
}

test "a mode that's added has its share at once, though it has yet to be named" {
  set_time_limit(120s)
  tab = open_empty_form()
  tab.click("Add a mode")
  expect ["name", "team size", "popularity"].map(part => tab.value("Mode 5 {part}"))
    == ["", "3", "25"]
  expect tab.is_visible("Give the mode a name.") and tab.is_disabled("Start over")
  expect percents_shown(tab) == about([13, 30, 22, 17, 18])
}

test "no share is shown while a number that they depend on is wrong" {
  set_time_limit(120s)
  tab = open_empty_form()
  for (field, text) in [
    ("Mode 1 popularity", "0"),
    ("Mode 4 popularity", "101"),
    ("Mode 2 popularity", ""),
    ("Mode 3 team size", "7"),
    ("Mode 1 team size", "two"),
    ("Parties with friends, %", "101"),
    ("Parties with friends, %", ""),
  ] {
    before = tab.value(field)
    tab.type(field, text)
    expect percents_shown(tab).is_empty()
    tab.type(field, before)
    expect percents_shown(tab) == about([16, 38, 27, 20])
  }

  for field in ["Mode 1 name", "Players a day at launch", "Seed", "Asia share", "Most patience"] {
    tab.type(field, "")
  }

  expect percents_shown(tab) == about([16, 38, 27, 20])
}

test "a duel at 3 beside a squad at 1 is shown the 35% that it gets" {
  set_time_limit(120s)
  tab = open_empty_form()
  tab.type("Players a day at launch", "20000")
  tab.type("Audience lost each day, %", "0")
  enter_modes(tab, [("Duel", 1), ("Squad", 5)])
  enter_mix(tab, [3, 1], 30)
  expect percents_shown(tab) == about([35, 65])
  tab.click("Start over")
  for _ in 0..2 { skip(tab, "Next midnight") }
  tab.click("Modes")
  expect tab.texts(css("tbody td:nth-child(2)")) == ["6,730", "12,392"]
  tab.click("New simulation")
  enter_mix(tab, [1, 3], 30)
  expect percents_shown(tab) == about([12, 88])
  enter_mix(tab, [1, 3], 100)
  expect percents_shown(tab) == about([0, 100])
}

test "only the sizes of party that fit count, and a half is rounded up" {
  set_time_limit(120s)
  tab = open_empty_form()
  enter_modes(tab, [("Duel", 1), ("Trio", 3)])
  enter_mix(tab, [1, 1], 50)
  expect percents_shown(tab) == about([15, 85])
  enter_modes(tab, [("Duel", 1), ("Ranked", 1)])
  enter_mix(tab, [1, 7], 100)
  expect percents_shown(tab) == about([13, 88])
}

// Half a point of the margin is for the rounding. The rest is over five standard deviations of what
// chance does to a day of 100,000 players.
test "in any game, each mode gets the share that the form shows" {
  set_time_limit(120s)
  seed = each(0..42)
  with_friends = Percent(seed % 21 * 5)
  design = any_design(seed)
  audience = Audience { daily_players: 100_000, daily_loss: 0, with_friends }
  var rng = random.new(seed), choosing = List.filled(design.listed.size, 0)
  for now in day..2 * day by hour {
    for party in audience.arrivals(design, now, hour, edit rng) {
      choosing[Int(party.first_choice())] += party.size()
    }
  }

  tab = open_tab(link_to(Audience { ..audience, daily_players: 0 }, design: design))
  tab.click("New simulation")
  shown = percents_shown(tab).filter_map(text => text.strip_prefix("About ")?.cut('%').0.to_int())
  expect shown.size == choosing.size
  for at, players in choosing {
    expect (F64(shown[at]) - 100.0 * F64(players) / F64(choosing.sum())).abs() <= 2.0
  }
}

test "the largest numbers give their shares, each under its own mode and whole on a phone" {
  set_time_limit(120s)
  tab = open_empty_form()
  enter_modes(tab, List.filled_by(6, at => ("Raid {at}", 6)))
  enter_mix(tab, [100; 6], 100)
  expect percents_shown(tab) == about([17; 6])
  for width in [320, 390, 1280] {
    tab.resize(width, 640)
    expect not tab.overflows_horizontally(css("dialog"))
    fields = tab.bounding_boxes(css(".mode-line input"))
    for at, box in tab.bounding_boxes(css(".mode-line .percent")) {
      above = fields[3 * at]
      expect 0.0 <= box.y - (above.y + above.height) < 8.0 and 16.0 <= box.height < 24.0
      expect box.x >= 0.0 and box.x + box.width <= F64(width)
      expect not fields.any(field => field.overlaps(box))
    }
  }
}
