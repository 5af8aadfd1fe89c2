// Steps that the page tests share. readings.tests reads back what they lead to.
import test_tabs { BrowserTab, css, open_tab, wait }

import ../link
import ../rules/design { Design, sample_design }
import ../rules/world { Region }
import ../simulation/audience { Audience }
import ../simulation/setup { Setup }
import ../stopwatch { Stopwatch }

// It moves on by `step` each time that it's read, as if the game were heavy.
pub shared type SlowStopwatch { pub step: Int, pub now: Int = 0 }

pub SlowStopwatch is Stopwatch {
  fn milliseconds(edit self) -> Int {
    @now += @step
    @now
  }
}

pub fn link_to(audience: Audience, design: Design = sample_design()) -> Text {
  "/#{link.write(Setup { audience, design })}"
}

// A paused page at 23:00 with no simulated audience, so that every figure can be worked out by
// hand.
pub fn open_empty_console() -> BrowserTab {
  tab = open_empty_form()
  tab.click("Start over")
  tab
}

// Replaces the modes in the open form. Each is a name and a team size.
pub fn enter_modes(tab: BrowserTab, modes: [(Text, Int)]) {
  while tab.count(css("[id^=mode-name]")) > modes.size { tab.click("Remove mode 1") }
  while tab.count(css("[id^=mode-name]")) < modes.size { tab.click("Add a mode") }
  for at, (name, team_size) in modes {
    tab.type("Mode {at + 1} name", name)
    tab.type("Mode {at + 1} team size", "{team_size}")
  }
}

// The form, with the sample game and no simulated audience.
pub fn open_empty_form() -> BrowserTab {
  tab = open_tab("/")
  tab.click("New simulation")
  tab.type("Players a day at launch", "0")
  tab
}

// The form, with no simulated audience and the one mode Duel 1v1.
pub fn open_duel_form(closed: [Region] = []) -> BrowserTab {
  tab = open_empty_form()
  enter_modes(tab, [("Duel", 1)])
  for server in closed { tab.click("{server.label} open at launch") }
  tab
}

pub fn open_duel(closed: [Region] = []) -> BrowserTab {
  tab = open_duel_form(closed: closed)
  tab.click("Start over")
  tab
}

// A duel that launches in Europe alone, with tight limits.
pub fn open_european_duel(most_patience: Int = 120) -> BrowserTab {
  tab = open_duel_form(closed: Region.all.filter(region => region != :europe))
  for at, label in ["starts at", "each minute", "stops at"] {
    tab.type("Launch skill limit {label}", "0")
    tab.type("Launch ping limit {label}", ["40", "30", "150"][at])
  }

  tab.type("Least patience", "30")
  tab.type("Most patience", "{most_patience}")
  tab.click("Start over")
  tab
}

pub fn open_four_modes() -> BrowserTab {
  tab = open_empty_form()
  enter_modes(tab, [("Raid", 6), ("Duel", 1), ("Brawl", 3), ("Ranked", 3)])
  tab.click("Start over")
  tab
}

// `ping` is to the party's own server.
pub fn send_party(
  tab: BrowserTab,
  skills: Str,
  home: Str = "US East",
  mode: Str = "Duos 2v2",
  ping: Int = 25,
) {
  tab.click("Test party")
  tab.type("Skills", skills)
  tab.type("Home", home)
  tab.type("Mode", mode)
  tab.type("Ping to their own server, ms", "{ping}")
  tab.click("Join the queue")
}

pub fn send_duelist(tab: BrowserTab, skill: Str = "1500", home: Str = "US East") {
  send_party(tab, skill, home: home, mode: "Duel 1v1")
}

pub fn send_two_duelists_and_wait(tab: BrowserTab) {
  for _ in 0..2 { send_duelist(tab) }
  step(tab, 120)
}

pub fn step(tab: BrowserTab, seconds: Int) {
  for _ in 0..seconds / 5 { tab.click("5 seconds") }
}

pub fn skip(tab: BrowserTab, button: Str) {
  tab.click(button)
  wait(3s)
}

pub fn click_outside(tab: BrowserTab, x: F64 = -40.0, y: F64 = 100.0) {
  tab.point_at(css("dialog"), x, y)
  tab.pointer_down()
  tab.pointer_up()
}
