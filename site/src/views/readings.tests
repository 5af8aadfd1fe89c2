// What the page shows, read back for the page tests.
import test_tabs { BrowserTab, css }

// Headlines that several tests look for.
pub const ready = "A match is ready"
pub const passed_over = "Others get the next match"
pub const too_large = "Too many friends for a team"

pub fn clock(tab: BrowserTab) -> List<Text> { tab.texts(css(".clock span")) }

fn place_of_figure(tab: BrowserTab, label: Str) -> Int {
  tab.texts(css(".figures dt")).find(label) else panic("no figure is labeled {label}")
}

pub fn figure(tab: BrowserTab, label: Str) -> Text {
  tab.texts(css(".figures .value"))[place_of_figure(tab, label)]
}

pub fn note_under(tab: BrowserTab, label: Str) -> Text {
  tab.texts(css(".figures .note"))[place_of_figure(tab, label)]
}

// Every figure, as in "Gave up: 10%".
pub fn all_figures(tab: BrowserTab) -> List<Text> {
  tab.texts(css(".figures dt")).map(label => "{label}: {figure(tab, label)}")
}

// What the sample game and the default audience show at 23:00.
pub fn expect_the_sample_figures(tab: BrowserTab) {
  expect all_figures(tab) == [
    "Waiting now: 74",
    "Still playing: 95%",
    "Gave up: 10%",
    "Average wait: 1:09",
    "Average ping: 63 ms",
    "Skill spread: 227",
  ]
  expect note_under(tab, "Waiting now") == "354 in matches"
  expect note_under(tab, "Still playing") == "2,968 joins an hour"
}

// The answer's headline, and the sentence under it.
pub fn verdict(tab: BrowserTab) -> List<Text> { tab.texts(css(".verdict > *")) }

// What Settings warns of under each mode, found as a screen reader finds it.
pub fn mode_warnings(tab: BrowserTab) -> List<Text> {
  var warnings = List<Text>()
  for mode in ["Duos", "Arena", "Payload", "Siege"] {
    id = tab.attribute("{mode} queue", "aria-describedby") else continue
    under_it = css(".mode:has([aria-label='{mode} queue']) + #{id}")
    warnings.push("{mode}: {tab.texts(under_it).join("")}")
  }

  expect tab.count(css(".settings .caution")) == warnings.size
  warnings
}

// What the list of longest waits says of each party. It closes any answer, to get to the list.
pub fn listed_reasons(tab: BrowserTab) -> List<Text> {
  if tab.is_visible("Close") { tab.click("Close") }
  tab.texts(css(".longest small"))
}
