import test_tabs { BrowserTab, css, open_tab }

import ./readings { clock, expect_the_sample_figures, figure }
import ./steps { enter_modes, open_duel, open_empty_form, send_duelist, skip, step }

with test_tabs

const refusal = "That link couldn't be read, so this is the sample game."

// The copied link, without the site's origin.
fn copied_address(tab: BrowserTab) -> Text {
  tab.click("Copy link")
  copied = tab.copied() else panic("nothing was copied")
  address = copied.cut_text("://").1?.cut('/').1 else panic("{copied} isn't a whole address")
  "/{address}"
}

fn form_values(tab: BrowserTab) -> List<Text> {
  tab.click("New simulation")
  var fields: List<Text> = ["Players a day at launch", "Seed", "Most patience"]
  for mode in 1..=3 {
    for part in ["name", "team size", "popularity"] { fields.push("Mode {mode} {part}") }
  }

  values = fields.map(field => tab.value(field)) + ["{tab.is_checked("Asia open at launch")}"]
  tab.click("Cancel")
  values
}

fn first_day(tab: BrowserTab) -> List<Text> {
  skip(tab, "Next midnight")
  tab.click("Days")
  tab.texts(css("tbody td"))
}

test "a link gives another browser the same game and the same day, and one that's cut doesn't" {
  set_time_limit(120s)
  tab = open_empty_form()
  enter_modes(tab, [("Capture & Hold", 2), ("50% #1, a/b?", 3), ("ダブルス", 2)])
  tab.click("Asia open at launch")
  tab.type("Players a day at launch", "5000")
  tab.type("Seed", "4321")
  tab.click("Start over")
  row = first_day(tab)
  tab.type("ダブルス queue", "Merged into Capture & Hold")
  address = copied_address(tab)
  expect address == tab.address() and tab.has_text(css(".toast"), "Link copied.")

  other = open_tab(address, browser: "studio")
  expect clock(other) == ["Day 1", "23:00", ":00"]
  expect not other.is_visible(refusal) and other.count(css("ol li")) == 0
  expect first_day(other) == row and row.size == 6
  expect form_values(other) == [
    "5000", "4321", "300", "Capture & Hold", "2", "42", "50% #1, a/b?", "3", "24", "ダブルス", "2",
    "12", "false",
  ]

  cut = open_tab(address.first_bytes(address.size - 1), browser: "careless")
  expect cut.is_visible(refusal)
  expect_the_sample_figures(cut)
}

test "a reload starts the same game afresh, without its changes or test parties" {
  set_time_limit(120s)
  tab = open_duel()
  send_duelist(tab)
  tab.click("Asia server")
  step(tab, 10)
  tab.reload()
  expect clock(tab) == ["Day 1", "23:00", ":00"]
  expect figure(tab, "Waiting now") == "0" and tab.is_checked("Asia server")
  expect tab.texts(css(".mode > span")) == ["Duel 1v1"]
}

test "a link that's pasted over the address is opened, and Back returns to the last one" {
  set_time_limit(120s)
  tab = open_duel()
  tab.click("Test party")
  tab.visit("/#nonsense")
  expect tab.is_visible(refusal) and tab.count(css(".mode")) == 4 and tab.count(css("dialog")) == 0
  tab.back()
  expect not tab.is_visible(refusal) and tab.texts(css(".mode > span")) == ["Duel 1v1"]
}

test "a refused link isn't passed on, and is forgotten at Start over" {
  set_time_limit(120s)
  tab = open_tab("/#nonsense")
  expect copied_address(tab) == "/" and tab.is_visible(refusal)
  tab.click("New simulation")
  tab.type("Players a day at launch", "0")
  tab.click("Start over")
  expect not tab.is_visible(refusal) and copied_address(tab).starts_with("/#")
}

test "the plain address isn't a refused link, even with a mail program's additions" {
  expect not open_tab(each("/", "/?utm_source=mail")).is_visible(refusal)
}
