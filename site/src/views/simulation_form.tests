import test_tabs { BrowserTab, css, open_tab, role }

import ../link
import ./help { commands }
import ./readings { clock, expect_the_sample_figures, figure, verdict }
import ./steps {
  click_outside, enter_modes, open_empty_console, open_empty_form, open_four_modes, send_duelist,
  send_party, step,
}

with test_tabs

fn problems(tab: BrowserTab) -> List<Text> { tab.texts(css("dialog small.danger")) }

const team_size = "A team size is a whole number from 1 to 6."

test "a wrong field says what's wrong, and disables Start over until the sample is put back" {
  set_time_limit(120s)
  tab = open_empty_form()
  for (field, text, problem) in [
    ("Mode 1 name", "   ", "Give the mode a name."),
    ("Mode 2 name", "abcdefghijklmnopq", "A name can have up to 16 characters."),
    ("Mode 3 team size", "0", team_size),
    ("Mode 3 team size", "7", team_size),
    ("Mode 3 team size", "2.5", team_size),
    ("Mode 4 popularity", "0", "A popularity is a whole number from 1 to 100."),
    ("Asia share", "", "A share is a whole number from 0 to 100."),
    ("Least patience", "29", "The least patience is a whole number from 30 to 600."),
    (
      "Launch skill limit stops at",
      "2010",
      "“Stops at” is a number from 0 to 2000, in steps of 10.",
    ),
    (
      "Launch ping limit each minute",
      "65",
      "“Each minute” is a number from 0 to 200, in steps of 10.",
    ),
  ] {
    before = tab.value(field)
    tab.type(field, text)
    expect tab.is_disabled("Start over") and problems(tab) == [problem]
    expect tab.attribute(field, "aria-invalid") == "true"
    expect tab.texts(css("#{tab.attribute(field, "aria-describedby") else ""}")) == [problem]
    tab.click("Use the sample game")
    expect not tab.is_disabled("Start over") and problems(tab).is_empty()
    expect tab.value(field) == before
  }

  expect tab.value("Players a day at launch") == "60000"
}

test "a game's number that's out of range stays in its field when a mode is added" {
  tab = open_empty_form()
  tab.type("Mode 1 popularity", "101")
  tab.click("Add a mode")
  expect tab.value("Mode 1 popularity") == "101"
}

test "the hints give the game's bounds" {
  tab = open_empty_form()
  for words in [
    "with teams of 1 to 6. Popularity is from 1 to 100,",
    "Each share of the players is from 0 to 100,",
    "before they give up, from 30 to 600.",
  ] {
    expect tab.has_text(css("dialog"), words)
  }
}

test "an audience's number that's too large turns just its own hint red" {
  set_time_limit(120s)
  tab = open_empty_form()
  for (field, highest, hint) in [
    ("Players a day at launch", 100_000, "From 0 to 100000. With 0, only your test parties join."),
    ("Audience lost each day, %", 100, "From 0 to 100."),
    ("Parties with friends, %", 100, "From 0 to 100. The rest join alone."),
    ("Seed", 999_999, "From 0 to 999999. The same seed brings the same people."),
  ] {
    tab.type(field, "{highest + 1}")
    expect problems(tab) == [hint] and tab.is_disabled("Start over")
    expect tab.is_visible("Check what's in red.")
    tab.type(field, "{highest}")
    expect problems(tab).is_empty() and not tab.is_disabled("Start over")
    expect not tab.is_visible("Check what's in red.")
  }
}

test "a launch limit may stop below its start, and the form, Settings and the answer say so" {
  set_time_limit(120s)
  warning = "It stops below its start, so it stays at 40."
  tab = open_empty_form()
  tab.type("Launch ping limit stops at", "40")
  expect tab.texts(css("dialog .warning")) == [warning]
  tab.click("Start over")
  expect tab.texts(css(".settings .warning")) == [warning]
  send_party(tab, "1500", ping: 50)
  expect verdict(tab)[1]
    == "The nearest open server is US East, at 50 ms. Their limit is 40, and will never widen that far."
}

test "fields that don't go together say so" {
  set_time_limit(120s)
  tab = open_empty_form()
  enter_modes(tab, [("Duel", 1), (" duel ", 2)])
  expect tab.is_disabled("Start over")
  expect problems(tab) == ["Another mode has this name.", "Another mode has this name."]

  tab.click("Use the sample game")
  for region in Region.all { tab.type("{region.label} share", "0") }
  expect tab.is_disabled("Start over")
    and problems(tab) == ["At least one share has to be above 0."]

  tab.click("Use the sample game")
  tab.type("Least patience", "200")
  tab.type("Most patience", "100")
  expect tab.is_disabled("Start over")
  expect problems(tab) == ["The most patience can't be less than the least."]
  tab.type("Most patience", "200")
  expect not tab.is_disabled("Start over")
}

test "a game has one to six modes, and what's typed stays with its mode" {
  set_time_limit(120s)
  tab = open_empty_form()
  for _ in 0..2 { tab.click("Add a mode") }
  expect tab.is_disabled("Add a mode") and tab.is_focused("Mode 6 name")
  tab.type("Mode 6 name", "Last")
  tab.type("Mode 6 team size", "many")
  for _ in 0..5 { tab.click("Remove mode 1") }
  expect tab.is_disabled("Remove mode 1") and tab.is_focused("Add a mode")
  expect tab.value("Mode 1 name") == "Last" and problems(tab) == [team_size]
}

test "the form opens with what the simulation started from, and Cancel changes nothing" {
  set_time_limit(120s)
  tab = open_empty_form()
  enter_modes(tab, [(" Duel ", 1), ("Raid", 6)])
  tab.click("Start over")
  send_duelist(tab)
  tab.click("Asia server")
  tab.type("Skill limit starts at", "300")
  (screen, address) = (tab.screen(), tab.address())
  tab.click("New simulation")
  expect tab.value("Mode 1 name") == "Duel" and tab.value("Mode 2 team size") == "6"
  expect tab.is_checked("Asia open at launch")
    and tab.value("Launch skill limit starts at") == "150"
  tab.click("Use the sample game")
  tab.click("Cancel")
  expect tab.screen() == screen and tab.address() == address
}

test "popularities are relative, so twice the sample's give the same figures" {
  set_time_limit(120s)
  tab = open_tab("/")
  tab.click("New simulation")
  for at, popularity in [44, 84, 48, 24] { tab.type("Mode {at + 1} popularity", "{popularity}") }
  tab.click("Start over")
  expect_the_sample_figures(tab)
}

test "the form fits a phone, with its buttons always in sight" {
  set_time_limit(120s)
  tab = open_empty_form()
  for _ in 0..2 { tab.click("Add a mode") }
  for width in [320, 390, 1280] {
    tab.resize(width, 640)
    expect not tab.overflows_horizontally(css("dialog"))
    for field in ["Seed", "Mode 6 name", "Launch ping limit stops at"] {
      tab.focus(field)
      (button, box) = (tab.bounding_box("Start over"), tab.bounding_box(field))
      expect button.y + button.height <= 640.0 and button.x + button.width <= F64(width)
      expect box.y + box.height <= button.y and box.width >= 80.0
    }
  }
}

test "a click outside leaves the form as it was typed, and Escape or Cancel drops it" {
  set_time_limit(120s)
  tab = open_tab("/")
  tab.click("Pause")
  for is_by_key in [true, false] {
    tab.click("New simulation")
    expect tab.value("Mode 1 name") == "Duos"
    tab.type("Mode 1 name", "Mine")
    click_outside(tab)
    expect tab.count(role(:dialog, "New simulation")) == 1 and tab.value("Mode 1 name") == "Mine"
    if is_by_key { tab.press("escape") } else { tab.click("Cancel") }
    expect tab.count(css("dialog")) == 0
  }

  tab.click("New simulation")
  expect tab.value("Mode 1 name") == "Duos"
}

// Each slip is followed by every shortcut's key, since it may have taken the focus out of its
// field.
test "no slip of the hand loses the typing, or reaches the page behind the form" {
  set_time_limit(120s)
  tab = open_empty_console()
  send_party(tab, "1500")
  behind = tab.screen()
  tab.click("New simulation")
  tab.type("Mode 1 name", "Mine")
  typed = tab.screen()
  size = tab.bounding_box(css("dialog"))
  for (x, y) in [
    (-40.0, 100.0),
    (size.width + 40.0, 100.0),
    (100.0, -8.0),
    (100.0, size.height + 8.0),
    (8.0, 100.0),
  ] {
    for _ in 0..2 { click_outside(tab, x: x, y: y) }
    for command in commands.filter(command => command.keys != "escape") { tab.press(command.keys) }
    expect tab.screen() == typed
  }

  // Selecting a field's text can end outside the form.
  tab.point_at("Mode 1 name", 40.0, 10.0)
  tab.pointer_down()
  tab.point_at(css("dialog"), -40.0, 100.0)
  tab.pointer_up()
  expect tab.screen() == typed
  click_outside(tab)
  tab.press("escape")
  expect tab.screen() == behind
}

test "a new simulation that's half filled in or canceled changes nothing" {
  tab = open_empty_console()
  send_party(tab, "1500")
  tab.click("New simulation")
  tab.type("Audience lost each day, %", "101")
  expect tab.is_disabled("Start over")
  tab.click("Cancel")
  expect figure(tab, "Waiting now") == "1"
  tab.click("New simulation")
  expect tab.value("Audience lost each day, %") == "20"
    and tab.value("Players a day at launch") == "0"
}

test "starting over clears the queue and turns the clock back" {
  tab = open_empty_console()
  send_party(tab, "1500")
  step(tab, 10)
  tab.click("New simulation")
  tab.click("Start over")
  expect clock(tab) == ["Day 1", "23:00", ":00"]
  expect figure(tab, "Waiting now") == "0"
}

test "starting over forgets who was asked about" {
  set_time_limit(120s)
  tab = open_tab("/")
  tab.click(css(".longest li:first-child button"))
  tab.click("New simulation")
  tab.click("Start over")
  expect tab.is_visible("Why are they still waiting?")
}

test "a game with fewer modes leaves nothing of the last one on the page" {
  set_time_limit(120s)
  tab = open_four_modes()
  tab.type("Brawl queue", "Merged into Ranked")
  for _ in 0..2 { send_party(tab, "1500", mode: "Ranked 3v3") }
  tab.click(each("Waiting", "Modes"))
  expect tab.has_text(css(".why"), "Ranked") and tab.has_text(css("tbody"), "Ranked")
  tab.click("New simulation")
  enter_modes(tab, [("Solo", 1)])
  tab.click("Start over")
  expect not tab.has_text(css("body"), "Ranked") and tab.has_text(css("body"), "Solo 1v1")
}

test "the lists keep the order that the modes were entered in" {
  set_time_limit(120s)
  tab = open_four_modes()
  titles: List<Text> = ["Raid 6v6", "Duel 1v1", "Brawl 3v3", "Ranked 3v3"]
  expect tab.texts(css(".mode > span")) == titles
  tab.click("Modes")
  expect tab.texts(css("tbody td:first-child")) == ["Raid", "Duel", "Brawl", "Ranked"]
  tab.click("Test party")
  expect tab.texts(css("dialog select:has([value=first]) option")) == titles
}

// test/right_to_left.py measures how these names are drawn.
test "a name in Arabic or Hebrew is still found, and is kept just as it was typed" {
  set_time_limit(120s)
  tab = open_empty_form()
  enter_modes(tab, [("معركة", 3), ("קרב", 5)])
  tab.click("Start over")
  tab.click("Test party")
  tab.type("Mode", "first")
  tab.click("Join the queue")
  tab.type(css("input[type=search]"), "קרב")
  expect tab.count(css("tbody button.link")) == 0
  tab.type(css("input[type=search]"), "معركة")
  expect tab.count(css("tbody button.link")) == 1

  linked = link.read(tab.address().cut('#').1 else "") else panic("the link can't be read")
  expect linked.design.listed.map(mode => "{mode.name}") == ["معركة", "קרב"]
  tab.click("New simulation")
  expect tab.value("Mode 1 name") == "معركة" and tab.value("Mode 2 name") == "קרב"
}
