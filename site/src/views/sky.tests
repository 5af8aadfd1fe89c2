import test_tabs { css }

import ../rules/party { top_skill }
import ./steps { open_empty_console, send_party, step }

with test_tabs

test "a party is drawn across its members' skills, and rises as it waits" {
  tab = open_empty_console()
  expect tab.is_visible("Nobody is waiting.")
  send_party(tab, "1000, 1100, 1400", mode: "Arena 3v3")
  step(tab, 60)
  expect tab.attribute(css(".party"), "style") == "left: 25%; width: 20%; top: 80%;"
  expect tab.attribute(css(".star:nth-child(2)"), "style") == "left: 25%;"
}

test "the cone shows what all of a party's members accept" {
  widening = Widening { start: 100, per_minute: 100, most: 300 }
  solo = cone_points(widening, 1500, 1500, 300)
  expect solo.starts_with("45.0,100.0 ")
    and solo.contains(" 35.0,0.0 65.0,0.0 ")
    and solo.ends_with(" 55.0,100.0")

  // Friends who are 200 apart accept nobody for the first minute.
  expect cone_points(widening, 1400, 1600, 300).starts_with("45.0,80.0 ")
  expect cone_points(widening, 1000, 1400, 300) == ""
}

test "a new match and a party that gave up are marked for half a minute" {
  set_time_limit(120s)
  tab = open_empty_console()
  send_party(tab, "100")
  send_party(tab, "1500, 1540")
  step(tab, 25)
  send_party(tab, "1480, 1520")
  step(tab, 5)
  expect tab.attribute(css(".constellation polyline"), "points")
    == "49.0,98.3 51.0,98.3 50.0,90.0 52.0,90.0"
  step(tab, 30)
  expect tab.count(css(".constellation")) == 0
  step(tab, 240)
  expect tab.count(css(".loss")) == 1 and tab.count(css(".party")) == 0
  step(tab, 30)
  expect tab.count(css(".loss")) == 0
}

test "clicking a star pauses the clock and follows that party" {
  tab = open_empty_console()
  send_party(tab, "1000")
  send_party(tab, "2000")
  tab.click("Play")
  tab.click(css(".party[aria-label=FeralGecko7]"))
  expect tab.is_visible("Play") and tab.is_visible("skills that FeralGecko7 will accept")
}

test "the marks at the edges say that they stand for the skills beyond them too" {
  tab = open_empty_console()
  expect tab.texts(css(".mark")) == ["≤500", "1000", "skill 1500", "2000", "≥2500"]
  send_party(tab, "100")
  send_party(tab, "3000")
  expect tab.attribute(css(".party[aria-label=FeralGecko7]"), "style")
    == "left: 0%; width: 0%; top: 100%;"
  expect tab.attribute(css(".party[aria-label=KeenLynx12]"), "style")
    == "left: 100%; width: 0%; top: 100%;"
}

// Reads a mark's label as a person would.
fn stands_for(label: Str, skill: Int) -> Bool {
  if label.strip_prefix("≤")?.to_int() is some(most) { return skill <= most }
  if label.strip_prefix("≥")?.to_int() is some(least) { return skill >= least }
  label.replace("skill ", "").to_int() == skill
}

test "every skill is drawn at a mark just when the mark's label stands for it" {
  tab = open_empty_console()
  labels = tab.texts(css(".mark"))
  expect not labels.is_empty()
  for label in labels {
    place = tab.attribute(css(".mark", text: label), "style")
    for skill in 0..=top_skill {
      expect (place == "left: {across(skill)}%;") == stands_for(label, skill)
    }
  }
}

test levels {
  30  => [0, 30]
  115 => [0, 60, 115]
  121 => [0, 60, 121]
  300 => [0, 60, 120, 180, 240, 300]
}
