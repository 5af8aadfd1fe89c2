import test_tabs { css }

import ./steps { open_empty_console, send_party, skip }

with test_tabs

test "the chart draws the chosen measure for both runs, and marks the change" {
  set_time_limit(120s)
  tab = open_empty_console()
  tab.click("US East server")
  for _ in 0..2 { send_party(tab, "1500, 1500") }
  send_party(tab, "100")
  skip(tab, "Next midnight")
  expect tab.texts(css(".plot .level")) == ["0%", "10%", "20%"]
  expect tab.attribute(css("path.real"), "d") == "M17.7,0.0h0"

  // The sixth of 31 hours has 85 ms, or 25 ms if left alone, on a scale of 120.
  tab.click("Average ping")
  expect tab.texts(css(".plot .level")) == ["0 ms", "60 ms", "120 ms"]
  expect tab.attribute(css("path.real"), "d") == "M17.7,29.2h0"
  expect tab.attribute(css("path.launch"), "d") == "M17.7,79.2h0"
  expect tab.attribute(css(".hour:has(+ svg)"), "data-tip")
    == "Day 1, 23:00 · 5 joined · Average ping 85 ms, or 25 ms if left alone"
  expect tab.attribute(css(".decision"), "data-tip") == "Day 1, 23:00 · Close US East"
  expect (tab.attribute(css(".decision"), "style") else "").starts_with("left: 16.12")
  expect (tab.attribute(css(".now"), "style") else "").starts_with("left: 19.35")
  expect tab.texts(css(".night")) == ["Day 2", "Day 3"]
}

test "the bars show each hour's players against the busiest hour's" {
  set_time_limit(120s)
  tab = open_empty_console()
  send_party(tab, "1, 2, 3, 4")
  skip(tab, "1 hour")
  send_party(tab, "1")
  skip(tab, "1 hour")
  expect tab.attribute(css(".hour:has(+ .hour + svg) span"), "style") == "height: 100%;"
  expect tab.attribute(css(".hour:has(+ svg) span"), "style") == "height: 25%;"
  expect tab.is_visible("players joining, up to 4 an hour")
}

// The tooltips that only a pointer can bring up.
const pointer_tips = "[data-tip]:is(:not(button), [tabindex='-1'])"

test "all that a pointer's tooltip says is also in a table or a list" {
  set_time_limit(120s)
  tab = open_empty_console()
  tab.click("US East server")
  for _ in 0..2 { send_party(tab, "1500, 1540") }
  skip(tab, "1 hour")
  send_party(tab, "100", home: "Asia")

  // A star, a change and six hours. A new kind of tooltip needs its own place below.
  expect tab.count(css(pointer_tips)) == 8
  expect tab.attribute(css(".party"), "data-tip") == tab.texts(css("tbody td"))[..2].join(" · ")
  expect tab.attribute(css(".decision"), "data-tip") == tab.texts(css("ol li > *")).join(" · ")
  tab.click("Hours")
  for column, measure in Measure.all {
    tab.click(css(".segmented button", text: measure.label))
    for row in 1..=6 {
      cells = tab.texts(css("tbody tr:nth-child({row}) td"))
      (real, launch) = cells[2 + column].replace(" ▲", "").cut_text(" vs ")
      other = if launch is some(value) and value != "–" { ", or {value} if left alone" } else { "" }

      expect tab.attribute(css(".hour[data-tip^='{cells[0]}']"), "data-tip")
        == "{cells[0]} · {cells[1]} joined · {measure.label} {real}{other}"
    }
  }
}

test "when nobody has joined, the chart doesn't say that somebody has" {
  tab = open_empty_console()
  expect tab.texts(css("li:has(.key-joined)")) == ["players joining, up to 0 an hour"]
}
