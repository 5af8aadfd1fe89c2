import test_tabs { css }

import ./steps { open_empty_console, send_party, step }

test "the map counts each server's players, and draws those who came from elsewhere"
    with test_tabs {
  set_time_limit(120s)
  tab = open_empty_console()
  tab.click("Asia server")
  send_party(tab, "1500, 1500", home: "Europe")
  send_party(tab, "1500", home: "Europe")
  send_party(tab, "1500")
  step(tab, 40)
  expect tab.texts(css("g.server text")) == ["0", "0", "0", "4", "closed", "0"]
  expect tab.texts(css(".abroad")) == ["1 of 4 are on another region's server"]
  expect tab.attribute(css(".flow-line.home-us_east"), "d") == "M25.5 8.8Q35.7 4.0 46.7 6"
}

test "at the studio's midnight it's dark in the Americas and light in Asia" {
  expect [15, 26, 33, 72, 80].map(column => daylight(column, day)) == [0.0, 0.0, 0.0, 1.0, 1.0]
  expect daylight(26, day + 12 * hour) == 1.0
}
