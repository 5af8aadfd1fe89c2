import test_tabs { css }

import ./steps { open_empty_console, send_party, skip, step }

with test_tabs

test "the figures count players, and average over those who were matched" {
  set_time_limit(120s)
  tab = open_empty_console()

  // Five hours after launch, 0.8 to the power of 5/24 is left.
  expect tab.texts(css(".figures .value")) == ["0", "95%", "–", "–", "–", "–"]

  // These meet at US East after 25 seconds, when the limit reaches US West's 85 ms.
  send_party(tab, "1500, 1540")
  send_party(tab, "1480, 1520", home: "US West")
  send_party(tab, "100")
  expect tab.texts(css(".figures .value"))[0] == "5"
  step(tab, 300)
  expect tab.texts(css(".figures .value")) == ["0", "95%", "20%", "0:25", "55 ms", "60"]
  expect tab.texts(css(".figures .note"))[..2] == ["4 in matches", "5 joins an hour"]
  skip(tab, "1 hour")
  expect tab.texts(css(".figures .value")) == ["0", "95%", "–", "–", "–", "–"]
}
