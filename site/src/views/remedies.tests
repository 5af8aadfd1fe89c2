// Which changes the answer offers, in what order, and with what warnings.
import test_tabs { BrowserTab, css, open_tab, wait }

import ../explanations
import ../rules/crowds { any_design }
import ../rules/forecast { remedies }
import ../rules/party { Skill }
import ../rules/samples { arena, lobby_of }
import ../rules/world { Region }
import ../simulation/audience { Audience }
import ../simulation/test_party
import ../words
import ./readings { listed_reasons, mode_warnings, ready, too_large, verdict }
import ./steps {
  link_to, open_duel_form, open_empty_console, open_empty_form, open_european_duel, send_duelist,
  send_party, step,
}

with test_tabs

fn titles(tab: BrowserTab) -> List<Text> { tab.texts(css(".remedy > span:first-child")) }

fn promises(tab: BrowserTab) -> List<Text> { tab.texts(css(".remedy > small:first-of-type")) }

test "of servers that are equally quick, the nearest is offered first" {
  set_time_limit(120s)
  tab = open_duel_form(closed: Region.all)
  for label in ["starts at", "stops at"] { tab.type("Launch ping limit {label}", "400") }
  tab.click("Start over")
  for _ in 0..2 { send_duelist(tab, home: "Australia") }
  expect titles(tab)
    == ["Open Australia", "Open Asia", "Open US West", "Open US East", "Open Europe", "Open Brazil"]
  expect promises(tab) == List.filled(6, "match in 0:05")
  expect tab.texts(css(".verdict p")) == ["Nobody can play until one is opened."]
  tab.click(css(".remedy:first-of-type"))
  step(tab, 5)
  expect tab.texts(css(".verdict p")) == ["Duel 1v1 on the Australia server, at 23:00."]
  expect tab.texts(css(".why .members li span:last-child")) == ["25 / 400", "25 / 400"]
  expect tab.texts(css("ol li > span")) == ["Open Australia"]
}

test "a server that was never open is offered, before a limit that's as quick" {
  set_time_limit(120s)
  tab = open_empty_form()
  tab.click("US East open at launch")
  tab.click("Start over")
  for _ in 0..2 { send_party(tab, "1500, 1500") }
  expect tab.texts(css(".outlook")) == ["They get a match in 0:25."]
  expect titles(tab) == ["Open US East", "Set the ping limit to 120, +120 a minute, up to 400 ms"]
  expect promises(tab) == ["match in 0:05", "match in 0:05"]
}

test "five changes that help are all offered, and each can be pressed on a phone" {
  set_time_limit(120s)
  tab = open_empty_console()
  for region in Region.all { tab.click("{region.label} server") }
  for _ in 0..2 { send_party(tab, "1500, 1500") }
  tab.resize(320, 568)
  servers = ["US East", "US West", "Europe", "Brazil", "Asia"]
  expect titles(tab) == servers.map(server => "Open {server}")
  expect promises(tab) == ["0:05", "0:25", "0:40", "1:15", "2:10"].map(time => "match in {time}")
  expect not tab.overflows_horizontally(css("html"))
  for at, server in servers {
    tab.click(css(".remedy:nth-of-type({at + 1})"))
    expect tab.is_checked("{server} server")
    tab.click("{server} server")
  }
}

// forecast.tests holds the rules' list against trying every change, and this holds the page to it.
test "in any game, the page offers all that the rules find, in their order" {
  set_time_limit(120s)
  seed = each(0..36)
  home = Region.all[seed % 6]
  var design = any_design(seed)
  design.open = [seed % 4 == 0, false, false, seed % 5 == 0, false, false]
  design.ping.most = 400
  skills = List.filled(design.team_size(:first), Skill(1500))
  party = test_party.build(skills, home, [:first], 25, design.most_patience)
  lobby = lobby_of([party, party], design: design)
  found = remedies(lobby, lobby.waiting[2])

  tab = open_tab(link_to(Audience { daily_players: 0 }, design: design))
  tab.click("Pause")
  for _ in 0..2 {
    send_party(
      tab,
      "1500 ".repeat(skills.size),
      home: home.label,
      mode: words.mode_title(:first, design),
    )
  }

  expect titles(tab) == found.map(remedy => explanations.change_title(remedy.change, design))
  expect promises(tab) == found.map(remedy => "match in {words.duration(remedy.matched_after)}")
}

test "a suggested limit has the same numbers in every game" {
  set_time_limit(120s)
  tab = open_european_duel()
  for skill in ["1500", "1600"] { send_duelist(tab, skill: skill, home: "Europe") }
  expect tab.texts(css(".remedy > *"))
    == ["Set the skill limit to 150, +150 a minute, up to 600", "match in 0:05"]
}

test "a remedy that's pressed is applied once, even by a double click, and keeps its promise" {
  set_time_limit(120s)
  tab = open_empty_console()
  send_party(tab, "1500, 1500")
  send_party(tab, "2400, 2400")
  expect verdict(tab)[0] == "Too few are close in skill"
  expect tab.texts(css(".outlook")) == ["They give up in 5:00."]
  expect tab.texts(css(".remedy > *"))
    == ["Set the skill limit to 300, +300 a minute, up to 1200", "match in 2:00"]
  tab.double_click(css(".remedy"))
  expect tab.value("Skill limit stops at") == "1200"
  step(tab, 120)
  expect verdict(tab)[0] == "Matched after 2:00"
}

// Merging all of Duos into Arena is no use to the last party, as the first two would take their
// place.
test "moving a merged mode to another queue is offered, when no other merge would do" {
  tab = open_empty_console()
  tab.type("Siege queue", "Merged into Duos")
  for skills in ["1500, 1500", "1500"] { send_party(tab, skills) }
  send_party(tab, "1500, 1500, 1500", mode: "Arena 3v3")
  send_party(tab, "1500, 1500, 1500", mode: "Siege 5v5")
  expect tab.texts(css(".outlook")) == ["They give up in 5:00."]
  expect tab.texts(css(".remedy > *"))
    == ["Merge Siege into Arena", "match in 0:05", "Parties of 4 or more won't fit."]
  tab.click(css(".remedy"))
  step(tab, 5)
  expect verdict(tab) == ["Matched after 0:05", "Arena 3v3 on the US East server, at 23:00."]
}

test "a suggested merge says who won't fit and how many it strands, and then strands them" {
  set_time_limit(120s)
  tab = open_empty_console()
  send_party(tab, "1500, 1500, 1500", mode: "Arena 3v3")
  send_party(tab, "1500, 1500")
  send_party(tab, "1500, 1500", mode: "Arena 3v3")
  expect tab.texts(css(".remedy > *")) == [
    "Merge Arena into Duos",
    "match in 0:05",
    "Parties of 3 or more won't fit.",
    "Strands 3 waiting players.",
  ]
  expect tab.name_of(css(".remedy"))
    == "Merge Arena into Duos match in 0:05 Parties of 3 or more won't fit. Strands 3 waiting players."
  tab.click(css(".remedy"))
  expect listed_reasons(tab) == [too_large, ready, ready]
  expect mode_warnings(tab) == ["Arena: Parties of 3 or more won't fit."]
}

test "a suggested merge that strands nobody only says who won't fit" {
  set_time_limit(120s)
  tab = open_empty_console()
  send_party(tab, "1500, 1500")
  send_party(tab, "1500, 1500", mode: "Arena 3v3")
  expect tab.texts(css(".remedy > *"))
    == ["Merge Arena into Duos", "match in 0:05", "Parties of 3 or more won't fit."]
}

test "those who move along with a merge are counted as stranded, unless they didn't fit before" {
  set_time_limit(120s)
  tab = open_empty_console()
  tab.type("Siege queue", "Merged into Payload")
  send_party(tab, "2500, 2500, 2500, 2500", mode: "Siege 5v5")
  send_party(tab, "2500, 2500, 2500, 2500, 2500", mode: "Siege 5v5")
  send_party(tab, "1500, 1500")
  send_party(tab, "1500, 1500", mode: "Payload 4v4")
  expect tab.texts(css(".remedy > *")) == [
    "Merge Payload into Duos",
    "match in 0:05",
    "Parties of 3 or more won't fit.",
    "Strands 4 waiting players.",
  ]
}

test "a suggested merge into larger teams has no warning, before or after" {
  set_time_limit(120s)
  tab = open_empty_console()
  send_party(tab, "1500, 1500")
  send_party(tab, "1500", mode: "Arena 3v3")
  send_party(tab, "1500, 1500, 1500", mode: "Arena 3v3")
  expect tab.texts(css(".remedy > *")) == ["Merge Duos into Arena", "match in 0:05"]
  tab.click(css(".remedy"))
  expect tab.value("Duos queue") == arena.name and mode_warnings(tab).is_empty()
}

test "giving a mode its own queue back says whom that strands" {
  set_time_limit(120s)
  tab = open_empty_console()
  tab.type("Duos queue", "Merged into Siege")
  for skills in ["1500, 1500, 1500", "1500, 1500", "1500, 1500"] { send_party(tab, skills) }
  expect tab.texts(css(".remedy > *"))
    == ["Give Duos its own queue", "match in 0:05", "Strands 3 waiting players."]
  tab.click(css(".remedy"))
  expect listed_reasons(tab) == [too_large, ready, ready]
}

test "each warning has a line to itself, on a phone too" {
  set_time_limit(120s)
  tab = open_empty_console()
  tab.type("Siege queue", "Merged into Payload")
  send_party(tab, "1500, 1500, 1500", mode: "Arena 3v3")
  send_party(tab, "1500, 1500")
  send_party(tab, "1500, 1500", mode: "Arena 3v3")
  for width in [320, 900, 1280] {
    tab.resize(width, 800)
    expect not tab.overflows_horizontally(css("html"))
      and not tab.overflows_horizontally(css(".remedy"))
    warnings = tab.bounding_boxes(css(".caution"))
    lines = tab.bounding_boxes(css(".remedy > *, .mode, .settings .caution"))
    expect warnings.size == 3
    for box in warnings {
      expect 0.0 < box.height < 24.0 and box.x >= 0.0 and box.x + box.width <= F64(width)
      expect lines.count(line => line.overlaps(box)) == 1
    }
  }
}

test "in a long queue the forecast comes a moment later, and follows each change" {
  set_time_limit(120s)
  tab = open_tab("/")
  tab.click("Pause")
  for region in ["US West", "US East", "Brazil", "Europe", "Asia", "Australia"] {
    tab.click("{region} server")
  }

  step(tab, 120)
  expect tab.count(css(".party")) > short_queue
  for _ in 0..2 { send_party(tab, "2990, 2990") }
  expect tab.is_visible("Working out what would help…")
  wait(1s)
  expect tab.texts(css(".outlook")) == ["They give up in 5:00."]
  expect tab.texts(css(".remedy > *"))[..4]
    == ["Open US East", "match in 0:05", "Open US West", "match in 0:25"]
  tab.click(css(".remedy:first-of-type"))
  expect tab.count(css(".outlook")) == 0
  wait(1s)
  expect tab.texts(css(".outlook")) == ["They get a match in 0:05."]
  step(tab, 5)
  wait(1s)
  expect verdict(tab)[0] == "Matched after 0:05"
}
