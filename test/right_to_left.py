#!/usr/bin/env python3
"""Measures where Chromium draws each character, in games whose modes are named from right to left."""
import json

from browser import chromium

MEASURE = r"""
// The characters that can be seen, in the order that they're written, each with its box.
function characters(element) {
  const found = [], range = new Range(), nodes = document.createTreeWalker(element, NodeFilter.SHOW_TEXT);
  while (nodes.nextNode()) {
    for (const match of nodes.currentNode.data.matchAll(/[^\s\p{C}\p{M}]/gu)) {
      range.setStart(nodes.currentNode, match.index);
      range.setEnd(nodes.currentNode, match.index + match[0].length);
      found.push({ text: match[0], box: range.getBoundingClientRect() });
    }
  }
  return found;
}

// A line at a time, from the left.
function asDrawn(found) {
  const isOnOneLine = (a, b) => Math.abs(a.top + a.bottom - b.top - b.bottom) < a.height;
  return found.toSorted(({ box: a }, { box: b }) => isOnOneLine(a, b) ? a.x - b.x : a.y - b.y);
}
"""


def drawn(browser, selector):
    return browser.run(f"""[...document.querySelectorAll('{selector}')]
        .map(element => asDrawn(characters(element)).map(each => each.text).join(''))""")


def start(browser, modes, players):
    browser.click(".extras button:nth-of-type(2)")
    browser.type("dialog input[autofocus]", str(players))
    while browser.run("document.querySelectorAll('[id^=mode-name]').length") > len(modes):
        browser.click('[aria-label="Remove mode 1"]')
    for number, (name, team_size) in enumerate(modes, 1):
        browser.type(f'[aria-label="Mode {number} name"]', name)
        browser.type(f'[aria-label="Mode {number} team size"]', str(team_size))
    browser.click("dialog .primary:enabled")
    browser.wait_for(".console:not(:has(dialog)) .deck")


def send_party(browser, skills, mode):
    browser.click(".extras button")
    browser.type("dialog input", skills)
    browser.type("dialog select", "us_east")
    browser.type("dialog select:has([value=first])", mode)
    browser.click("dialog .primary:enabled")
    browser.wait_for(".verdict")


def check_the_ticket(browser):
    arabic, hebrew = "معركة", "קרב"
    start(browser, [(arabic, 3), (hebrew, 5)], players=0)
    titles = drawn(browser, ".mode > span")
    assert titles == [f"{arabic[::-1]}3v3", f"{hebrew[::-1]}5v5"], titles
    send_party(browser, "1500", "first")
    browser.click("[aria-label=Close]")
    lines = drawn(browser, ".longest small")
    assert lines == [f"Toofewwant{arabic[::-1]}:1of6"], lines


with chromium() as browser:
    browser.open("", first_script=MEASURE)
    browser.call("Emulation.setDeviceMetricsOverride", width=1500, height=900, deviceScaleFactor=1, mobile=False)
    check_the_ticket(browser)
