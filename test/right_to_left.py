#!/usr/bin/env python3
"""Measures where Chromium draws each character, in games whose modes are named from right to left."""
import json

from browser import chromium

MEASURE = r"""
// The characters that can be seen, in the order that they're written, each with its box.
function characters(element) {
  const found = [], range = new Range(), nodes = document.createTreeWalker(element, NodeFilter.SHOW_TEXT);
  while (nodes.nextNode()) {
    for (const match of nodes.currentNode.data.matchAll(/[^\s\p{C}\p{M}]/gu)) {
      range.setStart(nodes.currentNode, match.index);
      range.setEnd(nodes.currentNode, match.index + match[0].length);
      found.push({ text: match[0], box: range.getBoundingClientRect() });
    }
  }
  return found;
}

// A line at a time, from the left.
function asDrawn(found) {
  const isOnOneLine = (a, b) => Math.abs(a.top + a.bottom - b.top - b.bottom) < a.height;
  return found.toSorted(({ box: a }, { box: b }) => isOnOneLine(a, b) ? a.x - b.x : a.y - b.y);
}

// Each block of text that names a mode, and whether it's drawn in the order that it's written. The
// characters of one name share a place in that order, since they may run either way.
function mentions(names) {
  // A list's choices can't be measured, so they're drawn again beside it.
  const copies = [...document.querySelectorAll('option')].map(option => document.body.appendChild(
    Object.assign(document.createElement('p'), { textContent: option.textContent })));
  const wanted = names.map(name => name.replace(/[\s\p{C}\p{M}]/gu, ''));
  const blocks = new Set(), nodes = document.createTreeWalker(document.body, NodeFilter.SHOW_TEXT);
  while (nodes.nextNode()) {
    let block = nodes.currentNode.parentElement;
    const text = nodes.currentNode.data.replace(/[\s\p{C}\p{M}]/gu, '');
    if (!wanted.some(name => text.includes(name)) || !block.checkVisibility()) continue;
    while (getComputedStyle(block).display == 'inline') block = block.parentElement;
    if (block.tagName != 'OPTION') blocks.add(block);
  }

  const checked = [...blocks].map(block => {
    const found = characters(block), texts = found.map(each => each.text);
    for (let at = 0; at < found.length;) {
      const name = wanted.find(name => texts.slice(at).join('').startsWith(name)) ?? texts[at];
      const place = at;
      for (const _ of name) found[at++].place = place;
    }
    const places = asDrawn(found).map(each => each.place);
    return [block.textContent, places.every((place, at) => at == 0 || places[at - 1] <= place)];
  });
  copies.forEach(copy => copy.remove());
  return checked;
}
"""

# Beside plain names, these have digits, marks or two scripts, or unseen characters that turn text round.
NAMES = [
    ("معركة", "קרב"),
    ("קרב 2", "7 معركة!"),
    ("Pro קרב", "٣٤"),
    ("\U0001e900\U0001e923", "\ufee3\ufecc\ufeae"),
    ("Qz\u202eXj", "Zq\u200f"),
    ("קר\u2069ב", "\u2067معركة"),
    ("קר\u2029ב", "مع\x85ركة"),
]

# The tour has to come across each of these beside a name.
PLACES = [
    "1v1", "Merged into", "Too few want", ": 1 of", "needs 4 players", "Could play", "US East, for", "Merge ",
    "won't fit on a team", "its own queue", "server, at 23:00", "could play", " of 4 for ", " or ",
]


def drawn(browser, selector):
    return browser.run(f"""[...document.querySelectorAll('{selector}')]
        .map(element => asDrawn(characters(element)).map(each => each.text).join(''))""")


def start(browser, modes, players):
    browser.click(".extras button:nth-of-type(2)")
    browser.type("dialog input[autofocus]", str(players))
    while browser.run("document.querySelectorAll('[id^=mode-name]').length") > len(modes):
        browser.click('[aria-label="Remove mode 1"]')
    for number, (name, team_size) in enumerate(modes, 1):
        browser.type(f'[aria-label="Mode {number} name"]', name)
        browser.type(f'[aria-label="Mode {number} team size"]', str(team_size))
    browser.click("dialog .primary:enabled")
    browser.wait_for(".console:not(:has(dialog)) .deck")


def send_party(browser, skills, mode):
    browser.click(".extras button")
    browser.type("dialog input", skills)
    browser.type("dialog select", "us_east")
    browser.type("dialog select:has([value=first])", mode)
    browser.click("dialog .primary:enabled")
    browser.wait_for(".verdict")


def check_an_arabic_and_a_hebrew_name(browser):
    arabic, hebrew = "معركة", "קרב"
    start(browser, [(arabic, 3), (hebrew, 5)], players=0)
    titles = drawn(browser, ".mode > span")
    assert titles == [f"{arabic[::-1]}3v3", f"{hebrew[::-1]}5v5"], titles
    send_party(browser, "1500", "first")
    browser.click("[aria-label=Close]")
    lines = drawn(browser, ".longest small")
    assert lines == [f"Toofewwant{arabic[::-1]}:1of6"], lines


def tour(browser, names):
    """Visits all that names a mode, with test parties and then with a simulated audience."""
    seen = {}

    def look():
        browser.run("new Promise(requestAnimationFrame)")
        seen.update(browser.run(f"mentions({json.dumps(names)})"))

    def look_at_the_tables():
        for tab in [6, 2, 1]:
            browser.click(f"[role=tab]:nth-of-type({tab})")
            look()
            for at in range(browser.run("document.querySelectorAll('.details [popovertarget]').length")):
                for _ in ["open", "close"]:
                    browser.run(f"document.querySelectorAll('.details [popovertarget]')[{at}].click()")
                    look()

    start(browser, list(zip(names, [1, 2])), players=0)
    for mode in ["first", "second"]:
        send_party(browser, "1500", mode)
        look()
    look_at_the_tables()
    for button in [".remedy", ".transport > .ghost"]:
        browser.click(button)
        look()
    browser.type(".mode:nth-of-type(2) select", "second")
    for skills, mode in [("1500 1500", "first"), ("1500", "first"), ("500 500", "second"), ("2500 2500", "second")]:
        send_party(browser, skills, mode)
        look()
    browser.click("[aria-label=Close]")
    look()

    start(browser, list(zip(names, [3, 5])), players=10000)
    for at in range(len(browser.texts(".longest li"))):
        browser.click(f".longest li:nth-child({at + 1}) button")
        look()
        browser.click("[aria-label=Close]")
    look_at_the_tables()
    for opener in ["[role=tab]:nth-of-type(2)", "tbody .link", "dialog > button", ".extras button"]:
        browser.click(opener)
        look()
    browser.click("dialog footer button")

    scrambled = [text for text, is_in_order in seen.items() if not is_in_order]
    assert not scrambled, f"with {names}, {len(scrambled)} of {len(seen)} texts are scrambled: {scrambled}"
    missed = [place for place in PLACES if not any(place in text for text in seen)]
    assert not missed, f"with {names}, the tour missed {missed}"


with chromium() as browser:
    browser.open("", first_script=MEASURE)
    browser.call("Emulation.setDeviceMetricsOverride", width=1500, height=900, deviceScaleFactor=1, mobile=False)
    for names in NAMES:
        tour(browser, names)
    check_an_arabic_and_a_hebrew_name(browser)
