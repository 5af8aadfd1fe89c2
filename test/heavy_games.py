#!/usr/bin/env python3
"""Opens heavy games in Chromium, on a real clock, and times the page's longest stall."""
import time

from browser import chromium

# Each has 100,000 players a day, all from US East, with ten minutes' patience and the loosest limits.
GAMES = {
    "6v6 with every server closed": "gv4-BLSHlxcjGl19uKrpuSPB1OZGAAAAAAAAg_RhFMhh2hnoAxnoAxnQBxlYAhlYAkYAAQAAAAChA98wAVM2wEJNMBgyBoP0YRTIYdoZkAEYyBmQAYTtK7xOW3fp7AAAGqCGAQE.f5453c89",
    "5v5 with everyone among friends": "gv4-BLSHlxcjGl19uKrpuSPB1OZGAQEBAQEBg_RhFMhh2hnoAxnoAxnQBxlYAhlYAkYAAQAAAAChA98wAVM2wEJNMBgyBYP0YRTIYdoZkAEYyBmQAYTtK7xOW3fp7AAYZBqghgEB.83b76f6c",
}

# Stalls are about 0.3 seconds. This leaves room for a busy machine, where unsliced work takes far more.
LONGEST_STALL_MS = 3000

WATCH = """
window.longestStall = 0;
let last = performance.now();
setInterval(() => {
  const now = performance.now();
  longestStall = Math.max(longestStall, now - last);
  last = now;
}, 10);
"""


def play(browser, name, link):
    began = time.monotonic()
    browser.open(link, first_script=WATCH)
    browser.wait_for(".deck")
    run_up = time.monotonic() - began
    assert browser.run("document.querySelector('.clock .time').textContent").startswith("23:0")
    assert browser.run("document.querySelectorAll('.party').length") > 250

    browser.click("[aria-label=Speed] button:last-child")
    time.sleep(2)
    browser.click(".party:last-of-type")
    browser.wait_for(".outlook")

    # Once that party has left, it's sent back in.
    browser.click("[aria-label=Speed] button:last-child")
    browser.click(".why > button:first-of-type:enabled")
    browser.wait_for(".outlook")
    assert browser.run("document.querySelector('.facts dt:last-of-type').textContent") == "Last time"
    stall = browser.run("longestStall")
    print(f"{name}: 23:00 after {run_up:.1f} s, and the longest stall was {stall:.0f} ms")
    assert stall < LONGEST_STALL_MS


with chromium() as browser:
    for name, link in GAMES.items():
        play(browser, name, link)
