#!/usr/bin/env python3
"""Presses Back with "Test party" open, between two links of one heavy game, in a real browser."""
from browser import chromium

# 100,000 players a day, one 6v6 mode, ten minutes' patience and every server closed.
SEED_1 = "gv4-BLSHlxcjGl19uKrpuSPB1OZGAAAAAAAAg_RhFMhh2hiWGJYZWAIZWAIZWAJGEiEJGggGoQPfMAFTNsBEUmFpZAoGg_RhFMhh2hg8GDwYyITtK7xOW3fp7BQYHhqghgEB.1c319a02"
SEED_2 = "gv4-BLSHlxcjGl19uKrpuSPB1OZGAAAAAAAAg_RhFMhh2hiWGJYZWAIZWAIZWAJGEiEJGggGoQPfMAFTNsBEUmFpZAoGg_RhFMhh2hg8GDwYyITtK7xOW3fp7BQYHhqghgEC.1b31986f"

with chromium() as browser:
    browser.open(SEED_1)
    browser.wait_for(".run-up")
    browser.paste(SEED_2)
    browser.wait_for(".deck")
    browser.click(".extras button")
    browser.wait_for("dialog")
    browser.run("history.back()")
    browser.wait_for(".run-up")
    assert browser.texts("dialog h2") == [], "the form is still open"

    browser.wait_for(".deck")
    assert browser.texts(".clock span") == ["Day 1", "23:00", ":00"]
    assert browser.texts(".why h2") == ["Why are they still waiting?"]
    browser.click("[role=tab]:nth-of-type(4)")
    browser.wait_for('[aria-label="Totals by Day"]')
    assert browser.texts("tbody td")[:2] == ["Day 1, so far", "27,642"], browser.texts("tbody td")
