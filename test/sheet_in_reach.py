#!/usr/bin/env python3
"""Clicks everything on the sheet, in windows where "Under her lamp" has little room."""
import sys

sys.dont_write_bytecode = True
from support.chromium import finish, open_tab
from support.letters import LONG_MONDAY, SEVEN_WORDS, USUAL_START


def click(tab, selector, index=0):
    point = tab.ask("scrollToReach", selector, index)
    assert point, f"number {index + 1} of {selector} is out of reach"
    tab.click_at(*point)


def try_seven_words(tab):
    tab.begin("wet", USUAL_START, SEVEN_WORDS)
    assert tab.ask("count", ".preview.understood") == 1 and tab.ask("count", ".word") == 51
    assert tab.ask("sidewaysScroll") == 0, "the page scrolls sideways"
    tab.ask("scrollToReach", "header ol", 0)
    assert tab.ask("areInSight", "header li"), "a day is out of sight"
    for word in range(51):
        for marked in [(6, 8), (7,)]:
            click(tab, ".word", word)
            assert tab.ask("count", ".word[aria-pressed=true]") in marked
            assert tab.ask("areInSight", ".verdict"), "her verdict is out of sight"
    for handle in range(4):
        click(tab, ".sortable-handle", handle)
        assert tab.ask("count", ".sortable-row.lifted") == 1, "the handle wasn't lifted"
        click(tab, ".sortable-handle", handle)
    for left in [3, 2, 1, 0]:
        click(tab, ".strike", left)
        assert tab.ask("count", ".line") == left


def try_every_word(tab):
    tab.begin("first", draft=LONG_MONDAY)
    for left in range(54, 0, -1):
        assert tab.ask("count", ".word[aria-pressed=true]") == left
        click(tab, ".word[aria-pressed=true]")
    assert tab.ask("count", ".word[aria-pressed=true]") == 0


faults = []
with open_tab() as tab:
    for case, window in [
        (try_seven_words, (1093, 530, 24)),
        (try_seven_words, (390, 800, 24)),
        (try_seven_words, (320, 568, 24)),
        (try_every_word, (1093, 530, 16)),
        (try_every_word, (740, 520, 16)),
        (try_every_word, (1366, 650, 24)),
    ]:
        tab.set_window(*window)
        try:
            case(tab)
        except AssertionError as fault:
            faults.append(f"{case.__name__} at {window}: {fault}")
finish(faults)
