#!/usr/bin/env python3
"""Reads the desk from its pixels, in both of the contrast themes."""
import sys

sys.dont_write_bytecode = True
from support.chromium import finish, open_tab
from support.letters import USUAL_START, WET_THURSDAY

faults = []
with open_tab() as tab:
    tab.set_window(1280, 1200)
    tab.begin("wet", USUAL_START, WET_THURSDAY)
    for theme in ["light", "dark"]:
        tab.set_colors(forced=theme)
        picture = tab.picture()

        def expect(what, seen, wanted):
            if seen != wanted:
                faults.append(f"{what} in the {theme} theme: {seen}, and not {wanted}")

        def filled(selector, across):
            return [fill >= 3 for fill in tab.ask("fills", picture, selector, across)]

        def legible(selector):
            return [contrast >= 7 for contrast in tab.ask("legibilities", picture, selector)]

        relatives = ["aunt", "colonel", "granny", "cedric"]
        expect("filled dots", [sum(filled(f".{it} .pips i", 0.5)) for it in relatives], [3, 3, 4, 2])
        expect("plain handles", legible(".sortable-handle"), [True] * 4)
        today = ".offers > ul .slip"
        expect("legible chosen sentences", legible(f"{today}[aria-pressed=true] > :not(svg)"), [True] * 4)
        expect("sentences that stand out", filled(today, 0.015),
               [True, False, False, True, False, False, False])
finish(faults)
