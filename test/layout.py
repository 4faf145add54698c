#!/usr/bin/env python3
"""On every screen, in any window and at any font size up to 24 px, everything is in reach."""
import random
import sys

sys.dont_write_bytecode = True
from support.chromium import finish, open_tab
from support.screens import tour

PHONES = [(320, 568), (360, 640), (390, 800)]
DESKTOPS = [(740, 520), (1093, 530), (1366, 650), (1920, 1000)]
# A phone on its side loses some of its height to the browser's bars.
SIZES = PHONES + [(height, width) for width, height in PHONES] + [(568, 260)] + DESKTOPS
draw = random.Random(1).randint

faults = []
with open_tab() as tab:
    for screen in tour(tab):
        drawn = [(draw(320, 1700), draw(320, 900), draw(12, 24)) for _ in range(12)]
        for window in [(*size, font) for size in SIZES for font in [16, 24]] + drawn:
            tab.set_window(*window)
            faults += [f"{screen} at {window}: {fault}" for fault in tab.ask("layoutFaults")]
finish(faults)
