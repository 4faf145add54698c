#!/usr/bin/env python3
"""With forced colors, every screen tells all that it does in the usual ones.

Whatever is written or drawn has to stand out as well as it did, up to WCAG's minimum. And if taking
a class or a state from an element shows in the usual colors, it has to show in both themes too.
"""
import sys

sys.dont_write_bytecode = True
from support.chromium import finish, open_tab
from support.screens import tour

# On these elements, these classes add nothing to what the words or a portrait say.
DECORATIONS = {
    # The list of schemes is the key to the map's colors.
    **{relative: ":not(.schemes li)" for relative in ["aunt", "colonel", "granny", "cedric"]},
    "danger": "dialog button",
    "lamp": "header button",
    "map": "svg",
    "notebook": "aside",
}

THEMES = ["light", "dark"]


def legibilities(tab):
    return tab.ask("everyLegibility", tab.picture())


def effect(tab, sign, box):
    clip = {"x": box["x"], "y": box["y"], "width": box["width"], "height": box["height"], "scale": 1}
    with_sign = tab.picture(clip=clip)
    tab.ask("swapSign", sign)
    without = tab.picture(clip=clip)
    tab.ask("swapSign", sign)
    return tab.ask("difference", with_sign, without)


def effects(tab, is_wanted):
    signs = tab.ask("findSigns", DECORATIONS)
    return {sign: effect(tab, sign, box) for sign, box in signs if is_wanted(sign)}


faults, tried = [], set()
with open_tab() as tab:
    tab.set_window(1280, 1900)
    for screen in tour(tab):
        usual, usual_effects = legibilities(tab), effects(tab, lambda sign: sign not in tried)
        for theme in THEMES:
            tab.set_colors(forced=theme)
            where = f"{screen}, in the {theme} theme"
            for (name, before), (_, now) in zip(usual, legibilities(tab), strict=True):
                if now < min(before * 0.95, 4.5):
                    faults.append(f"{where}: {name} fades from {before:.1f} to {now:.1f}")
            for sign, now in effects(tab, lambda sign: usual_effects.get(sign, 1) > 1).items():
                if now < min(usual_effects[sign] * 0.95, 1.5):
                    faults.append(f"{where}: {sign} doesn't show")
        tried.update(usual_effects)
        tab.set_colors()
finish(faults)
